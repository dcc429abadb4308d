// Helpers that the tests of several modules share.
import time
import zone
import ./account { Account, Ending, Event, Outcome, Retry, Run, Skip }
import ./calendar { Calendar, Span }
import ./jobs { Repeat }

// Reads a date and time in UTC, such as "2027-03-01 09:00".
pub fn utc(text: Str) -> Moment {
  time.parse("{text.replace(" ", "T")}:00Z") else panic("{text} isn't a time")
}

// Reads a time of day, such as "09:00", on the day that a scenario test begins.
pub fn at(time_of_day: Str) -> Moment { utc("2027-03-01 {time_of_day}") }

pub fn calendar_of(cron: Str, zone_name: Str = "UTC") -> Calendar {
  Calendar { cron: zone.parse_cron(cron), zone: zone_name }
}

pub fn span_of(first: Str, last: Str, count: Int) -> Span {
  Span { first: at(first), last: at(last), count }
}

pub fn started(due: Str, repeat: Repeat, combined: Span? = none) -> Event {
  :started(Run { due: at(due), repeat, combined })
}

pub fn ended(due: Str, outcome: Outcome) -> Event { :ended(Ending { due: at(due), outcome }) }
pub fn too_late(span: Span) -> Event { :skipped(Skip { span, reason: :too_late }) }

pub fn retrying(due: Str, next_attempt: Str, detail: Str = "exit code 1") -> Event {
  :retrying(Retry { due: at(due), detail, next_attempt: at(next_attempt) })
}

// Every event has to be accepted.
pub fn account_after(events: [Event]) -> Account {
  var result = Account.new()
  for event in events { expect result.apply(event) }
  result
}
