// When a job is due. A job's calendar can be changed, so its due times come from a timeline of
// calendars, each of which was in force for a while.
import json { Json }
import system
import time
import tzdata
import zone { Cron, Zone }

// The zone is always named, and is never the machine's own. Otherwise a laptop that was carried
// west would meet the same time of day again, and run its jobs twice.
pub data Calendar { cron: Cron, zone: Text }

// A calendar that gives the due times after `from`, up to and including the next era's `from`.
// There's no calendar while the job is out of the jobs file.
pub data Era { from: Moment, calendar: Calendar? }

// Consecutive due times of one job. A long downtime takes no more room than a short one.
pub data Span { first: Moment, last: Moment, count: Int } where first <= last and count >= 1

pub Calendar is Json
pub Era is Json
pub Span is Json

pub data UnknownZone { name: Text }

UnknownZone is Shown {
  fn text(self) -> LogLine { "there's no time zone named {@name}" }
}

// Prefers the system's rules, which are kept up to date, to the copy that's built in.
pub fn load_zone(name: Str) -> Zone {
  zone.parse_tzif(system.time_zone_named(name))
    else tzdata.load(name)
    else fail UnknownZone { name }
}

// An era with its zone's rules loaded. `until` is none for the latest era.
type Period { from: Moment, until: Moment?, cron: Cron, zone: Zone }

fn Period.next(self, after: Moment) -> Moment? {
  due = try @cron.next(@zone, max(after, @from))
  if due <= after { panic("a cron schedule's next time is always later") }
  if @until is some(end) and due > end { none } else { due }
}

pub type Timeline { periods: List<Period> }

// The eras have to be in order.
pub fn Timeline.load(eras: [Era]) -> Timeline {
  var periods = List<Period>()
  for index, era in eras {
    calendar = era.calendar else continue
    until = eras.get(index + 1)?.from
    periods.push(Period {
      from: era.from,
      until,
      cron: calendar.cron,
      zone: load_zone(calendar.zone),
    })
  }

  Timeline { periods }
}

// Returns the first due time that's later than `after`.
pub fn Timeline.next(self, after: Moment) -> Moment? {
  claim if result is some(due) { due > after }

  for period in @periods {
    if period.next(after) is some(due) { return due }
  }

  none
}

pub spec fn Timeline.is_due_by(self, after: Moment, until: Moment) -> Bool {
  @next(after) is some(due) and due <= until
}

// Returns the due times that are later than `after`, and no later than `until`.
pub fn Timeline.span(self, after: Moment, until: Moment) -> Span? {
  claim (result is not none) == @is_due_by(after, until)
  claim if result is some(span) {
    @next(after) == span.first and span.last <= until and not @is_due_by(span.last, until)
  }

  first = try @next(after)
  if first > until { return none }

  var last = first, count = 1
  while @next(last) is some(due) and due <= until {
    last = due
    count += 1
  }

  Span { first, last, count }
}

pub fn Span.describe(self) -> Text {
  if @count == 1 { show(@first) } else { "{@count} times from {show(@first)} to {show(@last)}" }
}

// Writes a time in UTC, to the second, as in 2027-03-01T09:00:00Z.
pub fn show(moment: Moment) -> Text { "{time.Timestamp.of(moment.round_down(1s))}" }
