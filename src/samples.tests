// Helpers that the tests of several modules share.
import time
import zone
import ./calendar { Calendar }

// Reads a date and time in UTC, such as "2027-03-01 09:00".
pub fn utc(text: Str) -> Moment {
  time.parse("{text.replace(" ", "T")}:00Z") else panic("{text} isn't a time")
}

// Reads a time of day, such as "09:00", on the day that a scenario test begins.
pub fn at(time_of_day: Str) -> Moment { utc("2027-03-01 {time_of_day}") }

pub fn calendar_of(cron: Str, zone_name: Str = "UTC") -> Calendar {
  Calendar { cron: zone.parse_cron(cron), zone: zone_name }
}
