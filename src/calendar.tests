import system { FakeDisk }
import ./samples { at, calendar_of, utc }

// This disk has no zone files, so the built-in ones are used.
with Fs, Disk, FileInfo, FileControl = FakeDisk.new()

fn era(from: Str, cron: Str) -> Era { Era { from: at(from), calendar: calendar_of(cron) } }

test "a span leaves out its start and includes its end" {
  timeline = Timeline.load([era("00:00", "@hourly")])
  expect timeline.span(at("01:00"), at("04:00"))
    == Span { first: at("02:00"), last: at("04:00"), count: 3 }
  expect timeline.span(at("01:00"), at("01:59")) is none
  expect timeline.span(at("04:00"), at("01:00")) is none
}

test "nothing is due before a job's first era" {
  expect Timeline.load([era("09:00", "@hourly")]).next(Moment.epoch()) == at("10:00")
  expect Timeline.load([]).next(Moment.epoch()) is none
}

test "each calendar gives the due times of its own era" {
  timeline = Timeline.load([
    era("00:00", "@hourly"),
    era("02:00", "*/30 * * * *"),
    Era { from: at("03:10"), calendar: none },
    era("07:30", "@hourly"),
  ])

  var after = Moment.epoch()
  for due in ["01:00", "02:00", "02:30", "03:00", "08:00", "09:00"] {
    expect timeline.next(after) == at(due)
    after = at(due)
  }
}

test "a past time is due once and in order, wherever it falls among an earlier era's times" {
  (past_time, expected) = each(
    ("00:15", ["00:15", "01:00", "02:00", "04:00"]),
    ("01:15", ["01:00", "01:15", "02:00", "04:00"]),
    ("02:00", ["01:00", "02:00", "04:00"]),
    ("03:30", ["01:00", "02:00", "03:30", "04:00"]),
  )

  timeline = Timeline.load([
    era("00:30", "@hourly"),
    Era { from: at("02:30"), calendar: none },
    Era { ..era("03:30", "@hourly"), past_time: at(past_time) },
  ])

  var after = Moment.epoch()
  for due in expected {
    expect timeline.next(after) == at(due)
    after = at(due)
  }
}

test "a daily job is due once on the days that the clocks change" {
  nightly = Era { from: Moment.epoch(), calendar: calendar_of("30 2 * * *", "Europe/Berlin") }
  timeline = Timeline.load([nightly])
  expect timeline.next(utc("2027-03-27 12:00")) == utc("2027-03-28 01:00")
  expect timeline.span(utc("2027-10-30 12:00"), utc("2027-10-31 12:00"))?.count == 1
  expect timeline.span(utc("2027-01-01 00:00"), utc("2028-01-01 00:00"))?.count == 365
}

test "a zone has to exist" { expect load_zone("Mars/Olympus") fails UnknownZone { .. } }

expect show(at("09:00") + 1500ms) == "2027-03-01T09:00:01Z"

test "each era's times are in its own zone" {
  timeline = Timeline.load([
    Era { from: at("00:00"), calendar: calendar_of("0 9 * * *", "Asia/Kolkata") },
    Era { from: at("06:00"), calendar: calendar_of("0 9 * * *", "America/New_York") },
  ])

  expect timeline.span(at("00:00"), at("23:00"))
    == Span { first: at("03:30"), last: at("14:00"), count: 2 }
}

// A daily schedule, and the same thing spelled out for the model.
table Schedule | cron: Str        | follows_clock: Bool {
  midnight     | "0 0 * * *"      | false
  night        | "30 2 * * *"     | false
  small_hours  | "0,45 1-3 * * *" | false
  thirds       | "*/20 * * * *"   | true
}

table matches(schedule: Schedule, hour: Int, minute: Int) -> Bool {
  :midnight    | 0     | 0             => true
  :night       | 2     | 30            => true
  :small_hours | 1..=3 | 0 or 45       => true
  :thirds      | _     | 0 or 20 or 40 => true
  _            | _     | _             => false
}

// Watches a wall clock minute by minute, and applies the rule in NOTES.md on daylight saving time.
fn watch_clock(schedule: Schedule, rules: Zone, from: Moment, minutes: Int) -> List<Moment> {
  var times = List<Moment>(), latest_shown = minute_shown(rules, from)
  for step in 1..=minutes {
    now = from + 1m * step
    shown = minute_shown(rules, now)
    first_new = if schedule.follows_clock { shown } else { latest_shown + 1 }
    for minute in first_new..shown + 1 {
      if matches(schedule, minute / 60 % 24, minute % 60) { times.push_unique(now) }
    }

    latest_shown = max(latest_shown, shown)
  }

  times
}

fn minute_shown(rules: Zone, now: Moment) -> Int {
  (now.seconds() + rules.offset_at(now).seconds) / 60
}

// This is what `has_sound_cron` supposes, where it's likeliest to be false.
// The changes are past ones, since governments revise those to come.
test "wherever they're asked from, the next and latest times are those that a clock watcher sees" {
  schedule = each(Schedule.all)
  (zone_name, change) = each(
    ("Europe/Berlin", "2025-03-30 01:00"),
    ("Europe/Berlin", "2025-10-26 01:00"),
    ("Australia/Lord_Howe", "2025-04-05 15:00"),  // It goes back by half an hour.
    ("Australia/Lord_Howe", "2025-10-04 15:30"),
    ("America/Havana", "2025-03-09 05:00"),  // It skips midnight, and later repeats it.
    ("America/Havana", "2025-11-02 05:00"),
    ("Pacific/Apia", "2011-12-30 10:00"),  // It skips a whole day.
  )

  rules = load_zone(zone_name)
  expect rules.next_change(utc(change) - 24h) == utc(change)

  from = utc(change) - 4h
  expected = watch_clock(schedule, rules, from, 36 * 60)
  since_earlier = watch_clock(schedule, rules, from - 24h, 36 * 60)
  calendar = calendar_of(schedule.cron, zone_name)
  timeline = Timeline.load([Era { from, calendar }])
  for minute in 5..=8 * 60 by 5 {
    for nudge in [-instant, 0s, instant] {
      after = from + 1m * minute + nudge
      expect timeline.next(after) == expected.first_where(due => due > after)
      expect calendar.latest_time(after) == since_earlier.last_where(due => due <= after)
    }
  }

  expect timeline.span(from, from + 36h)?.count == expected.size
}

test "days of the month and of the week, up to a leap day" {
  (cron, count) = each(
    ("0 0 29 2 *", 1),
    ("0 0 31 * *", 7),
    ("0 0 L * *", 12),
    ("0 0 * * mon", 52),
    ("0 0 13 * fri", 63),  // Either will do: 52 Fridays and 12 thirteenths, of which one is both.
  )

  timeline = Timeline.load([era("09:00", cron)])
  expect timeline.span(at("09:00"), utc("2028-02-29 00:00"))?.count == count
}

test "the latest time may be years back" {
  expect calendar_of("0 0 29 2 *").latest_time(at("09:00")) == utc("2024-02-29 00:00")
  expect calendar_of("0 0 29 2 *").latest_time(utc("2104-02-28 23:59")) == utc("2096-02-29 00:00")
}
