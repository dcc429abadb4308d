import system { FakeDisk }
import ./samples { at, calendar_of, utc }

// This disk has no zone files, so the built-in ones are used.
with Fs, Disk, FileInfo, FileControl = FakeDisk.new()

fn era(from: Str, cron: Str) -> Era { Era { from: at(from), calendar: calendar_of(cron) } }

test "a span leaves out its start and includes its end" {
  timeline = Timeline.load([era("00:00", "@hourly")])
  expect timeline.span(at("01:00"), at("04:00"))
    == Span { first: at("02:00"), last: at("04:00"), count: 3 }
  expect timeline.span(at("01:00"), at("01:59")) is none
  expect timeline.span(at("04:00"), at("01:00")) is none
}

test "nothing is due before a job's first era" {
  expect Timeline.load([era("09:00", "@hourly")]).next(Moment.epoch()) == at("10:00")
  expect Timeline.load([]).next(Moment.epoch()) is none
}

test "each calendar gives the due times of its own era" {
  timeline = Timeline.load([
    era("00:00", "@hourly"),
    era("02:00", "*/30 * * * *"),
    Era { from: at("03:10"), calendar: none },
    era("07:30", "@hourly"),
  ])

  var after = Moment.epoch()
  for due in ["01:00", "02:00", "02:30", "03:00", "08:00", "09:00"] {
    expect timeline.next(after) == at(due)
    after = at(due)
  }
}

test "a daily job is due once on the days that the clocks change" {
  nightly = Era { from: Moment.epoch(), calendar: calendar_of("30 2 * * *", "Europe/Berlin") }
  timeline = Timeline.load([nightly])
  expect timeline.next(utc("2027-03-27 12:00")) == utc("2027-03-28 01:00")
  expect timeline.span(utc("2027-10-30 12:00"), utc("2027-10-31 12:00"))?.count == 1
  expect timeline.span(utc("2027-01-01 00:00"), utc("2028-01-01 00:00"))?.count == 365
}

test "a zone has to exist" { expect load_zone("Mars/Olympus") fails UnknownZone { .. } }

expect show(at("09:00") + 1500ms) == "2027-03-01T09:00:01Z"
