// When a job is due. A job's calendar can be changed, so its due times come from a timeline of
// calendars, each of which was in force for a while.
import json { Json }
import system
import time
import tzdata
import zone { Cron, Zone }

// The zone is always named, and is never the machine's own. Otherwise a laptop that was carried
// west would meet the same time of day again, and run its jobs twice.
pub data Calendar { cron: Cron, zone: Text }

pub fn is_same(recorded: Calendar?, declared: Calendar?) -> Bool {
  claim if result { recorded?.zone == declared?.zone }

  (some(a), some(b)) = (recorded, declared) else return recorded is none and declared is none
  "{a.cron}" == "{b.cron}" and a.zone == b.zone
}

// Returns the most recent time at or before `now`.
pub fn Calendar.latest_time(self, now: Moment) -> Moment? {
  @cron.previous(load_zone(@zone), now + instant)
}

// A calendar that gives the due times after `from`, up to and including the next era's `from`.
// There's no calendar while the job is out of the jobs file.
//
// `past_time` is one more due time, for a job that was added with `first_due = previous`. It's
// saved with the calendar, so that no crash can come between them.
pub data Era { from: Moment, calendar: Calendar?, past_time: Moment? = none }
  where if past_time is some(due) { due <= from }

// Consecutive due times of one job. A long downtime takes no more room than a short one.
pub data Span { first: Moment, last: Moment, count: Int } where first <= last and count >= 1

pub Calendar is Json
pub Era is Json
pub Span is Json

pub data UnknownZone { name: Text }

UnknownZone is Shown {
  fn text(self) -> LogLine { "there's no time zone named {@name}" }
}

// Prefers the system's rules, which are kept up to date, to the copy that's built in.
pub fn load_zone(name: Str) -> Zone {
  zone.parse_tzif(system.time_zone_named(name))
    else built_in_zone(name)
    else fail UnknownZone { name }
}

// Some systems have a second copy of each zone under posix/.
pub fn built_in_zone(name: Str) -> Zone? { tzdata.load(name.trim_prefix("posix/")) }

// The gap between one Moment and the next.
pub const instant = 1us

// An era with its zone's rules loaded. `until` is none for the latest era.
type Period { from: Moment, until: Moment?, cron: Cron, zone: Zone }

spec fn Period.contains(self, moment: Moment) -> Bool {
  @from < moment and (@until is not some(end) or moment <= end)
}

// A schedule fires at a moment if that's its next time from the instant before.
spec fn Period.fires_at(self, moment: Moment) -> Bool {
  @cron.next(@zone, moment - instant) == moment
}

spec fn Period.is_due(self, moment: Moment) -> Bool { @contains(moment) and @fires_at(moment) }

// Whether the cron library's answer is the first moment later than `after` at which it fires.
spec fn Period.is_cron_right(self, after: Moment) -> Bool {
  answer = @cron.next(@zone, after)
  (answer is not some(due) or (after < due and @fires_at(due))) and every moment: Moment {
    if after < moment and @fires_at(moment) { answer is some(due) and due <= moment }
  }
}

// This is all that the proofs suppose of the cron library. It's only tested.
spec fn Period.has_sound_cron(self) -> Bool {
  every after: Moment { after < @from or @is_cron_right(after) }
}

fn Period.next(self, after: Moment) -> Moment? {
  claim if result is some(due) { due > after }
  claim if result is some(due) and @has_sound_cron() { @is_due(due) }
  claim every moment: Moment {
    if @has_sound_cron() and after < moment and @is_due(moment) {
      result is some(due) and due <= moment
    }
  }

  due = try @cron.next(@zone, max(after, @from))
  if due <= after { panic("a cron schedule's next time is always later") }
  if @until is some(end) and due > end { none } else { due }
}

// A past time may fall in an earlier era, and even on one of that era's own times.
pub type Timeline { periods: List<Period>, past_times: List<Moment> }
  claim are_apart(@periods)

spec fn are_apart(periods: [Period]) -> Bool {
  every later in 0..periods.size {
    every earlier in 0..later {
      periods[earlier].until is some(end) and end <= periods[later].from
    }
  }
}

pub spec fn Timeline.is_due(self, moment: Moment) -> Bool {
  @past_times.has(moment) or any period in @periods { period.is_due(moment) }
}

pub spec fn Timeline.has_sound_crons(self) -> Bool {
  every period in @periods { period.has_sound_cron() }
}

pub spec fn is_in_order(eras: [Era]) -> Bool {
  every later in 0..eras.size {
    every earlier in 0..later { eras[earlier].from <= eras[later].from }
  }
}

// Whether this is the period in which the era at `index` was in force.
spec fn is_period_of(period: Period, eras: [Era], index: Int) -> Bool {
  eras.get(index) is some(era)
    and era.calendar is some(calendar)
    and period.from == era.from
    and period.until == eras.get(index + 1)?.from
    and identical(period.cron, calendar.cron)
}

pub fn Timeline.load(eras: [Era]) -> Timeline {
  proved require is_in_order(eras)

  // There's a period for each era that has a calendar, and there are no others.
  claim if succeeds {
    every index, era in eras {
      era.calendar is none or any period in result.periods { is_period_of(period, eras, index) }
    }
  }

  claim if succeeds {
    every period in result.periods {
      any index in 0..eras.size { is_period_of(period, eras, index) }
    }
  }

  // It has each era's past time, and no others.
  claim if succeeds {
    every era in eras { era.past_time is not some(due) or result.past_times.has(due) }
  }

  claim if succeeds {
    every due in result.past_times {
      any era in eras { era.past_time == due }
    }
  }

  var periods = List<Period>()
  for index, era in eras {
    invariant every period in periods {
      any done in 0..index { is_period_of(period, eras, done) }
    }

    calendar = era.calendar else continue
    until = eras.get(index + 1)?.from
    periods.push(Period {
      from: era.from,
      until,
      cron: calendar.cron,
      zone: load_zone(calendar.zone),
    })
  }

  Timeline { periods, past_times: eras.filter_map(era => era.past_time) }
}

pub fn Timeline.newest_past_time(self) -> Moment? { @past_times.max() }

// Returns the first due time that's later than `after`.
pub fn Timeline.next(self, after: Moment) -> Moment? {
  claim if result is some(due) { due > after }
  claim if result is some(due) and @has_sound_crons() { @is_due(due) }
  claim every moment: Moment {
    if @has_sound_crons() and after < moment and @is_due(moment) {
      result is some(due) and due <= moment
    }
  }

  var first: Moment? = none
  for period in @periods {
    first = period.next(after)
    if first is not none { break }
  }

  for due in @past_times {
    if due > after { first = min(first else due, due) }
  }

  first
}

// Lists the due times that are later than `after`, and no later than `until`, oldest first.
pub spec fn Timeline.due_times(self, after: Moment, until: Moment) -> [Moment] {
  decreases until.micros() - after.micros()

  if @next(after) is some(due) and due <= until { [due] + @due_times(due, until) } else { [] }
}

// That list has each of the calendars' times once, and nothing else.
pub proof fn due_times_are_exact(timeline: Timeline, after: Moment, until: Moment, moment: Moment) {
  require timeline.has_sound_crons(), every start: Moment { timeline.next(start) returns _ }
  claim timeline.due_times(after, until).count_of(moment)
    == if after < moment <= until and timeline.is_due(moment) { 1 } else { 0 }
  decreases until.micros() - after.micros()

  if timeline.next(after) is some(due) and due <= until {
    due_times_are_exact(timeline, due, until, moment)
  }
}

// Whether the first `count` due times that are later than `after` end with `last`.
pub spec fn Timeline.counts(self, after: Moment, last: Moment, count: Int) -> Bool {
  opaque
  times = @due_times(after, last)
  times.size == count and times.last() == last
}

pub proof fn count_next(timeline: Timeline, after: Moment, last: Moment, count: Int, due: Moment) {
  require timeline.counts(after, last, count), timeline.next(last) == due
  claim timeline.counts(after, due, count + 1)
  decreases count

  if timeline.next(after) is some(first) and first < last {
    count_next(timeline, first, last, count - 1, due)
  }
}

pub spec fn Timeline.is_due_by(self, after: Moment, until: Moment) -> Bool {
  @next(after) is some(due) and due <= until
}

// Returns the due times that are later than `after`, and no later than `until`.
pub fn Timeline.span(self, after: Moment, until: Moment) -> Span? {
  claim (result is not none) == @is_due_by(after, until)
  claim if result is some(span) {
    @next(after) == span.first and span.last <= until and not @is_due_by(span.last, until)
  }

  claim if result is some(span) { @counts(after, span.last, span.count) }

  first = try @next(after)
  if first > until { return none }

  var last = first, count = 1
  while @next(last) is some(due) and due <= until {
    proof count_next(self, after, last, count, due)

    last = due
    count += 1
  }

  Span { first, last, count }
}

pub fn Span.describe(self) -> Text {
  if @count == 1 { show(@first) } else { "{@count} times from {show(@first)} to {show(@last)}" }
}

// Writes a time in UTC, to the second, as in 2027-03-01T09:00:00Z.
pub fn show(moment: Moment) -> Text { "{time.Timestamp.of(moment.round_down(1s))}" }
