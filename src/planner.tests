import system { FakeDisk }
import ./account { Ending }
import ./jobs { Missed, Repeat }
import ./samples { account_after, at, calendar_of, ended, span_of, started, too_late, utc }

with Fs, Disk, FileInfo, FileControl = FakeDisk.new()

// The job has been due every hour since 09:00.
fn hourly() -> Event {
  :scheduled(Era { from: at("09:00"), calendar: calendar_of("@hourly") })
}

fn policy_of(missed: Missed, max_late: Duration = forever, repeat: Repeat = :safe) -> Policy {
  Policy { missed, max_late, repeat }
}

fn describe(event: Event) -> Text {
  match event {
    :skipped(skip) => "skip {skip.span.count}"
    :started(run) => "run {"{run.due}"[11..16]} +{run.combined?.count else 0}"
    else => panic("the planner only skips and starts")
  }
}

// Takes every step that the planner proposes, and completes each run at once.
fn catch_up(earlier: [Event], policy: Policy?, now: Moment) -> Text {
  var job = account_after([hourly()] + earlier), steps = List<Text>()
  timeline = Timeline.load(job.eras)
  while next_event(job, timeline, policy, now, now) is some(event) {
    expect job.apply(event)
    steps.push(describe(event))
    if event is :started(run) {
      expect job.apply(:ended(Ending { due: run.due, outcome: :completed }))
    }
  }

  steps.join(", ")
}

test "missed times are all run, or combined into the latest" {
  expect catch_up([], policy_of(:all), at("12:30")) == "run 10:00 +0, run 11:00 +0, run 12:00 +0"
  expect catch_up([], policy_of(:latest), at("12:30")) == "run 12:00 +2"
  expect catch_up([], policy_of(each(:all, :latest)), at("10:00")) == "run 10:00 +0"
  expect catch_up([], policy_of(each(:all, :latest)), at("10:00") - instant) == ""
}

test "a time is skipped once it's more than max_late old" {
  expect catch_up([], policy_of(:latest, 1h), at("12:00")) == "skip 1, run 12:00 +1"
  expect catch_up([], policy_of(:latest, 1h), at("12:00") + instant) == "skip 2, run 12:00 +0"
  expect catch_up([], policy_of(each(:all, :latest), 5m), at("12:30")) == "skip 3"
}

test "years of downtime take two steps" {
  expect catch_up([], policy_of(:latest, 90m), utc("2031-03-01 09:10"))
    == "skip {1461 * 24 - 2}, run 09:00 +1"
}

test "an unknown run is retried while it's safe, useful and wanted" {
  crash = [started("10:00", :safe), ended("10:00", :unknown)]
  expect catch_up(crash, policy_of(each(:all, :latest)), at("10:30")) == "run 10:00 +0"
  expect catch_up(crash, policy_of(:all), at("11:30")) == "run 10:00 +0, run 11:00 +0"
  expect catch_up(crash, policy_of(:latest), at("11:30")) == "run 11:00 +0"
  expect catch_up(crash, policy_of(:all, 5m), at("10:30")) == ""
  expect catch_up(crash, policy_of(:all, repeat: :unsafe), at("10:30")) == ""
  expect catch_up(crash, policy_of(:all), at("09:30")) == ""

  unsafe_crash = [started("10:00", :unsafe), ended("10:00", :unknown)]
  expect catch_up(unsafe_crash, policy_of(:all), at("11:30")) == "run 11:00 +0"
}

test "nothing is due again after the clock is set back" {
  done = [too_late(span_of("10:00", "11:00", 2)), started("12:00", :safe), ended("12:00", :failed)]
  expect catch_up(done, policy_of(:all), at(each("08:00", "10:00", "12:00", "12:59"))) == ""
}

test "a removed job's missed times are skipped" {
  removal = calendar_change(account_after([hourly()]), none, at("11:30")) else panic("no change")
  expect catch_up([removal], none, at("15:00")) == "skip 2"
}

test "a calendar is recorded only when it differs" {
  job = account_after([hourly()])
  expect calendar_change(job, calendar_of("0  * * * *"), at("10:00")) is none
  expect calendar_change(Account.new(), none, at("10:00")) is none
  expect calendar_change(job, calendar_of("@hourly", "Asia/Kolkata"), at("10:00")) is not none
  expect calendar_change(job, calendar_of("@daily"), at("08:00")) is some(:scheduled(era))
    and era.from == at("09:00")
}

test "matches a model that takes one due time at a time" (missed: Missed, late: u8, down: u8) {
  late_minutes = Int(late) + 1
  down_minutes = Int(down) * 2

  var useful = List<Int>(), steps = List<Text>(), skipped = 0
  for minute in 60..=down_minutes by 60 {
    if down_minutes - minute > late_minutes { skipped += 1 } else { useful.push(9 + minute / 60) }
  }

  if skipped > 0 { steps.push("skip {skipped}") }
  for index, hour in useful {
    if missed == :all { steps.push("run {hour}:00 +0") }
    if missed == :latest and index == useful.size - 1 { steps.push("run {hour}:00 +{index}") }
  }

  expect catch_up([], policy_of(missed, 1m * late_minutes), at("09:00") + 1m * down_minutes)
    == steps.join(", ")
}
