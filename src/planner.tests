import system { FakeDisk }
import ./account { Ending }
import ./jobs { Missed, Repeat, Retries }
import ./samples {
  account_after, at, calendar_of, ended, retrying, span_of, started, too_late, utc,
}

with Fs, Disk, FileInfo, FileControl = FakeDisk.new()

// The job has been due every hour since 09:00.
fn hourly() -> Event {
  :scheduled(Era { from: at("09:00"), calendar: calendar_of("@hourly") })
}

fn policy_of(missed: Missed, max_late: Duration = forever, repeat: Repeat = :safe) -> Policy {
  Policy { missed, max_late, repeat }
}

fn describe(event: Event) -> Text {
  match event {
    :skipped(skip) => "skip {skip.span.count}"
    :started(run) => "run {"{run.due}"[11..16]} +{run.combined?.count else 0}"
    :gave_up(_) => "give up"
    else => panic("the planner only skips, starts and gives up")
  }
}

// Takes every step that the planner proposes, and completes each run at once.
fn catch_up(earlier: [Event], policy: Policy?, now: Moment) -> Text {
  var job = account_after([hourly()] + earlier), steps = List<Text>()
  timeline = Timeline.load(job.eras)
  while next_event(job, timeline, policy, now, now) is some(event) {
    expect job.apply(event)
    steps.push(describe(event))
    if event is :started(run) {
      expect job.apply(:ended(Ending { due: run.due, outcome: :completed }))
    }
  }

  steps.join(", ")
}

test "missed times are all run, or combined into the latest" {
  expect catch_up([], policy_of(:all), at("12:30")) == "run 10:00 +0, run 11:00 +0, run 12:00 +0"
  expect catch_up([], policy_of(:latest), at("12:30")) == "run 12:00 +2"
  expect catch_up([], policy_of(each(:all, :latest)), at("10:00")) == "run 10:00 +0"
  expect catch_up([], policy_of(each(:all, :latest)), at("10:00") - instant) == ""
}

test "a time is skipped once it's more than max_late old" {
  expect catch_up([], policy_of(:latest, 1h), at("12:00")) == "skip 1, run 12:00 +1"
  expect catch_up([], policy_of(:latest, 1h), at("12:00") + instant) == "skip 2, run 12:00 +0"
  expect catch_up([], policy_of(each(:all, :latest), 5m), at("12:30")) == "skip 3"
}

test "years of downtime take two steps" {
  expect catch_up([], policy_of(:latest, 90m), utc("2031-03-01 09:10"))
    == "skip {1461 * 24 - 2}, run 09:00 +1"
}

test "an unknown run is retried while it's safe, useful and wanted" {
  crash = [started("10:00", :safe), ended("10:00", :unknown)]
  expect catch_up(crash, policy_of(each(:all, :latest)), at("10:30")) == "run 10:00 +0"
  expect catch_up(crash, policy_of(:all), at("11:30")) == "run 10:00 +0, run 11:00 +0"
  expect catch_up(crash, policy_of(:latest), at("11:30")) == "run 11:00 +0"
  expect catch_up(crash, policy_of(:all, 5m), at("10:30")) == ""
  expect catch_up(crash, policy_of(:all, repeat: :unsafe), at("10:30")) == ""
  expect catch_up(crash, policy_of(:all), at("09:30")) == ""

  unsafe_crash = [started("10:00", :unsafe), ended("10:00", :unknown)]
  expect catch_up(unsafe_crash, policy_of(:all), at("11:30")) == "run 11:00 +0"
}

fn with_retries(retries: Retries, missed: Missed = :all, max_late: Duration = forever) -> Policy {
  Policy { ..policy_of(missed, max_late), retries, retry_delay: 10m }
}

fn waiting_until(next_attempt: Str) -> List<Event> {
  [started("10:00", :safe), retrying("10:00", next_attempt)]
}

test "a retry starts at its fixed time, and later times wait behind it" {
  waiting = waiting_until("11:30")
  expect catch_up(waiting, with_retries(1), at("11:30") - instant) == ""
  expect catch_up(waiting, with_retries(1), at("11:30")) == "run 10:00 +0, run 11:00 +0"
  expect catch_up(waiting, with_retries(1, max_late: 90m), at("11:30")).starts_with("run 10:00")
}

test "a retry is given up as soon as it's not allowed, useful or wanted" {
  waiting = waiting_until("11:30")
  unsafe = Policy { ..with_retries(1), repeat: :unsafe }
  policy: Policy? = each(none, unsafe, with_retries(0), with_retries(1, max_late: 89m))
  expect catch_up(waiting, policy, at("10:30")) == "give up"
  expect catch_up(waiting, with_retries(1, max_late: 90m), at("11:30") + instant)
    == "give up, run 11:00 +0"
  expect catch_up(waiting, with_retries(1, :latest), at("11:00") - instant) == ""
  expect catch_up(waiting, with_retries(1, :latest), at("11:00")) == "give up, run 11:00 +0"
}

// Returns the time that's fixed for the next attempt, if the one that's going fails now.
fn next_attempt_after(events: [Event], policy: Policy?, now: Str) -> Moment? {
  job = account_after([hourly()] + events)
  failure = Ending { due: job.through, outcome: :failed }
  event = after_attempt(job, Timeline.load(job.eras), policy, failure, at(now))
  expect job.accepts(event)
  if event is :retrying(retry) { retry.next_attempt } else { none }
}

test "a failure is retried only if its run was safe, and another attempt could start" {
  first = [started("10:00", :safe)]
  expect next_attempt_after(first, with_retries(1, max_late: 15m), "10:05") == at("10:15")
  expect next_attempt_after(first, with_retries(1, max_late: 15m), "10:06") is none
  expect next_attempt_after(first, with_retries(1, :latest), "10:59") == at("11:09")
  expect next_attempt_after(first, with_retries(1, :latest), "11:00") is none
  expect next_attempt_after(first, each(none, with_retries(0)), "10:05") is none
  expect next_attempt_after([started("10:00", :unsafe)], with_retries(1), "10:05") is none

  second = waiting_until("10:15") + first
  expect next_attempt_after(second, with_retries(1), "10:20") is none
  expect next_attempt_after(second, with_retries(2), "10:20") == at("10:30")
}

test "a failure after the clock was set back isn't retried before its due time" {
  expect next_attempt_after([started("10:00", :safe)], with_retries(1), "08:00") == at("10:00")
}

test "the times that wait behind a retry set no alarm" {
  job = account_after([hourly()] + waiting_until("11:30"))
  timeline = Timeline.load(job.eras)
  expect next_alarm(job, timeline, with_retries(1, :all)) == at("11:30")
  expect next_alarm(job, timeline, with_retries(1, :latest)) == at("11:00")
}

test "nothing is due again after the clock is set back" {
  done = [too_late(span_of("10:00", "11:00", 2)), started("12:00", :safe), ended("12:00", :failed)]
  expect catch_up(done, policy_of(:all), at(each("08:00", "10:00", "12:00", "12:59"))) == ""
}

test "a removed job's missed times are skipped" {
  removal = calendar_change(account_after([hourly()]), none, at("11:30")) else panic("no change")
  expect catch_up([removal], none, at("15:00")) == "skip 2"
}

test "a calendar is recorded only when it differs" {
  job = account_after([hourly()])
  expect calendar_change(job, calendar_of("0  * * * *"), at("10:00")) is none
  expect calendar_change(Account.new(), none, at("10:00")) is none
  expect calendar_change(job, calendar_of("@hourly", "Asia/Kolkata"), at("10:00")) is not none
  expect calendar_change(job, calendar_of("@daily"), at("08:00")) is some(:scheduled(era))
    and era.from == at("09:00")
}

test "matches a model that takes one due time at a time" (missed: Missed, late: u8, down: u8) {
  late_minutes = Int(late) + 1
  down_minutes = Int(down) * 2

  var useful = List<Int>(), steps = List<Text>(), skipped = 0
  for minute in 60..=down_minutes by 60 {
    if down_minutes - minute > late_minutes { skipped += 1 } else { useful.push(9 + minute / 60) }
  }

  if skipped > 0 { steps.push("skip {skipped}") }
  for index, hour in useful {
    if missed == :all { steps.push("run {hour}:00 +0") }
    if missed == :latest and index == useful.size - 1 { steps.push("run {hour}:00 +{index}") }
  }

  expect catch_up([], policy_of(missed, 1m * late_minutes), at("09:00") + 1m * down_minutes)
    == steps.join(", ")
}
