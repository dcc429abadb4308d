// These tests run the real main on a simulated machine, which starts on 2027-03-01 at 09:00 UTC.
import exec { Script }
import io
import random
import server/scenarios {
  CommandResult, HostProcess, move_clock, read_file, run_command, start_command, wait, write_file,
}
import ./model { Behavior, Declaration, ModelJob }
import ./resolution { Verdict }
import ./samples { at }
import ./end_to_end/helpers/crashes { Stop, crash_during, finish_the_day }
import ./end_to_end/helpers/declarations { job, previous, retried_job }
import ./end_to_end/helpers/journals { journal_line }
import ./end_to_end/helpers/machine {
  go_down_for, jobs_file, journal_file, report_commands, run_once, script, stop,
}
import ./end_to_end/helpers/observed {
  Listed, due_at, echoed, expect_unknown_matches, hour_of, hours_started, launches, listed_history,
  outcomes, output_of, starts,
}

with scenarios

// Runs a scene on a new machine, whose jobs file has this text.
pub fn with_jobs(declared: Str, scene: fn()) {
  scenarios.run(
    main,
    autostart: false,
    settings: ["HOME=/home/ann"],
    files: [(jobs_file, declared), ("/proc/self/fd/0", "")],
    scene,
  )
}

test "check shows when each job is next due" {
  with_jobs(job("mail") + job("backup", "30 2 * * *") + "zone = Europe/Berlin", () => {
    expect output_of("check") == """
      JOB     NEXT DUE
      mail    2027-03-01T10:00:00Z
      backup  2027-03-02T01:30:00Z

      """
  })
}

test "a jobs file that's wrong or missing exits with 2" {
  with_jobs("", () => {
    write_file("other", job("mail", repeat: "maybe"))
    expect run_command("--jobs other check")
      == CommandResult { exit_code: 2, stderr: "catchup: other:6: repeat must be safe or unsafe\n" }
    expect run_command("check --jobs absent")
      == CommandResult { exit_code: 2, stderr: "catchup: absent: no such file or folder\n" }
  })
}

test "setting the clock back doesn't make a finished run due again" {
  with_jobs(job("mail", repeat: "safe"), () => {
    script("mail")
    go_down_for(130m)
    for change in [-3h, 1h, 1h, 1h] { go_down_for(change) }
    go_down_for(1h)
    expect starts() == "mail 10:00, mail 11:00"
    run_once()
    expect starts() == "mail 10:00, mail 11:00, mail 12:00"
  })
}

test "a job that's quiet after a wrong clock says so, and starts afresh under a new name" {
  with_jobs(job("mail", missed: "latest"), () => {
    Exec.register("/bin/sh", Script {})
    runner = start_command("run")
    wait(1s)
    move_clock(24h * 366)
    wait(10s)
    move_clock(-24h * 366)
    wait(5m)

    warning = "mail: the clock has gone back, so nothing is due until after 2028-03-01T09:00:00Z\n"
    expect runner.stderr().count(warning) == 1
    expect output_of("status").ends_with(warning)

    write_file(jobs_file, job("mail2", "* * * * *"))
    runner.signal(:hup)
    wait(1m)
    expect starts() == "mail 09:00, mail2 09:06"
    expect not output_of("status").contains(warning)
  })
}

test "whatever fails, each due time is accounted for once, and nothing unsafe is repeated" {
  set_time_limit(300s)
  twice_a_year = "0 10,11 1 3 *"
  declared = job("bill", twice_a_year)
    + job("sync", twice_a_year, missed: "latest", repeat: "safe")
    + job("soon", twice_a_year, max_late: "1s")
  with_jobs(declared, () => {
    Exec.register("/bin/sh", Script { steps: [:sleep(1s)] })
    go_down_for(150m)
    _ = simulate(() => run_command("once"))
    finish_the_day()

    // A run can fail here because the simulation also breaks child processes.
    bills = outcomes("bill")
    expect bills.size == 2
    for index, outcome in bills {
      times_started = starts().count("bill {10 + index}:00")
      expect times_started <= 1
      expect outcome is "unknown" | "failed" or (outcome == "completed" and times_started == 1)
    }

    expect outcomes("sync") is ["combined", "completed" | "failed"]
    expect outcomes("soon") == ["skipped", "skipped"]
    expect not starts().contains("sync 10:00") and not starts().contains("soon")
  })
}

test "retries on an unsafe job exit with 2" {
  with_jobs(job("bill") + "retries = 1", () => {
    expect run_command(each("check", "once", "run")) == CommandResult {
      exit_code: 2,
      stderr: "catchup: {jobs_file}:7: retries is above 0, so the job must be safe\n",
    }
  })
}

test "a wrong first_due exits with 2" {
  with_jobs(job("report") + "first_due = now", () => {
    expect run_command(each("check", "once", "run")) == CommandResult {
      exit_code: 2,
      stderr: "catchup: {jobs_file}:7: first_due must be next or previous\n",
    }
  })
}

type Name = bill | sync

type Step =
  | start_runner
  | stop_runner(Stop)
  | run_once
  | pass_hours(Hours)
  | set_clock_back(Hours)
  | declare(Name, Declaration?)
  | set_behavior(Behavior)
  | resolve(Name, runs_ago: Hours, Verdict)

type Hours = Int where 1 <= it <= 4

// The real program, with the model beside it.
type Story {
  hour: Int = 9,
  runner: HostProcess? = none,
  has_had_runner: Bool = false,
  behavior: Behavior = :completes,
  in_jobs_file: Map<Name, Declaration> = Map(),
  models: [ModelJob; 2] = [ModelJob {}, ModelJob {}],
}

fn Story.play(edit self, step: Step) {
  match step {
    :start_runner => if @runner is none {
      @runner = start_command("run")
      @adopt()
    }
    :stop_runner(how) => @stop_runner(how)
    :run_once => if @runner is not none {
      expect run_command("once").exit_code == 1
    } else if @behavior != :hangs {
      run_once()
      @adopt()
      for edit model in @models { model.catch_up(@hour, @behavior) }
    }
    :pass_hours(hours) => @hour += hours
    :set_clock_back(hours) => @hour = max(@hour - hours, 1)
    :declare(name, declaration) => @declare(name, declaration)
    :set_behavior(behavior) => {
      @behavior = behavior
      takes = if behavior == :hangs { 24h } else { 1ms }
      code = if behavior == :completes { 0 } else { 1 }
      Exec.register("/bin/sh", Script { steps: [:sleep(takes)], code })
    }
    :resolve(name, runs_ago, verdict) => {
      edit model = @models[Int(name)]
      due = model.starts.reversed().get(runs_ago - 1) else @hour
      result = run_command("resolve {name} {due_at(due)} {verdict}")
      expect result.exit_code == if model.resolve(due, verdict.name) { 0 } else { 1 }
    }
  }

  move_clock(at("00:30") + 1h * @hour - Clock.now())
  if @runner is not none {
    wait(6s)  // A runner has 5 s to notice a change of the clock, and the rest to catch up.
    for edit model in @models { model.catch_up(@hour, @behavior) }
  }
}

fn Story.stop_runner(edit self, how: Stop) {
  runner = @runner.take() else return
  expect runner.exit_code() is none
  how.apply(runner)
  expect runner.wait_for_exit(11s) is not none
  for edit model in @models { model.lose_runner() }
}

fn Story.declare(edit self, name: Name, declaration: Declaration?) {
  match declaration {
    some(declared) => @in_jobs_file[name] = declared
    none => _ = @in_jobs_file.swap_remove(name)
  }

  sections = @in_jobs_file.map(
    (key, declared) => job(
      key.name,
      "0 */{declared.period} * * *",
      if declared.is_latest { "latest" } else { "all" },
      if declared.expires { "100m" } else { "forever" },
      if declared.is_safe { "safe" } else { "unsafe" },
    )
      + "retries = {declared.retries}\nretry_delay = {60 * declared.delay - 30}m\n"
      + if declared.wants_previous { previous } else { "" }
  )
  write_file(jobs_file, sections.join(""))
  if @runner is some(runner) {
    runner.signal(:hup)
    @adopt()
  }
}

fn Story.adopt(edit self) {
  @has_had_runner = true
  for name in Name.all { @models[Int(name)].adopt(@in_jobs_file.get(name), @hour) }
}

fn Story.check(self) {
  if not @has_had_runner {
    for command in report_commands { expect run_command(command).exit_code == 1 }
    return
  }

  rows = listed_history()
  expect_unknown_matches(rows)
  @check_failing_and_status()
  for name in Name.all {
    model = @models[Int(name)]
    var expected_starts = List<Text>()
    for index, due in model.starts {
      expected_starts.push("{due_at(due)} {model.starts[..index + 1].count(hour => hour == due)}")
    }

    expect echoed(name.name) == expected_starts

    var accounted = List<Int>()
    for row in rows.filter(row => row.job == name.name) {
      hours = model.outcomes.keys().filter(hour => row.first <= hour <= row.last)
      expect hours.size == row.count and hours.first() == row.first and hours.last() == row.last
      for hour in hours { expect model.outcomes.get(hour) == row.outcome }
      accounted.append(hours)
    }

    expect accounted == model.outcomes.keys()
  }
}

fn Story.check_failing_and_status(self) {
  status = output_of("status")
  var failing = ""
  for line in status.lines()[2..] {
    [word, state, _, _, _, last_completed] = line.words().list() else continue
    name = Name.from_name(word) else continue
    model = @models[Int(name)]
    expect last_completed == (model.completed().max().map(hour => due_at(hour)) else "-")

    is_retrying = model.outcomes.values().has("retrying")
    expect (state == "retrying") == is_retrying
    expect status.contains("{name}: next attempt at {due_at(model.next_attempt)[..16]}")
      == is_retrying
    @check_clock_warning(name, status)
    if model.failing() is some(hour) { failing.add("{name} {due_at(hour)}\n") }
  }

  expect output_of("failing") == failing
}

// A runner that's going has to have logged the warning that `status` gives.
fn Story.check_clock_warning(self, name: Name, status: Str) {
  prefix = "{name}: the clock has gone back, so "
  shown = status.lines().filter(line => line.starts_with(prefix))
  (words, hour) = @models[Int(name)].clock_warning(@hour) else {
    expect shown.is_empty()
    return
  }

  expect shown.size == 1 and shown[0].starts_with("{prefix}{words} {due_at(hour)[..13]}")
  if @runner is some(runner) {
    expect runner.stderr().lines().last_where(line => line.starts_with(prefix)) == shown[0]
  }
}

fn draw_step(edit rng: random.Rng) -> Step {
  name = Name.all[rng.below(2)]
  match rng.below(22) {
    0..=2 => :start_runner
    3..=4 => :stop_runner(Stop.all[rng.below(3)])
    5 => :run_once
    6..=9 => :pass_hours(1 + rng.below(4))
    10..=11 => :set_clock_back(1 + rng.below(3))
    12..=14 => {
      is_safe = rng.below(3) > 0
      declaration = Declaration {
        period: 1 + rng.below(2),
        is_latest: rng.below(2) == 0,
        expires: rng.below(3) == 0,
        is_safe,
        retries: if is_safe { rng.below(4) } else { 0 },
        delay: 1 + rng.below(2),
        wants_previous: rng.below(2) == 0,
      }

      :declare(name, declaration)
    }
    15 => :declare(name, none)
    16 => :set_behavior(:hangs)
    17 => :set_behavior(Behavior.all[rng.below(3)])
    18..=19 => :set_behavior(if rng.below(3) == 0 { :completes } else { :exits_with_error })
    else => :resolve(name, 1 + rng.below(3), Verdict.all[rng.below(2)])
  }
}

fn play_story(steps: [Step]) {
  with_jobs("", () => {
    var story = Story {}
    story.play(:set_behavior(:completes))
    for step in steps {
      Log.line("{step}")  // This is shown if the test fails.
      story.play(step)
      story.check()
    }
  })
}

// The steps come from a seed, since generated lists are too short to reach a crash and its retry.
test "the runner agrees with a model, through crashes, reloads and changes of the clock" (
  seed: u64,
) {
  set_time_limit(300s)
  var rng = random.new(seed)
  play_story(List.filled_by(120, _ => draw_step(edit rng)))
}

test "a retry waits for a clock that was set back, and starts unless it's resolved meanwhile" {
  meanwhile: Step = each(:run_once, :resolve(:sync, 1, :completed))
  safe = Declaration { period: 1, is_latest: false, expires: false, is_safe: true }
  play_story([
    :declare(:sync, safe),
    :set_behavior(:hangs),
    :start_runner,
    :pass_hours(1),
    :stop_runner(each(Stop.all)),
    :set_clock_back(1),
    :set_behavior(:completes),
    :start_runner,
    meanwhile,
    :pass_hours(1),
  ])
}

// Random stories seldom have downtime right after a failure.
test "a retry agrees with the model after downtime, whatever its job declares" {
  declared = Declaration {
    period: 2,
    is_latest: each(false, true),
    expires: each(false, true),
    is_safe: true,
    retries: 2,
    delay: each(1, 2),
  }

  play_story([
    :declare(:sync, declared),
    :set_behavior(:exits_with_error),
    :start_runner,
    :pass_hours(1),
    :stop_runner(:power_cut),
    :pass_hours(each(1, 2, 3)),
    each(:run_once, :start_runner),
    :pass_hours(1),
  ])
}

// Random stories seldom set the clock back to between a due time and its failure.
test "the warnings agree with the model, however far the clock goes back after a failure" {
  declared = Declaration {
    period: 1,
    is_latest: each(false, true),
    expires: false,
    is_safe: true,
    retries: 3,
    delay: 2,
  }

  play_story([
    :declare(:sync, declared),
    :run_once,
    :set_behavior(:exits_with_error),
    :pass_hours(3),
    each(:run_once, :start_runner),
    :set_clock_back(each(1, 2, 3, 4)),
    :start_runner,
    :pass_hours(1),
    :pass_hours(2),
    :pass_hours(3),
    :set_clock_back(1),
  ])
}

// Random stories seldom put a job back soon after it was removed.
test "a job that's put back agrees with the model, whatever it was doing and the clock did" {
  set_time_limit(120s)
  first = Declaration {
    period: 2,
    is_latest: false,
    expires: false,
    is_safe: true,
    retries: 1,
    wants_previous: each(false, true),
  }

  second = Declaration { ..first, period: each(1, 2), is_latest: each(false, true) }
  play_story([
    :declare(:sync, first),
    :set_behavior(each(Behavior.all)),
    :start_runner,
    :pass_hours(each(1, 4)),
    :declare(:sync, none),
    each(:pass_hours(2), :set_clock_back(1), :set_clock_back(3)),
    :declare(:sync, Declaration { ..second, wants_previous: true }),
    :stop_runner(:power_cut),
    :set_behavior(:completes),
    :run_once,
    :pass_hours(4),
    :run_once,
  ])
}

test "a retry is noticed within 5 s of the clock being put right" {
  with_jobs(job("sync", repeat: "safe"), () => {
    crash_during(["sync"])
    move_clock(-1h)
    _ = start_command("run")
    wait(1s)
    move_clock(1h)
    wait(6s)
    expect starts() == "sync 10:00, sync 10:00"
  })
}

// The simulations below have due times from 10:00 to 14:00 on one day of the year, so that a jump
// of the clock adds none.
fn jobs_for_faults(cron: Str = "0 10-14 1 3 *", zone: Str = "UTC") -> Text {
  [job("bill", cron), job("sync", cron, missed: "latest", repeat: "safe"), ""].join(
    "zone = {zone}\n"
  )
}

// Runs `work` with faults, lets a runner finish the day, and then checks the rules in NOTES.md.
fn check_under_faults(work: fn()) {
  rows_before = listed_history()
  starts_before = launches().size
  simulate(work)
  finish_the_day()

  rows = listed_history()
  expect_unknown_matches(rows)
  for name in ["bill", "sync"] {
    expect_accounted_once(name, rows.filter(row => row.job == name))
  }

  // What was settled stays so, and isn't started again.
  for row in rows_before.filter(row => row.outcome is not "unknown" | "running") {
    expect rows.has(row)
    for launch in launches()[starts_before..] {
      expect launch.job != row.job or hour_of(launch.due) > row.last
    }
  }
}

fn expect_accounted_once(name: Str, rows: [Listed]) {
  started = hours_started(name)
  expect started.is_sorted()

  var next_hour = 10
  for row in rows {
    expect row.first == next_hour and row.count == row.last - row.first + 1
    next_hour = row.last + 1

    // Each start has its own intent, but a fault may come between an intent and its start.
    start_count = started.count(hour => row.first <= hour <= row.last)
    attempts = row.detail.cut_text("attempt ").1?.to_int() else 1
    expect attempts == 1 or name == "sync"
    match row.outcome {
      "completed" => expect 1 <= start_count <= attempts
      "failed" | "unknown" => expect start_count <= attempts
      else => expect row.outcome == "combined" and name == "sync" and start_count == 0
    }
  }

  expect next_hour == 15 and started.all(hour => 10 <= hour <= 14)
}

test "whatever fails, a runner that keeps going accounts for each due time once" {
  set_time_limit(300s)
  with_jobs(jobs_for_faults(), () => {
    Exec.register("/bin/sh", Script { steps: [:sleep(4s)] })
    go_down_for(150m)
    check_under_faults(() => {
      runner = start_command("run")
      wait(9s)
      move_clock(2h)
      wait(7s)
      stop(runner)  // This comes in the middle of a run.
    })
  })
}

test "whatever fails during a reload, no due time is lost or invented" {
  set_time_limit(300s)
  with_jobs(jobs_for_faults(), () => {
    Exec.register("/bin/sh", Script { steps: [:sleep(2s)] })
    go_down_for(150m)
    runner = start_command("run")
    wait(1s)

    // This calendar has the same due times, so it doesn't matter when it comes into force.
    write_file(jobs_file, jobs_for_faults("0 11-15 1 3 *", "Europe/Berlin"))
    check_under_faults(() => {
      runner.signal(:hup)
      wait(4s)
      stop(runner)
    })

    expect read_file(journal_file)?.count("Europe/Berlin") == 2
  })
}

test "whatever fails, a run that was resolved beside a runner stays resolved" {
  set_time_limit(300s)
  name = each("bill", "sync")
  with_jobs(jobs_for_faults(), () => {
    crash_during(["bill", "sync"])
    for each_name in ["bill", "sync"] { script(each_name) }

    var is_resolved = false
    check_under_faults(() => {
      resolver = start_command("resolve {name} {due_at(10)} failed")
      runner = start_command("run")
      is_resolved = resolver.wait_for_exit(1h) == 0
      wait(2s)
      stop(runner)
    })

    row = listed_history().first_where(row => row.job == name) else panic("it has no runs")
    if is_resolved {
      expect row.outcome == "failed" and row.detail.starts_with("resolved by hand")
    }
  })
}

test "whatever fails while the clock is set back, nothing that finished runs again" {
  set_time_limit(300s)
  with_jobs(jobs_for_faults(), () => {
    Exec.register("/bin/sh", Script { steps: [:sleep(2s)] })
    go_down_for(150m)
    go_down_for(1h)
    check_under_faults(() => {
      runner = start_command("run")
      wait(1s)
      move_clock(-3h)  // The runs that were due at 12:00 are still going.
      wait(2s)
      move_clock(2h)
      wait(6s)
      stop(runner)
      _ = run_command("once")
    })
  })
}

const retry_warning = "fetch: the clock has gone back, so the next attempt isn't until"

test "a failure under a wrong clock is warned of once the clock is put right" {
  with_jobs(retried_job("fetch", 5, "1m", "@daily"), () => {
    script("fetch", code: 1)
    go_down_for(24h * 3300)
    run_once()
    move_clock(-24h * 3269)

    next_attempt = "2036-03-13T09:01:01Z"
    expect run_command("once") == CommandResult { stderr: "{retry_warning} {next_attempt}\n" }
    expect output_of("status")
      .ends_with("fetch: next attempt at {next_attempt}\n{retry_warning} {next_attempt}\n")
    expect starts() == "fetch 00:00"
  })
}

// The job failed at that moment, and its next time isn't until 2044.
fn write_saved_failure(failed_at: Str, next_attempt: Str) {
  leap_monday = `"calendar":{"cron":"0 0 * 2 1#5","zone":"UTC"}`
  due = `"due":"2016-02-29T00:00:00Z"`
  lines = [
    `{"scheduled":{"from":"2016-01-01T00:00:00Z",` + leap_monday + `}}`,
    `{"started":{` + due + `,"repeat":"safe"}}`,
    `{"retrying":{` + due + `,"detail":"exit code 1","next_attempt":"` + next_attempt + `"}}`,
  ].map(event => journal_line("fetch", event, failed_at))
  write_file(journal_file, lines.join(""))
}

test "a saved failure is warned of if it's over a minute ahead, and a long delay alone isn't" {
  (failed_at, next_attempt, is_warned_of) = each(
    ("2043-01-01T00:10:00Z", "2043-01-01T00:11:00Z", true),
    ("2027-03-01T09:01:01Z", "2027-03-01T09:02:01Z", true),
    ("2027-03-01T09:01:00Z", "2027-03-01T09:02:00Z", false),
    ("2016-02-29T00:00:00Z", "2043-07-17T00:00:00Z", false),
  )

  with_jobs(retried_job("fetch", 5, each("1m", "10000d"), "0 0 * 2 1#5"), () => {
    write_saved_failure(failed_at, next_attempt)
    warning = if is_warned_of { "{retry_warning} {next_attempt}\n" } else { "" }
    expect run_command("once") == CommandResult { stderr: warning }
    expect output_of("status") == """
      No runner is active.
      JOB    STATE     OVERDUE  UNKNOWN  NEXT DUE              LAST COMPLETED
      fetch  retrying  0        0        2044-02-29T00:00:00Z  -
      fetch: next attempt at {next_attempt}
      {warning}
      """
  })
}

test "a runner warns once each time that it finds the clock behind a failure" {
  with_jobs(retried_job("fetch", 5, "5h"), () => {
    script("fetch", code: 1)
    go_down_for(210m)
    runner = start_command("run")
    wait(2s)
    for count in 1..=2 {
      move_clock(-1h)
      wait(1m)
      expect runner.stderr().count(retry_warning) == count
      move_clock(1h)
      wait(6s)
    }
  })
}

test "a failure is warned of even if the clock is put right while it waits to be saved" {
  with_jobs(retried_job("fetch", 5), () => {
    script("fetch", takes: 2s, code: 1)
    go_down_for(24h)
    runner = start_command("run")
    wait(1s)
    resolver = io.lock(journal_file)
    wait(2s)
    move_clock(-20h)
    _ = take resolver
    wait(1s)
    expect runner.stderr().contains(retry_warning)
  })
}
