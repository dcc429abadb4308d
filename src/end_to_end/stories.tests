// Plays the same steps on the real program and on the slow model, and compares them after each one.
import exec { Script }
import random
import server/scenarios { HostProcess, move_clock, run_command, start_command, wait, write_file }
import /src/main { with_jobs }
import /src/model { Behavior, Declaration, ModelJob }
import /src/resolution { Verdict }
import /src/samples { at }
import ./helpers/crashes { Stop }
import ./helpers/declarations { job, previous }
import ./helpers/machine { jobs_file, report_commands, run_once }
import ./helpers/observed { due_at, echoed, expect_unknown_matches, listed_history, output_of }

with scenarios

type Name = bill | sync

type Hours = Int where 1 <= it <= 4

type Step =
  | start_runner
  | stop_runner(Stop)
  | run_once
  | pass_hours(Hours)
  | set_clock_back(Hours)
  | declare(Name, Declaration?)
  | set_behavior(Behavior)
  | resolve(Name, runs_ago: Hours, Verdict)

// The real program, with the model beside it.
type Story {
  hour: Int = 9,
  runner: HostProcess? = none,
  has_had_runner: Bool = false,
  behavior: Behavior = :completes,
  in_jobs_file: Map<Name, Declaration> = Map(),
  models: [ModelJob; 2] = [ModelJob {}, ModelJob {}],
}

fn Story.adopt(edit self) {
  @has_had_runner = true
  for name in Name.all { @models[Int(name)].adopt(@in_jobs_file.get(name), @hour) }
}

fn Story.stop_runner(edit self, how: Stop) {
  runner = @runner.take() else return
  expect runner.exit_code() is none
  how.apply(runner)
  expect runner.wait_for_exit(11s) is not none
  for edit model in @models { model.lose_runner() }
}

fn Story.declare(edit self, name: Name, declaration: Declaration?) {
  match declaration {
    some(declared) => @in_jobs_file[name] = declared
    none => _ = @in_jobs_file.swap_remove(name)
  }

  sections = @in_jobs_file.map(
    (key, declared) => job(
      key.name,
      "0 */{declared.period} * * *",
      if declared.is_latest { "latest" } else { "all" },
      if declared.expires { "100m" } else { "forever" },
      if declared.is_safe { "safe" } else { "unsafe" },
    )
      + "retries = {declared.retries}\nretry_delay = {60 * declared.delay - 30}m\n"
      + if declared.wants_previous { previous } else { "" }
  )
  write_file(jobs_file, sections.join(""))
  if @runner is some(runner) {
    runner.signal(:hup)
    @adopt()
  }
}

fn Story.play(edit self, step: Step) {
  match step {
    :start_runner => if @runner is none {
      @runner = start_command("run")
      @adopt()
    }
    :stop_runner(how) => @stop_runner(how)
    :run_once => if @runner is not none {
      expect run_command("once").exit_code == 1
    } else if @behavior != :hangs {
      run_once()
      @adopt()
      for edit model in @models { model.catch_up(@hour, @behavior) }
    }
    :pass_hours(hours) => @hour += hours
    :set_clock_back(hours) => @hour = max(@hour - hours, 1)
    :declare(name, declaration) => @declare(name, declaration)
    :set_behavior(behavior) => {
      @behavior = behavior
      takes = if behavior == :hangs { 24h } else { 1ms }
      code = if behavior == :completes { 0 } else { 1 }
      Exec.register("/bin/sh", Script { steps: [:sleep(takes)], code })
    }
    :resolve(name, runs_ago, verdict) => {
      edit model = @models[Int(name)]
      due = model.starts.reversed().get(runs_ago - 1) else @hour
      result = run_command("resolve {name} {due_at(due)} {verdict}")
      expect result.exit_code == if model.resolve(due, verdict.name) { 0 } else { 1 }
    }
  }

  move_clock(at("00:30") + 1h * @hour - Clock.now())
  if @runner is not none {
    wait(6s)  // A runner has 5 s to notice a change of the clock, and the rest to catch up.
    for edit model in @models { model.catch_up(@hour, @behavior) }
  }
}

// A runner that's going has to have logged the warning that `status` gives.
fn Story.check_clock_warning(self, name: Name, status: Str) {
  prefix = "{name}: the clock has gone back, so "
  shown = status.lines().filter(line => line.starts_with(prefix))
  (words, hour) = @models[Int(name)].clock_warning(@hour) else {
    expect shown.is_empty()
    return
  }

  expect shown.size == 1 and shown[0].starts_with("{prefix}{words} {due_at(hour)[..13]}")
  if @runner is some(runner) {
    expect runner.stderr().lines().last_where(line => line.starts_with(prefix)) == shown[0]
  }
}

fn Story.check_failing_and_status(self) {
  status = output_of("status")
  var failing = ""
  for line in status.lines()[2..] {
    [word, state, _, _, _, last_completed] = line.words().list() else continue
    name = Name.from_name(word) else continue
    model = @models[Int(name)]
    expect last_completed == (model.completed().max().map(hour => due_at(hour)) else "-")

    is_retrying = model.outcomes.values().has("retrying")
    expect (state == "retrying") == is_retrying
    expect status.contains("{name}: next attempt at {due_at(model.next_attempt)[..16]}")
      == is_retrying
    @check_clock_warning(name, status)
    if model.failing() is some(hour) { failing.add("{name} {due_at(hour)}\n") }
  }

  expect output_of("failing") == failing
}

fn Story.check(self) {
  if not @has_had_runner {
    for command in report_commands { expect run_command(command).exit_code == 1 }
    return
  }

  rows = listed_history()
  expect_unknown_matches(rows)
  @check_failing_and_status()
  for name in Name.all {
    model = @models[Int(name)]
    var expected_starts = List<Text>()
    for index, due in model.starts {
      expected_starts.push("{due_at(due)} {model.starts[..index + 1].count(hour => hour == due)}")
    }

    expect echoed(name.name) == expected_starts

    var accounted = List<Int>()
    for row in rows.filter(row => row.job == name.name) {
      hours = model.outcomes.keys().filter(hour => row.first <= hour <= row.last)
      expect hours.size == row.count and hours.first() == row.first and hours.last() == row.last
      for hour in hours { expect model.outcomes.get(hour) == row.outcome }
      accounted.append(hours)
    }

    expect accounted == model.outcomes.keys()
  }
}

fn play_story(steps: [Step]) {
  with_jobs("", () => {
    var story = Story {}
    story.play(:set_behavior(:completes))
    for step in steps {
      Log.line("{step}")  // This is shown if the test fails.
      story.play(step)
      story.check()
    }
  })
}

fn draw_step(edit rng: random.Rng) -> Step {
  name = Name.all[rng.below(2)]
  match rng.below(22) {
    0..=2 => :start_runner
    3..=4 => :stop_runner(Stop.all[rng.below(3)])
    5 => :run_once
    6..=9 => :pass_hours(1 + rng.below(4))
    10..=11 => :set_clock_back(1 + rng.below(3))
    12..=14 => {
      is_safe = rng.below(3) > 0
      declaration = Declaration {
        period: 1 + rng.below(2),
        is_latest: rng.below(2) == 0,
        expires: rng.below(3) == 0,
        is_safe,
        retries: if is_safe { rng.below(4) } else { 0 },
        delay: 1 + rng.below(2),
        wants_previous: rng.below(2) == 0,
      }

      :declare(name, declaration)
    }
    15 => :declare(name, none)
    16 => :set_behavior(:hangs)
    17 => :set_behavior(Behavior.all[rng.below(3)])
    18..=19 => :set_behavior(if rng.below(3) == 0 { :completes } else { :exits_with_error })
    else => :resolve(name, 1 + rng.below(3), Verdict.all[rng.below(2)])
  }
}

// The steps come from a seed, since generated lists are too short to reach a crash and its retry.
test "the runner agrees with a model, through crashes, reloads and changes of the clock" (
  seed: u64,
) {
  set_time_limit(300s)
  var rng = random.new(seed)
  play_story(List.filled_by(120, _ => draw_step(edit rng)))
}

test "a retry waits for a clock that was set back, and starts unless it's resolved meanwhile" {
  meanwhile: Step = each(:run_once, :resolve(:sync, 1, :completed))
  safe = Declaration { period: 1, is_latest: false, expires: false, is_safe: true }
  play_story([
    :declare(:sync, safe),
    :set_behavior(:hangs),
    :start_runner,
    :pass_hours(1),
    :stop_runner(each(Stop.all)),
    :set_clock_back(1),
    :set_behavior(:completes),
    :start_runner,
    meanwhile,
    :pass_hours(1),
  ])
}

// Random stories seldom have downtime right after a failure.
test "a retry agrees with the model after downtime, whatever its job declares" {
  declared = Declaration {
    period: 2,
    is_latest: each(false, true),
    expires: each(false, true),
    is_safe: true,
    retries: 2,
    delay: each(1, 2),
  }

  play_story([
    :declare(:sync, declared),
    :set_behavior(:exits_with_error),
    :start_runner,
    :pass_hours(1),
    :stop_runner(:power_cut),
    :pass_hours(each(1, 2, 3)),
    each(:run_once, :start_runner),
    :pass_hours(1),
  ])
}

// Random stories seldom set the clock back to between a due time and its failure.
test "the warnings agree with the model, however far the clock goes back after a failure" {
  declared = Declaration {
    period: 1,
    is_latest: each(false, true),
    expires: false,
    is_safe: true,
    retries: 3,
    delay: 2,
  }

  play_story([
    :declare(:sync, declared),
    :run_once,
    :set_behavior(:exits_with_error),
    :pass_hours(3),
    each(:run_once, :start_runner),
    :set_clock_back(each(1, 2, 3, 4)),
    :start_runner,
    :pass_hours(1),
    :pass_hours(2),
    :pass_hours(3),
    :set_clock_back(1),
  ])
}

// Random stories seldom put a job back soon after it was removed.
test "a job that's put back agrees with the model, whatever it was doing and the clock did" {
  set_time_limit(120s)
  first = Declaration {
    period: 2,
    is_latest: false,
    expires: false,
    is_safe: true,
    retries: 1,
    wants_previous: each(false, true),
  }

  second = Declaration { ..first, period: each(1, 2), is_latest: each(false, true) }
  play_story([
    :declare(:sync, first),
    :set_behavior(each(Behavior.all)),
    :start_runner,
    :pass_hours(each(1, 4)),
    :declare(:sync, none),
    each(:pass_hours(2), :set_clock_back(1), :set_clock_back(3)),
    :declare(:sync, Declaration { ..second, wants_previous: true }),
    :stop_runner(:power_cut),
    :set_behavior(:completes),
    :run_once,
    :pass_hours(4),
    :run_once,
  ])
}
