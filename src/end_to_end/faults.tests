// Simulations of kills, power cuts and failing disks, after which each due time has one outcome.
import exec { Script }
import server/scenarios { move_clock, read_file, run_command, start_command, wait, write_file }
import /src/main { with_jobs }
import ./helpers/crashes { crash_during, finish_the_day }
import ./helpers/declarations { job }
import ./helpers/machine { go_down_for, jobs_file, journal_file, script, stop }
import ./helpers/observed {
  Listed, due_at, expect_unknown_matches, hour_of, hours_started, launches, listed_history,
  outcomes, starts,
}

with scenarios

test "whatever fails, each due time is accounted for once, and nothing unsafe is repeated" {
  set_time_limit(300s)
  twice_a_year = "0 10,11 1 3 *"
  declared = job("bill", twice_a_year)
    + job("sync", twice_a_year, missed: "latest", repeat: "safe")
    + job("soon", twice_a_year, max_late: "1s")
  with_jobs(declared, () => {
    Exec.register("/bin/sh", Script { steps: [:sleep(1s)] })
    go_down_for(150m)
    _ = simulate(() => run_command("once"))
    finish_the_day()

    // A run can fail here because the simulation also breaks child processes.
    bills = outcomes("bill")
    expect bills.size == 2
    for index, outcome in bills {
      times_started = starts().count("bill {10 + index}:00")
      expect times_started <= 1
      expect outcome is "unknown" | "failed" or (outcome == "completed" and times_started == 1)
    }

    expect outcomes("sync") is ["combined", "completed" | "failed"]
    expect outcomes("soon") == ["skipped", "skipped"]
    expect not starts().contains("sync 10:00") and not starts().contains("soon")
  })
}

// The simulations below have due times from 10:00 to 14:00 on one day of the year, so that a jump
// of the clock adds none.
fn jobs_for_faults(cron: Str = "0 10-14 1 3 *", zone: Str = "UTC") -> Text {
  [job("bill", cron), job("sync", cron, missed: "latest", repeat: "safe"), ""].join(
    "zone = {zone}\n"
  )
}

fn expect_accounted_once(name: Str, rows: [Listed]) {
  started = hours_started(name)
  expect started.is_sorted()

  var next_hour = 10
  for row in rows {
    expect row.first == next_hour and row.count == row.last - row.first + 1
    next_hour = row.last + 1

    // Each start has its own intent, but a fault may come between an intent and its start.
    start_count = started.count(hour => row.first <= hour <= row.last)
    attempts = row.detail.cut_text("attempt ").1?.to_int() else 1
    expect attempts == 1 or name == "sync"
    match row.outcome {
      "completed" => expect 1 <= start_count <= attempts
      "failed" | "unknown" => expect start_count <= attempts
      else => expect row.outcome == "combined" and name == "sync" and start_count == 0
    }
  }

  expect next_hour == 15 and started.all(hour => 10 <= hour <= 14)
}

// Runs `work` with faults, lets a runner finish the day, and then checks the rules in NOTES.md.
fn check_under_faults(work: fn()) {
  rows_before = listed_history()
  starts_before = launches().size
  simulate(work)
  finish_the_day()

  rows = listed_history()
  expect_unknown_matches(rows)
  for name in ["bill", "sync"] {
    expect_accounted_once(name, rows.filter(row => row.job == name))
  }

  // What was settled stays so, and isn't started again.
  for row in rows_before.filter(row => row.outcome is not "unknown" | "running") {
    expect rows.has(row)
    for launch in launches()[starts_before..] {
      expect launch.job != row.job or hour_of(launch.due) > row.last
    }
  }
}

test "whatever fails, a runner that keeps going accounts for each due time once" {
  set_time_limit(300s)
  with_jobs(jobs_for_faults(), () => {
    Exec.register("/bin/sh", Script { steps: [:sleep(4s)] })
    go_down_for(150m)
    check_under_faults(() => {
      runner = start_command("run")
      wait(9s)
      move_clock(2h)
      wait(7s)
      stop(runner)  // This comes in the middle of a run.
    })
  })
}

test "whatever fails during a reload, no due time is lost or invented" {
  set_time_limit(300s)
  with_jobs(jobs_for_faults(), () => {
    Exec.register("/bin/sh", Script { steps: [:sleep(2s)] })
    go_down_for(150m)
    runner = start_command("run")
    wait(1s)

    // This calendar has the same due times, so it doesn't matter when it comes into force.
    write_file(jobs_file, jobs_for_faults("0 11-15 1 3 *", "Europe/Berlin"))
    check_under_faults(() => {
      runner.signal(:hup)
      wait(4s)
      stop(runner)
    })

    expect read_file(journal_file)?.count("Europe/Berlin") == 2
  })
}

test "whatever fails, a run that was resolved beside a runner stays resolved" {
  set_time_limit(300s)
  name = each("bill", "sync")
  with_jobs(jobs_for_faults(), () => {
    crash_during(["bill", "sync"])
    for each_name in ["bill", "sync"] { script(each_name) }

    var is_resolved = false
    check_under_faults(() => {
      resolver = start_command("resolve {name} {due_at(10)} failed")
      runner = start_command("run")
      is_resolved = resolver.wait_for_exit(1h) == 0
      wait(2s)
      stop(runner)
    })

    row = listed_history().first_where(row => row.job == name) else panic("it has no runs")
    if is_resolved {
      expect row.outcome == "failed" and row.detail.starts_with("resolved by hand")
    }
  })
}

test "whatever fails while the clock is set back, nothing that finished runs again" {
  set_time_limit(300s)
  with_jobs(jobs_for_faults(), () => {
    Exec.register("/bin/sh", Script { steps: [:sleep(2s)] })
    go_down_for(150m)
    go_down_for(1h)
    check_under_faults(() => {
      runner = start_command("run")
      wait(1s)
      move_clock(-3h)  // The runs that were due at 12:00 are still going.
      wait(2s)
      move_clock(2h)
      wait(6s)
      stop(runner)
      _ = run_command("once")
    })
  })
}
