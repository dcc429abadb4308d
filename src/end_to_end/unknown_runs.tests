// Runs whose outcome a crash or a doubtful start left unknown, and how they're repeated or
// resolved.
import io
import server/scenarios { CommandResult, move_clock, run_command, start_command, wait, write_file }
import /src/main { with_jobs }
import ./helpers/crashes { crash_during, crash_once_at_each_file_operation, resolve_bill }
import ./helpers/declarations { job, leap_monday, new_year }
import ./helpers/journals { journal_line, old_intent, old_journal, two_missed_years }
import ./helpers/machine { go_down_for, jobs_file, journal_file, run_once, script }
import ./helpers/observed { echoed, launches, outcomes, output_of, starts }

with scenarios

test "after a crash, a safe run is retried and an unsafe one is listed" {
  with_jobs(job("sync", repeat: "safe") + job("bill"), () => {
    crash_during(["sync", "bill"])
    expect output_of("unknown") == "sync 2027-03-01T10:00:00Z\nbill 2027-03-01T10:00:00Z\n"

    run_once()
    expect starts() == "sync 10:00, bill 10:00, sync 10:00"
    expect output_of("unknown") == "bill 2027-03-01T10:00:00Z\n"
    expect output_of("history") == """
      JOB   OUTCOME    TIMES  DUE                   DETAIL
      bill  unknown    1      2027-03-01T10:00:00Z  the runner died
      sync  completed  1      2027-03-01T10:00:00Z  attempt 2

      """
  })
}

test "a command is told which attempt at its due time it is" {
  with_jobs(job("sync", repeat: "safe"), () => {
    crash_during(["sync"])
    move_clock(1h)
    run_once()
    expect starts() == "sync 10:00, sync 10:00, sync 11:00"
    expect launches().map(launch => launch.attempt) == ["1", "2", "1"]
  })
}

test "changing a job's repeat after a crash doesn't get it retried" {
  (before, after) = each(("safe", "unsafe"), ("unsafe", "safe"))
  with_jobs(job("bill", repeat: before), () => {
    crash_during(["bill"])
    write_file(jobs_file, job("bill", repeat: after))
    go_down_for(1h)
    run_once()
    expect starts() == "bill 10:00, bill 11:00"
  })
}

test "a runner recovers unaided from a kill or a power cut at any point, even in an old folder" {
  set_time_limit(120s)
  with_jobs(job("diary", new_year), () => {
    script("diary")
    write_file(journal_file, old_journal + old_intent + "004a8f")
    crash_once_at_each_file_operation()
    run_once()
    expect echoed("diary") is [] | ["2021-01-01T00:00:00Z 1"]
    expect outcomes("diary") is ["unknown", "unknown" | "completed"]
  })
}

test "a start that times out may have run, so it's listed as unknown" {
  with_jobs(job("bill"), () => {
    script("bill")
    go_down_for(150m)
    Exec.spawn.answer_next(:timed_out)
    run_once()
    expect outcomes("bill") == ["unknown", "completed"]
    expect output_of("unknown") == "bill 2027-03-01T10:00:00Z\n"
  })
}

test "a safe run that may not have started is retried, after a pause or by the next once" {
  keeps_running = each(false, true)
  with_jobs(job("sync", repeat: "safe"), () => {
    script("sync")
    go_down_for(150m)
    Exec.spawn.answer_next(:failed(each(:busy, :other)))
    runner = start_command(if keeps_running { "run" } else { "once" })
    wait(9s)
    expect outcomes("sync") == ["unknown"] and (runner.exit_code() is none) == keeps_running

    if keeps_running { wait(1m) } else { run_once() }
    expect outcomes("sync") == ["completed", "completed"]
  })
}

test "a retry that gets too late while its intent is being saved stays unknown" {
  with_jobs(job("sync", max_late: "40m", repeat: "safe"), () => {
    go_down_for(90m)
    Exec.spawn.answer_next(:failed(:other))
    _ = start_command("run")
    wait(1s)
    resolver = io.lock(journal_file)
    wait(11m)
    _ = take resolver
    wait(1s)
    expect output_of("history").contains("too late to start") and starts() == ""
    expect output_of("unknown") == "sync 2027-03-01T10:00:00Z\n"
  })
}

test "an unknown run is resolved once, whether or not a runner has seen the crash" {
  has_restarted = each(false, true)
  with_jobs(job("bill"), () => {
    crash_during(["bill"])
    if has_restarted { run_once() }
    expect run_command("{resolve_bill} unknown").exit_code == 2
    expect run_command("resolve bill 2027-03-01T11:00:00Z failed").exit_code == 1
    expect run_command("{resolve_bill} completed") == CommandResult {}
    expect run_command("{resolve_bill} failed") == CommandResult {
      exit_code: 1,
      stderr: "catchup: \"bill\" has no unknown run that was due at 2027-03-01T10:00:00Z\n",
    }

    expect output_of("unknown") == ""
    expect output_of("history")
      .contains("bill  completed  1      2027-03-01T10:00:00Z  resolved by hand")
  })
}

test "resolving a run settles that job's alone" {
  with_jobs(job("diary", leap_monday) + job("bill", leap_monday), () => {
    intent = `{"started":{"due":"2020-01-01T00:00:00Z","repeat":"unsafe"}}`
    crashes = ["diary", "bill"].map(name => two_missed_years(name) + journal_line(name, intent))
    write_file(journal_file, crashes.join(""))

    resolve_diary = "resolve diary 2020-01-01T00:00:00Z"
    wrong = run_command("{resolve_diary} unknown")
    expect wrong.exit_code == 2 and wrong.stdout == ""
    expect output_of("{resolve_diary} completed") == ""
    again = run_command("{resolve_diary} failed")
    expect again.exit_code == 1 and again.stdout == "" and again.stderr.contains("no unknown run")

    expect output_of("history diary") == """
      JOB    OUTCOME    TIMES  DUE                   DETAIL
      diary  completed  1      2020-01-01T00:00:00Z  resolved by hand

      """
    typo = run_command("history typo")
    expect typo.exit_code == 1 and typo.stdout == "" and typo.stderr.contains("typo")
    expect output_of("unknown") == "bill 2020-01-01T00:00:00Z\n"
  })
}

test "a run that's still going can't be resolved" {
  with_jobs(job("bill"), () => {
    script("bill", takes: 1m)
    go_down_for(90m)
    runner = start_command("once")
    wait(10s)
    expect run_command("{resolve_bill} failed").exit_code == 1
    expect runner.wait_for_exit(1m) == 0
    expect output_of("history").contains("bill  completed")
  })
}
