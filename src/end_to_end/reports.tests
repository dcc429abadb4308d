// What status, history, unknown and failing print, even if they're suspended.
import exec { Script }
import file_details
import io
import sim
import server/scenarios {
  CommandResult, move_clock, power_loss, run_command, start_command, wait, write_file,
}
import /src/main { with_jobs }
import ./helpers/crashes { crash_during, resolve_bill }
import ./helpers/declarations { job, new_year, retried_job }
import ./helpers/journals { old_intent, old_journal, saved_journal }
import ./helpers/machine { go_down_for, jobs_file, journal_file, report_commands, run_once, script }
import ./helpers/observed { output_of }

with scenarios

test "history accounts for every due time" {
  with_jobs(job("last", missed: "latest", max_late: "3h") + job("stuck") + "timeout = 1m", () => {
    script("last")
    script("stuck", takes: 24h)
    go_down_for(90m)
    expect output_of("history") == "JOB  OUTCOME  TIMES  DUE  DETAIL\n"
    run_once()
    move_clock(1h)
    write_file(jobs_file, job("last", missed: "latest", max_late: "3h"))
    move_clock(4h)
    go_down_for(24h)

    expect output_of("history") == """
      JOB    OUTCOME    TIMES  DUE                                         DETAIL
      last   completed  1      2027-03-01T10:00:00Z
      stuck  failed     1      2027-03-01T10:00:00Z                        timed out
      last   skipped    2      2027-03-01T11:00:00Z..2027-03-01T12:00:00Z  too late
      stuck  skipped    5      2027-03-01T11:00:00Z..2027-03-01T15:00:00Z  the job was removed
      last   combined   2      2027-03-01T13:00:00Z..2027-03-01T14:00:00Z  into 2027-03-01T15:00:00Z
      last   completed  1      2027-03-01T15:00:00Z

      """
    expect output_of("history stuck").lines().size == 3
    expect run_command("history typo")
      == CommandResult { exit_code: 1, stderr: "catchup: no runner has seen a job named typo\n" }
  })
}

test "status shows what's running, overdue and unknown" {
  with_jobs(job("bill") + job("gone", "@daily"), () => {
    script("bill", takes: 1m)
    go_down_for(210m)
    write_file(jobs_file, job("bill"))
    _ = start_command("run")
    wait(10s)
    expect output_of("status") == """
      A runner is active.
      JOB   STATE    OVERDUE  UNKNOWN  NEXT DUE              LAST COMPLETED
      bill  running  2        0        2027-03-01T13:00:00Z  -
      gone  removed  0        0        -                     -

      """

    power_loss()
    expect output_of("status").starts_with("No runner is active.")
    expect output_of("status").contains("bill  idle     2        1 ")
  })
}

test "status shows a retry and its time, and failing lists the job until it completes" {
  with_jobs(retried_job("fetch", 1) + job("bill") + job("gone"), () => {
    Exec.register("/bin/sh", Script {})
    go_down_for(90m)
    expect output_of("failing") == ""
    go_down_for(2h)
    Exec.register("/bin/sh", Script { code: 1 })
    run_once()
    write_file(jobs_file, job("bill") + retried_job("fetch", 1))
    run_once()
    expect output_of("status") == """
      No runner is active.
      JOB    STATE     OVERDUE  UNKNOWN  NEXT DUE              LAST COMPLETED
      fetch  retrying  1        0        2027-03-01T13:00:00Z  2027-03-01T10:00:00Z
      bill   idle      0        0        2027-03-01T13:00:00Z  2027-03-01T10:00:00Z
      gone   removed   0        0        -                     2027-03-01T10:00:00Z
      fetch: next attempt at 2027-03-01T12:40:00Z

      """
    expect run_command("failing")
      == CommandResult { stdout: "fetch 2027-03-01T11:00:00Z\nbill 2027-03-01T12:00:00Z\n" }

    Exec.register("/bin/sh", Script { steps: [:sleep(1m)] })
    _ = start_command("run")
    wait(630s)
    expect output_of("status").contains("fetch  running")
    expect output_of("failing").starts_with("fetch 2027-03-01T11:00:00Z\n")
    wait(1m)
    expect output_of("failing") == "bill 2027-03-01T12:00:00Z\n"
  })
}

test "a mistyped state folder doesn't look healthy" {
  with_jobs(job("bill"), () => {
    run_once()
    result = run_command("--state typo failing")
    expect result.exit_code == 1 and result.stdout == "" and result.stderr.contains("typo")
  })
}

test "no report answers for a folder that no runner has opened, whatever else was tried on it" {
  folder = each("typo", "deep/typo", "empty", "papers", "dangling")
  with_jobs(job("bill"), () => {
    io.make_folders("empty")
    write_file("papers/list.txt", "milk\n")
    file_details.make_symlink("gone", "dangling")
    before = io.walk(".", _ => true).map(entry => entry.name)

    earlier = each("check", "--jobs absent once", "{resolve_bill} failed")
    _ = run_command("--state {folder} {earlier}")
    for command in report_commands {
      result = run_command("--state {folder} {command}")
      expect result.exit_code == 1 and result.stdout == ""
      expect result.stderr.lines().size == 1 and result.stderr.contains(folder)
    }

    expect io.walk(".", _ => true).map(entry => entry.name) == before
  })
}

test "the reports work once a runner has opened the folder, even with no jobs" {
  with_jobs("", () => {
    run_once()
    if each(false, true) { power_loss() }
    expect output_of("status").starts_with("No runner is active.")
    expect output_of("history") == "JOB  OUTCOME  TIMES  DUE  DETAIL\n"
    expect output_of("unknown") == "" and output_of("failing") == ""
  })
}

// Suspends a report at each of its file operations in turn, while `meanwhile` runs. That returns
// what the same report printed in each state that came about, and this one has to match one of
// them.
fn check_suspended_report(command: Str, meanwhile: concurrent fn() -> List<Text>) {
  operation = each(1..=30)
  at_first = output_of(command)
  (report, later) =
    sim.pause_at_file_operation(operation, 1h, () => run_command(command), _ => meanwhile())
  if operation == 1 { expect later is not none }
  if operation == 30 { expect later is none }  // So no point was left out.
  expect report.exit_code == 0
  expect report.stdout == at_first or later?.has(report.stdout) == true
}

test "a report that's suspended at any point delays nothing, and shows a state that held" {
  set_time_limit(120s)
  command = each("status", "history", "unknown", "failing")
  with_jobs(job("bill") + job("stuck") + "timeout = 25s", () => {
    script("bill", takes: 10s)
    script("stuck", takes: 1h)
    go_down_for(150m)
    runner = start_command("run")
    wait(1s)
    check_suspended_report(command, () => {
      runner.signal(:cont)  // The pause began for every process.
      var held = List<Text>()
      for (pause, news) in [
        (10s, "bill: started 2027-03-01T11"),
        (10s, "bill: completed 2027-03-01T11"),
        (5s, "stuck: failed 2027-03-01T10"),
      ] {
        wait(pause)
        expect runner.stderr().contains(news)
        held.push(output_of(command))
      }

      runner.signal(:term)
      expect runner.wait_for_exit(1s) == 143
      held + [output_of(command)]
    })
  })
}

test "a suspended report doesn't call the journal damaged when a runner writes over a torn end" {
  set_time_limit(120s)
  command = each("history", "unknown")
  torn = each("", "004a8f", "\u{0}".repeat(30) + "\n")
  with_jobs(job("diary", new_year), () => {
    script("diary", takes: 1m)
    write_file(journal_file, old_journal + old_intent + torn)
    check_suspended_report(command, () => {
      _ = start_command("run")
      wait(10s)
      [output_of(command)]
    })
  })
}

test "a suspended report doesn't call a run unknown that finished in a copy of the journal" {
  with_jobs(job("bill"), () => {
    script("bill", takes: 10s)
    go_down_for(90m)
    runner = start_command("once")
    wait(1s)
    check_suspended_report("unknown", () => {
      runner.signal(:cont)
      io.save(journal_file, saved_journal())
      expect runner.wait_for_exit(1m) == 0
      [output_of("unknown")]
    })
  })
}

// A writer whose sync fails takes its line back in this way.
test "a suspended report doesn't mix a line that was taken back with later ones" {
  with_jobs(job("bill") + job("mail"), () => {
    crash_during(["bill", "mail"])
    run_once()
    size = saved_journal().size
    expect output_of("{resolve_bill} failed") == ""
    check_suspended_report("history", () => {
      io.open_to_write(journal_file).resize(size)
      expect output_of("resolve mail 2027-03-01T10:00:00Z failed") == ""
      move_clock(1h)
      _ = run_command("once")
      [output_of("history")]
    })
  })
}
