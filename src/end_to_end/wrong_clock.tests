// A clock that's set back, and the warnings about it.
import exec { Script }
import io
import server/scenarios { CommandResult, move_clock, run_command, start_command, wait, write_file }
import /src/main { with_jobs }
import ./helpers/crashes { crash_during }
import ./helpers/declarations { job, leap_monday, retried_job }
import ./helpers/journals { journal_line }
import ./helpers/machine { go_down_for, jobs_file, journal_file, run_once, script }
import ./helpers/observed { output_of, starts }

with scenarios

test "setting the clock back doesn't make a finished run due again" {
  with_jobs(job("mail", repeat: "safe"), () => {
    script("mail")
    go_down_for(130m)
    for change in [-3h, 1h, 1h, 1h] { go_down_for(change) }
    go_down_for(1h)
    expect starts() == "mail 10:00, mail 11:00"
    run_once()
    expect starts() == "mail 10:00, mail 11:00, mail 12:00"
  })
}

test "a retry is noticed within 5 s of the clock being put right" {
  with_jobs(job("sync", repeat: "safe"), () => {
    crash_during(["sync"])
    move_clock(-1h)
    _ = start_command("run")
    wait(1s)
    move_clock(1h)
    wait(6s)
    expect starts() == "sync 10:00, sync 10:00"
  })
}

test "a job that's quiet after a wrong clock says so, and starts afresh under a new name" {
  with_jobs(job("mail", missed: "latest"), () => {
    Exec.register("/bin/sh", Script {})
    runner = start_command("run")
    wait(1s)
    move_clock(24h * 366)
    wait(10s)
    move_clock(-24h * 366)
    wait(5m)

    warning = "mail: the clock has gone back, so nothing is due until after 2028-03-01T09:00:00Z\n"
    expect runner.stderr().count(warning) == 1
    expect output_of("status").ends_with(warning)

    write_file(jobs_file, job("mail2", "* * * * *"))
    runner.signal(:hup)
    wait(1m)
    expect starts() == "mail 09:00, mail2 09:06"
    expect not output_of("status").contains(warning)
  })
}

const retry_warning = "fetch: the clock has gone back, so the next attempt isn't until"

test "a failure under a wrong clock is warned of once the clock is put right" {
  with_jobs(retried_job("fetch", 5, "1m", "@daily"), () => {
    script("fetch", code: 1)
    go_down_for(24h * 3300)
    run_once()
    move_clock(-24h * 3269)

    next_attempt = "2036-03-13T09:01:01Z"
    expect run_command("once") == CommandResult { stderr: "{retry_warning} {next_attempt}\n" }
    expect output_of("status")
      .ends_with("fetch: next attempt at {next_attempt}\n{retry_warning} {next_attempt}\n")
    expect starts() == "fetch 00:00"
  })
}

test "a runner warns once each time that it finds the clock behind a failure" {
  with_jobs(retried_job("fetch", 5, "5h"), () => {
    script("fetch", code: 1)
    go_down_for(210m)
    runner = start_command("run")
    wait(2s)
    for count in 1..=2 {
      move_clock(-1h)
      wait(1m)
      expect runner.stderr().count(retry_warning) == count
      move_clock(1h)
      wait(6s)
    }
  })
}

test "a failure is warned of even if the clock is put right while it waits to be saved" {
  with_jobs(retried_job("fetch", 5), () => {
    script("fetch", takes: 2s, code: 1)
    go_down_for(24h)
    runner = start_command("run")
    wait(1s)
    resolver = io.lock(journal_file)
    wait(2s)
    move_clock(-20h)
    _ = take resolver
    wait(1s)
    expect runner.stderr().contains(retry_warning)
  })
}

// The job failed at that moment, and its next time isn't until 2044.
fn write_saved_failure(failed_at: Str, next_attempt: Str) {
  calendar = `"calendar":{"cron":"0 0 * 2 1#5","zone":"UTC"}`
  due = `"due":"2016-02-29T00:00:00Z"`
  lines = [
    `{"scheduled":{"from":"2016-01-01T00:00:00Z",` + calendar + `}}`,
    `{"started":{` + due + `,"repeat":"safe"}}`,
    `{"retrying":{` + due + `,"detail":"exit code 1","next_attempt":"` + next_attempt + `"}}`,
  ].map(event => journal_line("fetch", event, failed_at))
  write_file(journal_file, lines.join(""))
}

test "a saved failure is warned of if it's over a minute ahead, and a long delay alone isn't" {
  (failed_at, next_attempt, is_warned_of) = each(
    ("2043-01-01T00:10:00Z", "2043-01-01T00:11:00Z", true),
    ("2027-03-01T09:01:01Z", "2027-03-01T09:02:01Z", true),
    ("2027-03-01T09:01:00Z", "2027-03-01T09:02:00Z", false),
    ("2016-02-29T00:00:00Z", "2043-07-17T00:00:00Z", false),
  )

  with_jobs(retried_job("fetch", 5, each("1m", "10000d"), leap_monday), () => {
    write_saved_failure(failed_at, next_attempt)
    warning = if is_warned_of { "{retry_warning} {next_attempt}\n" } else { "" }
    expect run_command("once") == CommandResult { stderr: warning }
    expect output_of("status") == """
      No runner is active.
      JOB    STATE     OVERDUE  UNKNOWN  NEXT DUE              LAST COMPLETED
      fetch  retrying  0        0        2044-02-29T00:00:00Z  -
      fetch: next attempt at {next_attempt}
      {warning}
      """
  })
}
