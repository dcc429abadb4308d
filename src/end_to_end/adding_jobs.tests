// Jobs that are added or put back, and the past time that `first_due = previous` gives them.
import exec { Script }
import io
import server/scenarios { move_clock, run_command, start_command, wait, write_file }
import /src/main { with_jobs }
import ./helpers/crashes { crash_once_at_each_file_operation, finish_the_day }
import ./helpers/declarations { job, new_year, previous, retried_job }
import ./helpers/journals { journal_line }
import ./helpers/machine { go_down_for, jobs_file, journal_file, run_once, script, stop }
import ./helpers/observed {
  details, echoed, hours_started, listed_history, outcomes, output_of, starts,
}

with scenarios

test "an added job runs its most recent time at once, and its later times as before" {
  with_jobs(job("report", new_year, missed: each("all", "latest")) + previous, () => {
    script("report")
    expect output_of("check").ends_with("report  2028-01-01T00:00:00Z\n")
    runner = start_command(each("once", "run"))
    wait(2s)
    expect echoed("report") == ["2027-01-01T00:00:00Z 1"]
    stop(runner)

    go_down_for(24h * 366)
    expect output_of("history") == """
      JOB     OUTCOME    TIMES  DUE                   DETAIL
      report  completed  1      2027-01-01T00:00:00Z

      """
    run_once()
    expect echoed("report") == ["2027-01-01T00:00:00Z 1", "2028-01-01T00:00:00Z 1"]
  })
}

test "a time at the very moment that a job is added is its most recent one" {
  with_jobs(job("mail") + previous, () => {
    script("mail")
    run_once()
    expect starts() == "mail 09:00"
  })
}

test "first_due does nothing for a job that's in force, even if its calendar or zone changes" {
  with_jobs(job("a", new_year) + job("b", new_year) + "first_due = next", () => {
    run_once()
    changed = each(job("b", "0 0 1 * *"), job("b", new_year) + "zone = Asia/Tokyo\n")
    write_file(jobs_file, job("a", new_year) + previous + changed + previous)
    run_once()
    expect starts() == "" and listed_history().is_empty()
  })
}

test "the past time is in the job's zone" {
  with_jobs(job("summer", "30 2 1 7 *", "latest") + "zone = Europe/Berlin\n" + previous, () => {
    script("summer")
    run_once()
    expect echoed("summer") == ["2026-07-01T00:30:00Z 1"]
  })
}

test "a past time that's too late is skipped" {
  with_jobs(job("leap", "0 0 29 2 *", max_late: "1s") + previous, () => {
    run_once()
    expect starts() == "" and output_of("history") == """
      JOB   OUTCOME  TIMES  DUE                   DETAIL
      leap  skipped  1      2024-02-29T00:00:00Z  too late

      """
  })
}

test "a past time is retried and reported like any other" {
  with_jobs(retried_job("fetch", 1, cron: new_year) + previous, () => {
    script("fetch", code: 1)
    go_down_for(11m)
    expect details("fetch") == ["retrying: exit code 1"]
    expect output_of("failing") == "fetch 2027-01-01T00:00:00Z\n"
    script("fetch")
    run_once()
    expect echoed("fetch") == ["2027-01-01T00:00:00Z 1", "2027-01-01T00:00:00Z 2"]
    expect output_of("status").ends_with("2028-01-01T00:00:00Z  2027-01-01T00:00:00Z\n")
  })
}

test "a reload starts an added job's past time at once, even one that came after once began" {
  slow = job("slow", new_year) + previous
  with_jobs(slow, () => {
    script("slow", takes: 10m)
    script("poll")
    command = each("run", "once")
    runner = start_command(command)
    wait(150s)
    write_file(jobs_file, slow + job("poll", "* * * * *") + previous)
    runner.signal(:hup)
    wait(1s)
    expect starts() == "slow 00:00, poll 09:02"
    if command == "once" {
      expect runner.wait_for_exit(10m) == 0 and starts() == "slow 00:00, poll 09:02"
    }
  })
}

// Lets a runner see that every job is gone, and then that these are back.
fn put_back(declared: Str) {
  for text in ["", declared] {
    write_file(jobs_file, text)
    run_once()
  }
}

test "a job that's put back gets a time from before it was removed, but only once" {
  with_jobs(job("report", new_year), () => {
    script("report")
    go_down_for(1h)
    for _ in 0..2 {
      put_back(job("report", new_year) + previous)
      expect echoed("report") == ["2027-01-01T00:00:00Z 1"] and listed_history().size == 1
    }
  })
}

test "a job that's put back doesn't get a time that was skipped, or one behind that" {
  with_jobs(job("mail"), () => {
    go_down_for(90m)
    put_back(job("mail", each("@hourly", "45 9 * * *")) + previous)
    expect starts() == "" and details("mail") == ["skipped: the job was removed"]
  })
}

test "a job that's put back during its own run keeps its missed times, and has each once" {
  with_jobs(job("slow", "0,20 * * * *") + previous, () => {
    script("slow", takes: 70m)
    runner = start_command("run")
    wait(65m)
    script("slow")
    for declared in ["", job("slow") + previous] {
      write_file(jobs_file, declared)
      runner.signal(:hup)
      wait(1s)
    }

    wait(10m)
    expect starts() == "slow 09:00, slow 09:20, slow 10:00"
  })
}

test "a job that an old journal has as removed gets one past time when it's put back" {
  with_jobs(job("report", new_year) + previous, () => {
    script("report")
    events = [
      `{"scheduled":{"from":"2019-06-01T00:00:00Z","calendar":{"cron":"0 0 1 1 *","zone":"UTC"}}}`,
      `{"started":{"due":"2020-01-01T00:00:00Z","repeat":"unsafe"}}`,
      `{"ended":{"due":"2020-01-01T00:00:00Z","outcome":"completed","detail":""}}`,
      `{"scheduled":{"from":"2020-06-01T00:00:00Z"}}`,
    ]
    write_file(journal_file, events.map(event => journal_line("report", event)).join(""))
    run_once()
    expect echoed("report") == ["2027-01-01T00:00:00Z 1"] and listed_history().size == 2
  })
}

test "a stop just after a job is added leaves its past time overdue, whatever is declared next" {
  with_jobs(job("mail") + previous, () => {
    script("mail")
    write_file(journal_file, "")
    resolver = io.lock(journal_file)
    runner = start_command(each("run", "once"))
    wait(1s)
    runner.signal(:term)
    _ = take resolver
    expect runner.wait_for_exit(11s) == 143 and starts() == ""
    expect output_of("status").contains("mail  idle   1        0        2027-03-01T10:00:00Z")

    move_clock(1h)
    (declared, expected) = each(
      (job("mail") + previous, "completed completed"),
      (job("mail", new_year), "completed completed"),
      (job("mail", missed: "latest"), "combined completed"),
      ("", "skipped skipped"),
    )

    write_file(jobs_file, declared)
    run_once()
    expect outcomes("mail").join(" ") == expected and listed_history()[0].first == 9
  })
}

test "a kill or a power cut at any point of adding a job doesn't lose its past time" {
  set_time_limit(120s)
  with_jobs(job("sync", repeat: "safe") + previous, () => {
    script("sync")
    crash_once_at_each_file_operation()
    was_added = io.exists(journal_file) and output_of("status").contains("sync")
    move_clock(1h)
    run_once()
    expect listed_history().map(row => (row.first, row.outcome))
      == if was_added { [(9, "completed"), (10, "completed")] } else { [(10, "completed")] }
  })
}

test "whatever fails as jobs are added, each has just one past time, and it's accounted for once" {
  set_time_limit(300s)
  cron = "0 7,8 1 3 *"
  with_jobs(job("bill", cron) + previous + job("sync", cron, repeat: "safe") + previous, () => {
    Exec.register("/bin/sh", Script { steps: [:sleep(1s)] })
    _ = simulate(() => run_command("once"))
    finish_the_day()

    // A run can fail here because the simulation also breaks child processes.
    expect listed_history().map(row => (row.job, row.first)) == [("bill", 8), ("sync", 8)]
    expect outcomes("sync") is ["completed" | "failed"]
    expect hours_started("bill") == [8]
      or (hours_started("bill").is_empty() and outcomes("bill") is ["unknown" | "failed"])
  })
}
