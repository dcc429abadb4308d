// Due times that get another attempt after failing.
import io
import server/scenarios {
  move_clock, power_loss, read_file, run_command, start_command, wait, write_file,
}
import /src/main { with_jobs }
import /src/samples { at }
import ./helpers/crashes { Stop, crash_during, crash_once_at_each_file_operation }
import ./helpers/declarations { job, new_year, retried_job }
import ./helpers/journals { journal_line, two_missed_years }
import ./helpers/machine {
  go_down_for, jobs_file, journal_file, leave_room_for, run_once, script, stop,
}
import ./helpers/observed { details, echoed, launches, listed_history, outcomes, output_of, starts }

with scenarios

test "a runner retries on time until the retries are used up, and other jobs carry on" {
  with_jobs(retried_job("fetch", 2, "62s") + job("mail", "31 10 * * *"), () => {
    script("fetch", code: 7)
    script("mail")
    go_down_for(90m)
    runner = start_command("run")
    wait(62_900ms)
    expect starts() == "fetch 10:00, mail 10:31"
    expect details("fetch") == ["retrying: exit code 7"]
    wait(200ms)
    expect details("fetch") == ["running: attempt 2"]
    wait(5m)
    expect details("fetch") == ["failed: exit code 7, attempt 3"]
    expect starts() == "fetch 10:00, mail 10:31, fetch 10:00, fetch 10:00"
    expect runner.stderr().contains(
      "fetch: retrying 2027-03-01T10:00:00Z (exit code 7), next attempt at 2027-03-01T10:31:03Z"
    )
  })
}

test "each attempt has a fresh timeout, and one that times out is retried" {
  with_jobs(retried_job("fetch", 1, "1s") + "timeout = 10s", () => {
    script("fetch", takes: 1h)
    go_down_for(90m)
    _ = start_command("run")
    wait(10_500ms)
    expect details("fetch") == ["retrying: timed out"]
    script("fetch", takes: 9s)
    wait(11s)
    expect details("fetch") == ["completed: attempt 2"]
  })
}

test "once the network is back, a failed fetch is retried and its later times follow" {
  declared = retried_job("fetch", 2, "1s", new_year)
    + job("nap", new_year, missed: "latest")
    + retried_job("sync", 1, "1s", new_year, missed: "latest")
  with_jobs(declared, () => {
    script("fetch", takes: 1ms, code: 1)
    script("nap", takes: 3s, code: 4)
    script("sync", takes: 1ms, code: 3)
    write_file(journal_file, ["fetch", "nap", "sync"].map(name => two_missed_years(name)).join(""))
    run_once()
    expect echoed("fetch") == ["2020-01-01T00:00:00Z 1"]
    expect output_of("history") == """
      JOB    OUTCOME   TIMES  DUE                   DETAIL
      fetch  retrying  1      2020-01-01T00:00:00Z  exit code 1
      nap    combined  1      2020-01-01T00:00:00Z  into 2021-01-01T00:00:00Z
      sync   combined  1      2020-01-01T00:00:00Z  into 2021-01-01T00:00:00Z
      nap    failed    1      2021-01-01T00:00:00Z  exit code 4
      sync   retrying  1      2021-01-01T00:00:00Z  exit code 3

      """

    script("fetch")
    run_once()
    expect echoed("fetch")[1..] == ["2020-01-01T00:00:00Z 2", "2021-01-01T00:00:00Z 1"]
    expect output_of("history") == """
      JOB    OUTCOME    TIMES  DUE                   DETAIL
      fetch  completed  1      2020-01-01T00:00:00Z  attempt 2
      nap    combined   1      2020-01-01T00:00:00Z  into 2021-01-01T00:00:00Z
      sync   combined   1      2020-01-01T00:00:00Z  into 2021-01-01T00:00:00Z
      fetch  completed  1      2021-01-01T00:00:00Z
      nap    failed     1      2021-01-01T00:00:00Z  exit code 4
      sync   failed     1      2021-01-01T00:00:00Z  exit code 3, attempt 2

      """
    expect output_of("failing") == "nap 2021-01-01T00:00:00Z\nsync 2021-01-01T00:00:00Z\n"
  })
}

test "once leaves a retry whose time comes after it began" {
  with_jobs(retried_job("fetch", 5, "10s") + job("slow"), () => {
    script("fetch", code: 1)
    script("slow", takes: 1m)
    go_down_for(90m)
    run_once()
    expect starts() == "fetch 10:00, slow 10:00"
  })
}

test "a delay of thousands of years is saved and read back" {
  with_jobs(retried_job("fetch", 1, each("9000y", "36000y")), () => {
    script("fetch", code: 1)
    go_down_for(90m)
    go_down_for(24h)
    run_once()
    expect details("fetch") == ["retrying: exit code 1"]
    expect output_of("status").contains("fetch: next attempt at ")
  })
}

test "a reload that rules a retry out fails it for good, even with no room for a run" {
  slow = job("slow", "31 10 * * *")
  with_jobs(slow + retried_job("fetch", 3), () => {
    script("slow", takes: 5m)
    script("fetch", code: 1)
    go_down_for(90m)
    leave_room_for(each(1, 2))
    runner = start_command("run")
    wait(2m)
    changed =
      each("", job("fetch"), retried_job("fetch", 0), retried_job("fetch", 3, max_late: "40m"))
    for declared in [changed, retried_job("fetch", 9)] {
      write_file(jobs_file, slow + declared)
      runner.signal(:hup)
      wait(1s)
      expect details("fetch") == ["failed: exit code 1"]
    }

    wait(20m)
    expect starts() == "fetch 10:00, slow 10:31"
  })
}

test "a job that changes during an attempt is retried only if it was safe, and still is" {
  safe = retried_job("fetch", 3, "1s")
  (before, after) = each((job("fetch"), safe), (safe, job("fetch")), (safe, ""))
  with_jobs(before, () => {
    script("fetch", takes: 10s, code: 1)
    go_down_for(90m)
    runner = start_command("run")
    wait(1s)
    write_file(jobs_file, after)
    runner.signal(:hup)
    wait(1m)
    expect details("fetch") == ["failed: exit code 1"]
  })
}

test "with missed = latest, a newer time fails the retrying one and starts on time" {
  with_jobs(retried_job("fetch", 3, "5h", missed: "latest"), () => {
    script("fetch", code: 1)
    go_down_for(119m + 2s)
    _ = start_command("run")
    wait(57_900ms)
    expect details("fetch") == ["retrying: exit code 1"]
    wait(200ms)
    expect details("fetch") == ["failed: exit code 1", "running: "]
  })
}

test "a retry that gets too late while its intent is being saved has failed" {
  with_jobs(retried_job("fetch", 3, "1m", max_late: "40m"), () => {
    script("fetch", code: 5)
    go_down_for(90m)
    _ = start_command("run")
    wait(10s)
    resolver = io.lock(journal_file)
    wait(11m)
    _ = take resolver
    wait(1s)
    expect details("fetch") == ["failed: exit code 5"] and starts() == "fetch 10:00"
  })
}

test "a run that's resolved as failed isn't retried" {
  with_jobs(retried_job("fetch", 2, "1s"), () => {
    crash_during(["fetch"])
    expect output_of("resolve fetch 2027-03-01T10:00:00Z failed") == ""
    move_clock(1m)
    run_once()
    expect starts() == "fetch 10:00"
  })
}

test "a stop or a crash during the wait changes neither the time nor the count" {
  with_jobs(retried_job("fetch", 1), () => {
    script("fetch", code: 1)
    go_down_for(90m)
    runner = start_command("run")
    wait(1m)
    each(Stop.all).apply(runner)
    wait(1s)
    write_file(jobs_file, retried_job("fetch", 1, each("1s", "5h")))
    expect run_command("resolve fetch 2027-03-01T10:00:00Z {each("failed", "completed")}").exit_code
      == 1

    move_clock(at("10:40") - Clock.now())
    run_once()
    expect details("fetch") == ["retrying: exit code 1"] and output_of("unknown") == ""
    move_clock(2s)
    run_once()
    expect details("fetch") == ["failed: exit code 1, attempt 2"]
  })
}

test "an interrupted attempt uses up no retry, and earlier failures still count" {
  with_jobs(retried_job("fetch", 2, "1s"), () => {
    script("fetch", takes: 10s, code: 1)
    go_down_for(90m)
    _ = start_command("run")
    wait(15s)
    power_loss()
    expect details("fetch") == ["unknown: the runner died, attempt 2"]

    _ = start_command("run")
    wait(5m)
    expect details("fetch") == ["failed: exit code 1, attempt 4"]
    expect launches().last()?.attempt == "4"
  })
}

test "adding retries revives no failure in an old journal, and its crashed run uses none up" {
  with_jobs(job("fetch", new_year, repeat: "safe") + "retries = 1", () => {
    script("fetch", code: 1)
    runs = [
      `{"started":{"due":"2020-01-01T00:00:00Z","repeat":"safe"}}`,
      `{"ended":{"due":"2020-01-01T00:00:00Z","outcome":"failed","detail":"exit code 6"}}`,
      `{"started":{"due":"2021-01-01T00:00:00Z","repeat":"safe"}}`,
    ].map(event => journal_line("fetch", event))
    write_file(journal_file, two_missed_years("fetch") + runs.join(""))
    run_once()
    expect echoed("fetch") == ["2021-01-01T00:00:00Z 2"]
    expect output_of("history") == """
      JOB    OUTCOME   TIMES  DUE                   DETAIL
      fetch  failed    1      2020-01-01T00:00:00Z  exit code 6
      fetch  retrying  1      2021-01-01T00:00:00Z  exit code 1, attempt 2

      """
  })
}

test "a kill or a power cut at any point of a failed attempt gets no early or extra retry" {
  set_time_limit(120s)
  with_jobs(retried_job("fetch", 2, cron: "0 10 * * *"), () => {
    script("fetch", code: 1)
    go_down_for(90m)
    go_down_for(11m)
    crash_once_at_each_file_operation()
    attempt = if outcomes("fetch") == ["unknown"] { 3 } else { 2 }
    for pause in [5m, 6m] {
      go_down_for(pause)
      expect details("fetch") == ["retrying: exit code 1, attempt {attempt}"]
    }

    run_once()
    expect details("fetch") == ["failed: exit code 1, attempt {attempt + 1}"]
  })
}

test "whatever fails, a due time gets just the retries that it's allowed" {
  set_time_limit(300s)
  with_jobs(retried_job("fetch", 2, "3s", "0 10 1 3 *"), () => {
    script("fetch", code: 1)
    go_down_for(90m)
    simulate(() => {
      runner = start_command("run")
      wait(2s)
      runner.signal(:hup)
      wait(4s)
      stop(runner)
      _ = run_command("once")
    })

    // One more than the attempts, since a simulation may cut the power again after the first.
    for hour in 20..24 {
      move_clock(at("{hour}:00") - Clock.now())
      _ = run_command("once")
    }

    interrupted = read_file(journal_file)?.count(`"outcome":"unknown"`) else 0
    [row] = listed_history() else panic("there's one due time")
    expect row.outcome == "failed" and row.detail.ends_with(", attempt {3 + interrupted}")
    expect launches().size <= 3 + interrupted
  })
}
