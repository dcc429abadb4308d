// Which due times a runner starts, and when.
import io
import server/scenarios { move_clock, run_command, set_disk_fault, start_command, wait, write_file }
import /src/main { with_jobs }
import ./helpers/declarations { job, leap_monday }
import ./helpers/journals { two_missed_years }
import ./helpers/machine { go_down_for, journal_file, run_once, script }
import ./helpers/observed { echoed, launches, outcomes, output_of, starts }

with scenarios

test "after downtime, each job catches up as it declares" {
  with_jobs(job("each") + job("last", missed: "latest") + job("soon", max_late: "10m"), () => {
    script("each")
    script("last", takes: 500ms, code: 3)
    go_down_for(210m)
    expect starts() == ""

    result = run_command("once")
    expect result.exit_code == 0
    expect result.stderr == """
      each: started 2027-03-01T10:00:00Z
      last: started 2027-03-01T12:00:00Z, combining 2 times from 2027-03-01T10:00:00Z to 2027-03-01T11:00:00Z
      soon: skipped 3 times from 2027-03-01T10:00:00Z to 2027-03-01T12:00:00Z (too late)
      last: failed 2027-03-01T12:00:00Z (exit code 3)
      each: completed 2027-03-01T10:00:00Z
      each: started 2027-03-01T11:00:00Z
      each: completed 2027-03-01T11:00:00Z
      each: started 2027-03-01T12:00:00Z
      each: completed 2027-03-01T12:00:00Z

      """

    run_once()
    expect starts() == "each 10:00, last 12:00, each 11:00, each 12:00"
  })
}

test "years of missed times are skipped, combined or run, even though the calendars have changed" {
  late = job("late", leap_monday, max_late: "1d")
  slow = job("slow", leap_monday, missed: "latest") + "zone = Asia/Tokyo\ntimeout = 2s\n"
  with_jobs(late + slow, () => {
    script("slow", takes: 30s)
    write_file(journal_file, ["gone", "late", "slow"].map(name => two_missed_years(name)).join(""))
    result = run_command("once")
    expect result.exit_code == 0 and result.stderr.contains("timed out")
    expect launches().size == 1 and echoed("slow") == ["2021-01-01T00:00:00Z 1"]

    expect output_of("history") == """
      JOB   OUTCOME   TIMES  DUE                                         DETAIL
      gone  skipped   2      2020-01-01T00:00:00Z..2021-01-01T00:00:00Z  the job was removed
      late  skipped   2      2020-01-01T00:00:00Z..2021-01-01T00:00:00Z  too late
      slow  combined  1      2020-01-01T00:00:00Z                        into 2021-01-01T00:00:00Z
      slow  failed    1      2021-01-01T00:00:00Z                        timed out

      """
    expect output_of("check") == """
      JOB   NEXT DUE
      late  2044-02-29T00:00:00Z
      slow  2044-02-28T15:00:00Z

      """
  })
}

test "once returns even if a job takes longer than its period" {
  with_jobs(job("slow", "* * * * *"), () => {
    script("slow", takes: 70s)
    go_down_for(150s)
    run_once()
    expect starts() == "slow 09:01, slow 09:02"
  })
}

test "a runner starts jobs on time, and catches up when the machine wakes" {
  with_jobs(job("poll", "*/2 * * * *", missed: "latest"), () => {
    script("poll")
    _ = start_command("run")
    wait(119s)
    expect starts() == ""
    wait(2s)
    expect starts() == "poll 09:02"
    wait(2m)
    move_clock(1h)
    wait(6s)
    expect starts() == "poll 09:02, poll 09:04, poll 10:04"

    move_clock(-1h)
    wait(5m)
    expect starts() == "poll 09:02, poll 09:04, poll 10:04"
  })
}

test "a slow job doesn't run beside itself, or hold up another" {
  with_jobs(job("slow", "* * * * *", missed: "latest") + job("quick", "* * * * *"), () => {
    script("slow", takes: 150s)
    script("quick")
    _ = start_command("run")
    wait(220s)
    expect starts() == "slow 09:01, quick 09:01, quick 09:02, quick 09:03, slow 09:03"
  })
}

test "a run that gets too late while its intent is being saved is skipped" {
  is_disk_slow = each(false, true)
  with_jobs(job("bell", "*/5 * * * *", max_late: "20s"), () => {
    script("bell")
    _ = start_command("run")
    wait(290s)
    if is_disk_slow {
      set_disk_fault(:slow(25s))
      wait(70s)
      set_disk_fault(:ok)
    } else {
      _resolver = io.lock(journal_file)
      wait(70s)
    }

    wait(5m)
    expect starts() == "bell 09:10"
    expect outcomes("bell") == ["skipped", "completed"]
  })
}
