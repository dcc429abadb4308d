// Changes to the jobs that are in force. adding_jobs.tests has those that are new or put back.
import exec { Script }
import tzdata
import server/scenarios { remove_file, start_command, wait, write_file }
import /src/main { with_jobs }
import ./helpers/declarations { job }
import ./helpers/machine { go_down_for, jobs_file, run_once, script }
import ./helpers/observed { output_of, starts }

with scenarios

test "a new calendar applies from when the runner sees it" {
  with_jobs(job("mail"), () => {
    script("mail")
    go_down_for(130m)
    write_file(jobs_file, job("mail", "*/20 * * * *"))
    go_down_for(15m)
    run_once()
    expect starts() == "mail 10:00, mail 11:00, mail 11:20"
  })
}

test "SIGHUP reloads the jobs file if it's valid, and lets a running job finish" {
  with_jobs(job("old", "* * * * *"), () => {
    script("old", takes: 30s)
    script("new")
    runner = start_command("run")
    wait(10s)
    write_file(jobs_file, "oops")
    runner.signal(:hup)
    wait(60s)
    expect runner.stderr().contains("keeping the old jobs: {jobs_file}:1: expected")

    write_file(jobs_file, job("new", "* * * * *"))
    runner.signal(:hup)
    wait(60s)
    expect starts() == "old 09:01, new 09:02"
    expect output_of("history").count("completed") == 2
  })
}

fn berlin_rules() -> List<u8> { tzdata.tzif("Europe/Berlin") else panic("it's built in") }

test "jobs still run after an upgrade removes the system's posix/ zones" {
  zone_file = "/usr/share/zoneinfo/posix/Europe/Berlin"
  with_jobs(job("bill") + job("mail") + "zone = posix/Europe/Berlin", () => {
    Exec.register("/bin/sh", Script {})
    write_file(zone_file, berlin_rules())
    go_down_for(90m)
    remove_file(zone_file)
    write_file(jobs_file, job("bill") + job("mail") + "zone = Europe/Berlin")
    run_once()
    expect starts() == "bill 10:00, mail 10:00"
  })
}
