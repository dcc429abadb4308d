// Runs that have to wait, because the limit on open files leaves no room for them.
import exec { Script }
import server/scenarios { run_command, start_command, wait }
import /src/main { with_jobs }
import ./helpers/declarations { job }
import ./helpers/machine { go_down_for, leave_room_for, run_once, script, stop }
import ./helpers/observed { listed_history, outcomes, output_of, starts }

with scenarios

test "a run with no room waits as overdue, and its rules apply when its turn comes" {
  declared = job("slow", "0 10 * * *")
    + job("soon", "0 10 * * *", max_late: "1h")
    + job("last", missed: "latest")
  with_jobs(declared, () => {
    script("slow", takes: 40m)
    script("last")
    go_down_for(90m)
    leave_room_for(1)
    _ = start_command("run")
    wait(1m)
    expect starts() == "slow 10:00" and output_of("status").count("idle     1 ") == 2

    wait(40m)
    expect starts() == "slow 10:00, last 11:00"
    expect outcomes("soon") == ["skipped"] and outcomes("last") == ["combined", "completed"]
  })
}

test "jobs take turns when there's no room for all of them" {
  with_jobs(job("a") + job("b") + job("c"), () => {
    Exec.register("/bin/sh", Script { steps: [:sleep(1s)] })
    go_down_for(150m)
    leave_room_for(each(1, 2))
    run_once()
    expect starts() == "a 10:00, b 10:00, c 10:00, a 11:00, b 11:00, c 11:00"
  })
}

test "a stop leaves a run that's waiting for room to the next runner" {
  with_jobs(job("slow") + job("bill"), () => {
    script("slow", takes: 1h)
    script("bill")
    go_down_for(90m)
    leave_room_for(1)
    runner = start_command(each("run", "once"))
    wait(10s)
    stop(runner)
    expect starts() == "slow 10:00"
    run_once()
    expect outcomes("bill") == ["completed"]
  })
}

test "with no room for one run, the runner exits with 1 and uses up no due time" {
  with_jobs(job("soon", max_late: "1s") + job("bill"), () => {
    go_down_for(90m)
    leave_room_for(0)
    result = run_command(each("run", "once"))
    expect result.exit_code == 1 and result.stderr.contains("limit on open files")
    expect starts() == "" and listed_history().is_empty()
  })
}
