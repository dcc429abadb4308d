// Runners and other commands that use one state folder at the same time.
import sim
import tasks
import server/scenarios {
  CommandResult, check_concurrent, power_loss, run_command, start_command, wait,
}
import /src/main { with_jobs }
import ./helpers/crashes { crash_during, resolve_bill }
import ./helpers/declarations { job }
import ./helpers/machine { go_down_for, script }
import ./helpers/observed { outcomes, output_of, starts }

with scenarios

test "a second runner is refused, and a run can be resolved beside the first" {
  with_jobs(job("bill", "0,35 * * * *"), () => {
    script("bill", takes: 1m)
    go_down_for(55m)
    _ = start_command("run")
    wait(10s)
    power_loss()

    _ = start_command("run")
    wait(1s)
    second = run_command("once")
    expect second.exit_code == 1 and second.stderr.contains("another runner")
    expect run_command("resolve bill 2027-03-01T09:35:00Z failed") == CommandResult {}
    wait(7m)
    expect starts() == "bill 09:35, bill 10:00"
    expect output_of("unknown") == ""
  })
}

test "two runners at once start each run once" {
  with_jobs(job("bill"), () => {
    script("bill")
    go_down_for(150m)
    _ = simulate(only: [], () => tasks.map_index(2, _ => run_command("once")))
    expect starts() == "bill 10:00, bill 11:00"
    expect outcomes("bill") == ["completed", "completed"]
  })
}

test "a runner that comes and is killed at any point of another's start doesn't hold a job up" {
  operation = each(1..=60)
  with_jobs(job("bill"), () => {
    script("bill", takes: 10s)
    go_down_for(150m)
    (result, _) = sim.pause_at_file_operation(
      operation,
      1m,
      () => run_command("once"),
      _ => {
        other = start_command("run")
        wait(3s)
        if operation == 60 { expect other.exit_code() == 1 }  // So no point was left out.
        other.signal(:kill)
      },
    )

    expect result.exit_code == 0 and starts() == "bill 10:00, bill 11:00"
    expect outcomes("bill") is ["unknown" | "completed", "completed"]
  })
}

test "a crashed run stays listed while the next runner starts" {
  set_time_limit(120s)
  with_jobs(job("bill"), () => {
    crash_during(["bill"])
    check_concurrent("once", "unknown")
  })
}

test "after a crash, a command gives the same answer at any point of a runner's start" {
  set_time_limit(120s)
  command = each("unknown", "history", "{resolve_bill} completed")
  (first, second) = each(("once", command), (command, "once"))
  with_jobs(job("mail") + job("bill"), () => {
    crash_during(["mail", "bill"])
    check_concurrent(first, second, reads: ["history"], busy: ["another runner"])
  })
}

test "of two people who resolve a run at once, only one succeeds" {
  set_time_limit(120s)
  with_jobs(job("bill"), () => {
    crash_during(["bill"])
    check_concurrent("{resolve_bill} completed", "{resolve_bill} failed", reads: ["history"])
  })
}
