// A runner that's stopped by a signal, a closed terminal or a failing disk. moved_folder.tests has
// the other reason.
import exec { Script }
import io
import sim
import unix
import server/scenarios { move_clock, run_command, set_disk_fault, start_command, wait, write_file }
import /src/main { with_jobs }
import /src/samples { at }
import ./helpers/declarations { job, retried_job }
import ./helpers/machine { go_down_for, jobs_file, journal_file, run_once, script, stop }
import ./helpers/observed { details, launches, listed_history, outcomes, output_of, starts }

with scenarios

test "SIGTERM stops a job, and leaves its outcome unknown" {
  with_jobs(job("bill"), () => {
    Exec.register("/bin/sh", Script { steps: [:sleep(1h)], ignores_signals: each(false, true) })
    go_down_for(90m)
    runner = start_command(each("run", "once"))
    wait(10s)
    runner.signal(:term)
    expect runner.wait_for_exit(11s) == 143
    expect output_of("history")
      .contains("unknown  1      2027-03-01T10:00:00Z  stopped with the runner")
  })
}

test "an exit that follows a SIGTERM is unknown, even if the runner hears of the exit first" {
  with_jobs(job("bill"), () => {
    script("bill", takes: 2s, code: each(0, 20))
    go_down_for(90m)
    signals: List<unix.SignalKind> = each([:term], [:hup, :term])
    simulate(only: [], () => {
      sim.set_max_delay(1ms)
      runner = start_command("run")
      wait(1s)
      runner.signal(:stop)
      for signal in signals { runner.signal(signal) }
      wait(2s)
      runner.signal(:cont)
      expect runner.wait_for_exit(11s) == 143
    })

    expect outcomes("bill") == ["unknown"]
  })
}

test "a runner that's told to stop while it reads the journal starts nothing" {
  with_jobs(job("bill"), () => {
    script("bill")
    go_down_for(90m)
    resolver = io.lock(journal_file)
    runner = start_command(each("run", "once"))
    wait(1s)
    runner.signal(:term)
    _ = take resolver
    expect runner.wait_for_exit(11s) == 143 and starts() == ""

    run_once()
    expect outcomes("bill") == ["completed"]
  })
}

// This one is short, so that it gets through many orders of the runner's tasks.
test "an exit, a due time and a signal that come together are each dealt with" {
  with_jobs(job("bill", "* * * * *") + job("mail", "2 * * * *"), () => {
    Exec.register("/bin/sh", Script { steps: [:sleep(1s)] })
    run_once()
    move_clock(at("09:02") - 1s - Clock.now())
    simulate(only: [], () => {
      sim.set_max_delay(20ms)
      runner = start_command("run")
      wait(1s)
      runner.signal(:hup)
      wait(10s)
      stop(runner)
      expect runner.exit_code() == 143 and runner.stderr().count("reloaded") == 1
    })

    expect launches().size == 3
    expect outcomes("bill") == ["completed", "completed"] and outcomes("mail") == ["completed"]
  })
}

// A scene's own terminals can't be closed, so these tests share one fake. test/terminal.py has
// real ones.
test "whatever a command does once the terminal has closed, its run is unknown and the rest wait"
    with Terminal = unix.FakeTerminal.new() {
  (declared, behavior) = each(
    (job("bill"), Script { steps: [:sleep(2s)], code: 0 }),
    (job("bill"), Script { steps: [:sleep(2s)], code: 1 }),
    (job("bill"), Script { steps: [:sleep(1h)] }),
    (job("bill") + "timeout = 2s", Script { steps: [:sleep(1h)] }),
    (retried_job("bill", 1, "1ms"), Script { steps: [:sleep(2s)], code: 1 }),
  )

  with_jobs(declared, () => {
    Exec.register("/bin/sh", behavior)
    go_down_for(150m)
    runner = start_command(each("run", "once"))
    wait(each(100ms, 1_900ms))
    Terminal.attached = false

    // A hangup isn't a request to reload.
    write_file(jobs_file, "")
    if each(false, true) { runner.signal(:hup) }
    expect runner.wait_for_exit(5s) == 1 and starts() == "bill 10:00"
    expect details("bill") == ["unknown: stopped with the runner"]
    expect output_of("status").contains("bill  idle   1        1 ")
  })
}

test "a terminal that closes at any point of a runner's work lets nothing more start or fail"
    with Terminal = unix.FakeTerminal.new() {
  set_time_limit(120s)
  operation = each(1..=300)
  with_jobs(job("bill") + job("mail"), () => {
    Exec.register("/bin/sh", Script { steps: [:sleep(100ms)] })
    go_down_for(90m)
    (result, started) = sim.pause_at_file_operation(
      operation,
      1m,
      () => run_command("once"),
      _ => {
        Terminal.attached = false
        starts()
      },
    )

    if operation == 300 { expect started is none }  // So no point was left out.
    expect started is none or started == starts()
    rows = listed_history()
    expect rows.all(row => row.outcome is "completed" | "unknown")
    expect result.exit_code == 1 or rows.count(row => row.outcome == "completed") == 2
  })
}

test "with a full disk, nothing starts" {
  with_jobs(job("bill"), () => {
    script("bill")
    go_down_for(90m)
    set_disk_fault(each(:full, :error))
    expect run_command("once").exit_code == 1 and starts() == ""
    set_disk_fault(:ok)
    run_once()
    expect starts() == "bill 10:00"
  })
}

test "a runner that can't write the journal stops its commands, and exits with 1" {
  with_jobs(job("quick") + job("slow"), () => {
    script("quick", takes: 5s)
    script("slow", takes: 1h)
    go_down_for(90m)
    runner = start_command("run")
    wait(1s)
    set_disk_fault(each(:full, :error))
    expect runner.wait_for_exit(20s) == 1 and Exec.signals.has(:term)
    expect runner.stderr().contains("quick: completed 2027-03-01T10:00:00Z")

    set_disk_fault(:ok)
    run_once()
    expect starts() == "quick 10:00, slow 10:00"
    expect output_of("unknown") == "quick 2027-03-01T10:00:00Z\nslow 2027-03-01T10:00:00Z\n"
  })
}

test "a disk that fails during a stop doesn't cut short a command's time to clean up" {
  with_jobs(job("quick") + job("slow"), () => {
    script("quick", takes: 1h)
    Exec.register("/bin/sh", Script { steps: [:sleep(1h)], ignores_signals: true }, ["slow"])
    go_down_for(90m)
    runner = start_command("run")
    wait(1s)
    set_disk_fault(:error)
    runner.signal(:term)
    expect runner.wait_for_exit(9s) is none and runner.wait_for_exit(3s) == 1

    set_disk_fault(:ok)
    expect output_of("unknown") == "quick 2027-03-01T10:00:00Z\nslow 2027-03-01T10:00:00Z\n"
  })
}
