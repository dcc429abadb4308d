// Ways to cut a runner short, and to carry on afterward.
import sim
import server/scenarios { HostProcess, move_clock, power_loss, run_command, start_command, wait }
import /src/samples { at }
import ./machine { go_down_for, run_once, script }
import ./observed { output_of }

with scenarios

pub type Stop = sigterm | sigkill | power_cut

pub fn Stop.apply(self, runner: HostProcess) {
  match self {
    :sigterm => runner.signal(:term)
    :sigkill => runner.signal(:kill)
    :power_cut => power_loss()
  }
}

// Cuts the power while each job's 10:00 run is going.
pub fn crash_during(names: [Str]) {
  for name in names { script(name, takes: 1m) }
  go_down_for(90m)
  _ = start_command("once")
  wait(10s)
  expect output_of("unknown") == "" and output_of("history").count(" running ") == names.size
  power_loss()
}

// Add a verdict, to settle the run that `crash_during(["bill"])` leaves unknown.
pub const resolve_bill = "resolve bill 2027-03-01T10:00:00Z"

// Runs `once`, and kills it or cuts the power. The test is run again for each file operation.
pub fn crash_once_at_each_file_operation() {
  (operation, is_power_cut) = (each(1..=200), each(false, true))
  (_, crash) = sim.pause_at_file_operation(
    operation,
    1m,
    () => run_command("once"),
    runner => if is_power_cut { power_loss() } else { sim.kill(runner) },
  )

  if operation == 200 { expect crash is none }  // So no point was left out.
}

// Lets a runner deal with whatever a simulation left, late on the first day.
pub fn finish_the_day() {
  move_clock(at("23:00") - Clock.now())

  // Twice, since a simulation may cut the power again after the first.
  _ = run_command("once")
  run_once()
}
