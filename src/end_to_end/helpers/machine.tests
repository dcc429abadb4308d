// Ways to set up the simulated machine, and to run the program on it.
import exec { Script }
import server/scenarios { HostProcess, move_clock, run_command }

with scenarios

pub const jobs_file = "/home/ann/.config/catchup/jobs.conf"
pub const state_folder: Path = "/home/ann/.local/state/catchup"
pub const journal_file = "/home/ann/.local/state/catchup/journal"

pub const report_commands: List<Text> = ["status", "history", "history bill", "unknown", "failing"]

// Makes the command `name` take this long, and exit with this code.
pub fn script(name: Str, takes: Duration = 1s, code: Int = 0) {
  Exec.register("/bin/sh", Script { steps: [:sleep(takes)], code }, [name])
}

// The simulated machine reports a limit of 8,192 open files. It doesn't enforce that, so
// test/open_files.py tries real limits.
pub fn leave_room_for(commands: Int) {
  scenarios.main_host().edit_disk(
    disk => for number in 0..8184 - 3 * commands { disk.files["/proc/self/fd/{number}"] = [] }
  )
}

pub fn run_once() { expect run_command("once").exit_code == 0 }

// Lets the runner see its jobs for the first time, and then leaves the machine off for a while.
pub fn go_down_for(downtime: Duration) {
  run_once()
  move_clock(downtime)
}

// Sends SIGTERM, and waits for the exit. A fault may already have ended the runner.
pub fn stop(runner: HostProcess) {
  runner.signal(:term)
  expect runner.wait_for_exit(1h) is not none
}
