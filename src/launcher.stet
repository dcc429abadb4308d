// Starts a job's command, and says how many there's room for and what an exit status means.
import exec
import io
import net
import unix
import ./account { Ending, Outcome }
import ./calendar
import ./jobs { Job }

// How long a command has to clean up, between SIGTERM and SIGKILL.
const grace = 10s

pub const stop_options = exec.StopOptions { grace }

const lock_fd = 100  // Scripts have their own uses for the low numbers.

// These three are what `exec` and `io` need, and test/open_files.py checks them.
const lowest_file_limit = lock_fd + 15  // Below this, every start is refused.
const files_per_command = 3             // It opens two of them only once it's waited for.
const spare_files = 8                   // for a start, a reload, or the journal and its checkpoint

// This includes the files that the runner inherited.
pub fn count_open_files() -> Size { io.list_names("/proc/self/fd").size }

// Returns how many commands can run at once, if the runner has `own_files` open without any.
pub fn capacity(own_files: Size) -> Int {
  match Process.resource_limit(:files) {
    :ok(limit, _) => commands_that_fit(limit, own_files)
    :failed(cause) => fail cause.error()
  }
}

fn commands_that_fit(limit: Int, own_files: Size) -> Int {
  // They never take the files that the runner needs, and one more would.
  claim result == 0 or own_files + spare_files + result * files_per_command <= limit
  claim limit < lowest_file_limit
    or own_files + spare_files + (result + 1) * files_per_command > limit

  if limit < lowest_file_limit { return 0 }
  max(limit - own_files - spare_files, 0) / files_per_command
}

// The command's processes are tracked as a tree, which is killed if the runner dies. The tree holds
// a copy of `runner_lock`, so that no new runner can start until all of them are gone.
pub fn start(job: Job, due: Moment, attempt: Int, runner_lock: net.Conn) -> exec.StartResult {
  claim exec.start.calls.size == 1

  options = exec.Start {
    output: :inherit,
    error: :inherit,
    extra_fds: [runner_lock.id()],
    first_extra_fd: lock_fd,
    input_permit: exec.any_input(),  // This is for the lock. Standard input is /dev/null.
    group: :tree(0s),
    ends_group: :after(grace),
    overrides: exec.any_environment(),
    env: [
      exec.Variable { name: "CATCHUP_JOB", value: job.name },
      exec.Variable { name: "CATCHUP_DUE", value: calendar.show(due) },
      exec.Variable { name: "CATCHUP_ATTEMPT", value: "{attempt}" },
    ],
  }

  exec.start("/bin/sh -c -- {exec.any_argument(job.command)}", options)
}

// At a shutdown, the system may signal a command before the runner does. That's an interruption
// too, whatever code the command then exits with.
pub fn ending(due: Moment, status: exec.ExitStatus, is_stopping: Bool) -> Ending {
  // A run has completed only if it said so, and nothing may have cut it short.
  claim (result.outcome == :completed) == (status is :exited(0) and not is_stopping)

  // A run that a shutdown may have cut short is left to be retried or listed.
  claim if is_stopping and status is :exited(_) | :killed(_) | :canceled {
    result.outcome == :unknown
  }

  // A run has failed only if it was seen to end badly, or `exec` is sure that it never began.
  claim if result.outcome == :failed {
    status is not :exited(0) | :canceled | :failed(:busy | :canceled | :other)
  }

  claim result.due == due and result.outcome != :skipped

  (outcome, detail): (Outcome, Text) = match status {
    :exited(_) | :killed(_) if is_stopping => return Ending.of_stop(due)
    :exited(0) => (:completed, "")
    :exited(code) => (:failed, "exit code {code}")
    :killed(signal) => (:failed, "killed by signal {signal}")
    :timed_out => (:failed, "timed out")
    :needs_terminal => (:failed, "it needed a terminal")
    :not_runnable => (:failed, "couldn't start: /bin/sh isn't a program")
    :failed(cause) if cause is :busy | :canceled | :other => (:unknown, "may have started: {cause}")
    :failed(cause) => (:failed, "couldn't start: {cause}")
    :canceled => return Ending.of_stop(due)
    :too_large => panic("a job's output isn't collected")
  }

  Ending { due, outcome, detail }
}
