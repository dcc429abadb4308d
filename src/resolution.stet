// Lets a person say how an unknown run really ended. It works with or without a runner.
import error
import ./account { Ending }
import ./calendar
import ./journal { Journal }
import ./runner_lock

pub type Verdict = completed | failed

pub fn resolve(folder: Path, job: Str, due: Moment, verdict: Verdict) {
  var log = Journal.open(folder)

  // If no runner has started since the crash, nobody has recorded it yet.
  no_runner = runner_lock.keep_runners_out(folder)
  if no_runner is not none { _ = log.append(job, :ended(Ending.of_crash(due))) }

  outcome: account.Outcome = match verdict {
    :completed => :completed
    :failed => :failed
  }

  if not log.append(job, :resolved(Ending { due, outcome, detail: "resolved by hand" })) {
    fail error.other("{job} has no unknown run that was due at {calendar.show(due)}")
  }
}
