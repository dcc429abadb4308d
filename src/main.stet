// catchup [--jobs FILE] [--state FOLDER] COMMAND
import cli
import exec
import io
import settings
import sockets
import system
import time
import ./checkpoint
import ./jobs { Job }
import ./journal
import ./launcher
import ./place { Place }
import ./planner
import ./reports
import ./resolution
import ./runner
import ./terminals { Terminals }

// No command starts unless the journal has just saved the intent to run it: under that job's name,
// for that due time, and marked as safe to repeat only if the job is.
claim before launcher.start(job, due, _, _) {
  last journal.Journal.append(_, name, event) returned true
    and name == job.name
    and event is :started(run)
    and run.due == due
    and run.repeat == job.policy.repeat
}

// An intent is good for one start, since each earlier start has been followed by a newer event.
claim before launcher.start(_, _, _, _) {
  after launcher.start(_, _, _, _) returned _ { journal.Journal.append called }
}

// A command starts only if it's still useful, by a clock reading that's later than every wait for
// the journal or the log.
claim before launcher.start(job, due, _, _) {
  (last Clock.now returned now and now - due <= job.policy.max_late)
    and (after journal.Journal.append(_, _, _) returned _ { Clock.now called })
    and (after Log.line(_) returned _ { Clock.now called })
}

// Only the planner decides that a due time is run, combined or skipped.
claim before journal.Journal.append(_, name, event) {
  if event is :started(_) | :skipped(_) {
    last runner.Runner.next_event(_, asked, _) returned some(planned)
      and asked == name
      and identical(planned, event)
  }
}

// Only the planner puts a calendar in force, or brings in a past time.
claim before journal.Journal.append(_, _, event) {
  if event is :scheduled(_) {
    last planner.calendar_change returned some(planned) and identical(planned, event)
  }
}

// No past time is saved except the one that's just been found for that job, which has to ask for
// it.
claim before journal.Journal.append(_, name, event) {
  if event is :scheduled(era) and era.past_time is not none {
    last Job.past_time(job, _) returned wanted
      and job.name == name
      and job.first_due == :previous
      and wanted == era.past_time
  }
}

// No run is taken on with a signal waiting, since a stop would cut it short and leave it unknown.
claim before journal.Journal.append(_, _, event) {
  if event is :started(_) {
    last sockets.SignalQueue.next returned none
      and after runner.Runner.next_event(_, _, _) returned _ { sockets.SignalQueue.next called }
  }
}

// A run ends as completed or failed only on the word of an exit status, so never after a crash.
claim before journal.Journal.append(_, _, event) {
  if event is :ended(ending) and ending.outcome is :completed | :failed {
    last launcher.ending returned seen and seen == ending
  }
}

// A retry is fixed only by the planner, for a failure that has just been seen.
claim before journal.Journal.append(_, name, event) {
  if event is :retrying(_) {
    (last runner.Runner.after_attempt(_, asked, ending) returned planned
      and asked == name
      and identical(planned, event)
      and last launcher.ending returned seen
      and seen == ending)
  }
}

// An exit status is believed only if the runner hasn't been told to stop. It has read every signal
// since it saw the exit, because a shutdown may have been the cause.
claim before launcher.ending(_, _, is_stopping) {
  is_stopping == (sockets.SignalQueue.next returned some(:term | :int))
}

claim before launcher.ending(_, _, is_stopping) {
  if not is_stopping {
    after runner.Runner.wait(_, _, _) returned _ { sockets.SignalQueue.next returned none }
  }
}

// Nor is it believed unless the terminal was still open after the exit, since a command that can't
// print may fail for that reason alone.
claim before launcher.ending(_, _, is_stopping) {
  if not is_stopping {
    after runner.Runner.wait(_, _, _) returned _ { Terminals.are_open returned true }
  }
}

// Nothing starts unless the terminal was still open, and the state folder still at its path, once
// the intent had been saved.
claim before launcher.start(_, _, _, _) {
  after journal.Journal.append(_, _, _) returned _ {
    Terminals.are_open returned true and Place.is_unmoved returned true
  }
}

claim never uses exec.start except [launcher.start]

// Apart from the jobs' own commands, only the journal and its checkpoint change a file's contents.
claim never uses files except [
  files.read,
  io.lock,
  io.Folder.lock,
  io.Folder.open_to_edit,
  io.File.lock,
  io.make_private_folders,
  launcher.start,
  checkpoint.save,
  io.Folder.open_appender,
  io.Appender.add,
  io.Appender.cut_to,
  io.Appender.sync,
  io.Appender.into_bookmark,
]

claim never uses io.Appender.add except [journal.Journal.append]
claim never uses io.Appender.cut_to except [journal.Journal.take_turn]
claim never uses checkpoint.save except [journal.Journal.append, journal.Journal.take_turn]

// Runs periodic jobs, and catches up on those that were missed.
data Options {
  jobs: cli.File?,   // the jobs file (default: ~/.config/catchup/jobs.conf)
  state: cli.File?,  // where to keep the journal (default: ~/.local/state/catchup)
  command: Command,
}

type Command =
  | run  // keep running jobs as they fall due
  | once  // catch up on what is due now, and exit
  | status  // show what each job is doing
  | history(job: Text?)  // show what became of each due time
  | unknown  // list the runs whose outcome is unknown
  | failing  // list the jobs that have failed, and not completed since
  | resolve(job: Text, due: time.Timestamp, outcome: resolution.Verdict)  // settle an unknown run
  | check  // check the jobs file, and show when each job is next due

Options is cli.Cli {
  jobs as "--jobs FILE", state as "--state FOLDER", command as "COMMAND"
}

fn Options.jobs_file(self) -> Path {
  @jobs?.path()
    else settings.path("XDG_CONFIG_HOME/catchup/jobs.conf")
    else settings.path("HOME/.config/catchup/jobs.conf")
    else fail settings.invalid("HOME", "it isn't set, so pass --jobs")
}

fn Options.state_folder(self) -> Path {
  @state?.path()
    else settings.path("XDG_STATE_HOME/catchup")
    else settings.path("HOME/.local/state/catchup")
    else fail settings.invalid("HOME", "it isn't set, so pass --state")
}

fn Options.snapshot(self) -> journal.Snapshot { journal.read(@state_folder()) }

fn run_jobs(options: Options, mode: runner.Mode) {
  runner.run(options.state_folder(), options.jobs_file(), mode) catch runner.Signaled { signal } {
    Signals.exit_with_signal(signal)
  }
}

fn perform(options: Options) {
  match options.command {
    :run => run_jobs(options, :keep_running)
    :once => run_jobs(options, :once)
    :status => io.write_stdout(reports.status(options.snapshot(), Clock.now()))
    :history(job) => io.write_stdout(reports.history(options.state_folder(), job))
    :unknown => io.write_stdout(reports.unknown(options.snapshot()))
    :failing => io.write_stdout(reports.failing(options.snapshot()))
    :resolve(job, due, verdict) =>
      resolution.resolve(options.state_folder(), job, due.moment(), verdict)
    :check => io.write_stdout(reports.next_due(jobs.read(options.jobs_file()), Clock.now()))
  }
}

fn main() -> u8 {
  options = cli.read<Options>("catchup") catch e { return cli.report(e) }
  perform(options) catch e {
    exit_code: u8 = if e is jobs.Unreadable(_) | settings.Invalid(_) { 2 } else { 1 }
    return io.report(exit_code, "catchup: {e}")
  }

  0
}
