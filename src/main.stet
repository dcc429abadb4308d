// catchup [--jobs FILE] COMMAND
import cli
import io
import settings
import system
import ./jobs { Job }
import ./reports

// Runs periodic jobs, and catches up on those that were missed.
data Options {
  jobs: cli.File?,  // the jobs file (default: ~/.config/catchup/jobs.conf)
  command: Command,
}

type Command =
  | check  // check the jobs file, and show when each job is next due

Options is cli.Cli { jobs as "--jobs FILE", command as "COMMAND" }

fn Options.jobs_file(self) -> Path {
  @jobs?.path()
    else settings.path("XDG_CONFIG_HOME/catchup/jobs.conf")
    else settings.path("HOME/.config/catchup/jobs.conf")
    else fail settings.invalid("HOME", "it isn't set, so pass --jobs")
}

fn perform(options: Options) {
  match options.command {
    :check => io.write_stdout(reports.next_due(jobs.read(options.jobs_file()), Clock.now()))
  }
}

fn main() -> u8 {
  options = cli.read<Options>("catchup") catch e { return cli.report(e) }
  perform(options) catch e {
    exit_code: u8 = if e is jobs.Unreadable(_) | settings.Invalid(_) { 2 } else { 1 }
    return io.report(exit_code, "catchup: {e}")
  }

  0
}
