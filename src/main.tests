// These tests run the real main on a simulated machine, which starts on 2027-03-01 at 09:00 UTC.
import server/scenarios { CommandResult, run_command, write_file }

with scenarios

const jobs_file = "/home/ann/.config/catchup/jobs.conf"

// Declares a job whose command is its name.
fn job(
  name: Str,
  cron: Str = "@hourly",
  missed: Str = "all",
  max_late: Str = "forever",
  repeat: Str = "unsafe",
) -> Text {
  """
    [{name}]
    command = {name}
    calendar = {cron}
    missed = {missed}
    max_late = {max_late}
    repeat = {repeat}

    """
}

fn with_jobs(declared: Str, scene: fn()) {
  scenarios.run(
    main,
    autostart: false,
    settings: ["HOME=/home/ann"],
    files: [(jobs_file, declared)],
    scene,
  )
}

// Returns what a command prints. It has to succeed.
fn output_of(arguments: Str) -> Text {
  result = run_command(arguments)
  expect result.exit_code == 0
  result.stdout
}

test "check shows when each job is next due" {
  with_jobs(job("mail") + job("backup", "30 2 * * *") + "zone = Europe/Berlin", () => {
    expect output_of("check") == """
      JOB     NEXT DUE
      mail    2027-03-01T10:00:00Z
      backup  2027-03-02T01:30:00Z

      """
  })
}

test "a jobs file that's wrong or missing exits with 2" {
  with_jobs("", () => {
    write_file("other", job("mail", repeat: "maybe"))
    expect run_command("--jobs other check")
      == CommandResult { exit_code: 2, stderr: "catchup: other:6: repeat must be safe or unsafe\n" }
    expect run_command("check --jobs absent")
      == CommandResult { exit_code: 2, stderr: "catchup: absent: no such file or folder\n" }
  })
}
