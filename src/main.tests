// The tests here and in end_to_end/ run the real main on a simulated machine, which starts on
// 2027-03-01 at 09:00 UTC. These are about the command line, and mistakes in the jobs file.
import server/scenarios { CommandResult, run_command, write_file }
import ./end_to_end/helpers/declarations { job }
import ./end_to_end/helpers/machine { jobs_file }
import ./end_to_end/helpers/observed { output_of }

with scenarios

// Runs a scene on a new machine, whose jobs file has this text.
pub fn with_jobs(declared: Str, scene: fn()) {
  scenarios.run(
    main,
    autostart: false,
    settings: ["HOME=/home/ann"],
    files: [(jobs_file, declared), ("/proc/self/fd/0", "")],
    scene,
  )
}

test "check shows when each job is next due" {
  with_jobs(job("mail") + job("backup", "30 2 * * *") + "zone = Europe/Berlin", () => {
    expect output_of("check") == """
      JOB     NEXT DUE
      mail    2027-03-01T10:00:00Z
      backup  2027-03-02T01:30:00Z

      """
  })
}

test "a jobs file that's wrong or missing exits with 2" {
  with_jobs("", () => {
    write_file("other", job("mail", repeat: "maybe"))
    expect run_command("--jobs other check")
      == CommandResult { exit_code: 2, stderr: "catchup: other:6: repeat must be safe or unsafe\n" }
    expect run_command("check --jobs absent")
      == CommandResult { exit_code: 2, stderr: "catchup: absent: no such file or folder\n" }
  })
}

test "retries on an unsafe job exit with 2" {
  with_jobs(job("bill") + "retries = 1", () => {
    expect run_command(each("check", "once", "run")) == CommandResult {
      exit_code: 2,
      stderr: "catchup: {jobs_file}:7: retries is above 0, so the job must be safe\n",
    }
  })
}

test "a wrong first_due exits with 2" {
  with_jobs(job("report") + "first_due = now", () => {
    expect run_command(each("check", "once", "run")) == CommandResult {
      exit_code: 2,
      stderr: "catchup: {jobs_file}:7: first_due must be next or previous\n",
    }
  })
}
