# Reviews

## 2027-01-07, at 0414a52
All of this was seen in the built program. Where a case gives a date, the clock that the program
reads was shifted to it.

### Bugs
**1. Under `nohup`, SIGHUP doesn't reload the jobs, and nothing says so.**
- Input: declare a job `a` with `calendar = * * * * *`, and start `nohup catchup run &`. In the jobs
  file, replace `a` with a job `b` that has `first_due = previous`. Send the runner SIGHUP.
- Right answer: `a` is removed, and `b` is added and starts. README.md says "SIGHUP reloads the jobs",
  with no exception, and commenting a job out is how the owner pauses it.
- What happened: nothing was logged, `a` ran again at the next minute, and `b` never ran or appeared in
  `status`. It's the same whenever the runner inherits SIGHUP as ignored. Otherwise the reload works.

**2. A failure while the clock is far ahead stops a job for years, without the promised warning.**
- Input: a job with `command = test -e online`, `calendar = @daily`, `missed = all`,
  `max_late = forever`, `repeat = safe` and `retries = 5`. Run `once` on 2027-01-07 at 12:00, and again
  with the clock wrong, on 2036-01-01 at 00:10. The time 2027-01-08 fails. Put the clock right, create
  `online`, and run `once` on 2027-01-08 at 12:00, and `once` and `status` on 2027-02-08.
- Right answer: the job either carries on, or is reported as held up by the clock. NOTES.md says "After
  a clock that was far ahead, a job stays quiet until the clock catches up. The runner and `status` say
  so". They do for a job that completed a time in 2036.
- What happened: each later `once` started nothing, printed nothing and exited with 0. `run` is silent
  too. `status` had no warning about the clock, only 31 overdue times and "next attempt at
  2036-01-01T00:11:00Z". `failing` did list the job. Setting `retries = 0` freed it.

### For the owner to decide
These follow README.md or NOTES.md, but could hurt a user.
- **A command that exits with 0 can fail and be run again.** With `timeout = 5s` and `retries = 1`, one
  that left a background process ignoring SIGTERM did its work twice, and ended as "failed, timed out".
- **A shutdown that signals commands before the runner loses work.** With a gap of 0.1 s, a command that
  traps SIGTERM and exits with 0 was completed with its work undone. A safe one failed, and wasn't repeated.
- **An empty or different jobs file removes every job, and skips its missed times for good.** One `once`
  with another jobs file and the same state folder lost four daily runs, and exited with 0. With
  `--jobs <(cat jobs.conf)`, the first SIGHUP reads an empty pipe, and removes every job.
- **A job that's put back with `first_due = previous` may get no run.** A monthly job missed the 1st,
  was seen commented out on the 2nd, and came back on the 3rd. The 1st stayed skipped, so it waits four
  weeks, which is the ticket's complaint. The open question in NOTES.md has the same result.
- **An unsafe time ran twice** after the whole state folder was restored from a copy. With
  `first_due = previous`, it also did after the folder was moved aside, or both its files were deleted.
- **Changing a zone can run a daily job twice in a day.** `0 9 * * *`, moved from Berlin to New York at
  noon, ran at 08:00Z and 14:00Z.
- **One `once` with the clock in 2036** left a `missed = latest` job quiet until then. It does warn.
- **After a SIGKILL of `stet-exec`,** a retry ran beside what the first attempt had started.
- **A suspended `resolve` holds up the runner.** A job outran its `timeout`, and SIGTERM had to wait.
- **`--state` takes over any file named `journal` that has no newline.** A one-line note was overwritten.

### Tried, with nothing found
- 5,115 cases of `check`, `first_due` and skipped counts against a separate model, around the changes of
  the clocks in 13 zones, including half-hour and two-hour changes and Samoa's lost day. 25 odd calendars.
- 200 kills and stops during a backlog of 3,200 times, with reports and second runners beside them. Each
  time had one outcome, no unsafe time started twice, and no job overlapped itself.
- Clock jumps both ways under `run`, a suspended runner, a limit on file size, a closed log, extreme
  durations, CRLF and a byte order mark, and a jobs file or state folder that's linked or replaced.
- Commands that signal their group or parent, stop themselves, call `catchup` or are too long to start.
- 5,000 jobs took 20 s, and 60 million missed times 4 s. Counting missed times slows with each change of
  a job's calendar: after 200 changes, `status` took 29 s over 865,000.

## 2027-01-07, second review, at 3125e62
The code is as it was for the first review, so its findings stand. All of this was seen in the built
program. The folder was given by `--state st`.

### Bugs
**1. After the state folder is moved to another disk under a live runner, a job can run beside itself,
and get the wrong outcome.** The first review lists a replaced folder as tried. Here it's an exact
copy, and a report or a second runner comes afterward.
- Input: a job with `command = sleep 4; test $CATCHUP_ATTEMPT = 2`, `calendar = @yearly`,
  `missed = all`, `max_late = forever`, `repeat = safe` and `first_due = previous`. Start `run`. A second
  later, do `cp -a st new; rm -r st; ln -s new st`, as a move to another disk does. Then run `status`
  and `once`.
- Right answer: the first runner either stops, or goes on being seen and keeping others out. NOTES.md
  says "A job never runs beside another run of itself" and "Only one runner uses a state folder at a
  time". No record was lost, so README.md's limit on restoring a folder doesn't cover it.
- What happened: `status` said "No runner is active", and counted the run that was going as unknown.
  `once` logged "the runner died", and started attempt 2 beside attempt 1. Attempt 2 exited with 0, but
  `history` has "failed, exit code 1, attempt 2", which was attempt 1's exit, and `failing` lists the
  job. `once` exited with 1, and the first runner carried on.
- The move needn't come during a run. A runner that was idle then said nothing, and started later runs
  from the copy, with the same overlap. For an unsafe job, `unknown` listed a run that was still going,
  and `resolve … failed` was accepted. That run then completed, the runner exited with 1, and it stays
  failed.

### For the owner to decide
These follow README.md or NOTES.md, but could hurt a user.
- **Closing the terminal uses up due times.** The runner takes the hangup as a reload, and goes on
  starting commands whose output is dead. With 30 missed days of an unsafe job that prints before its
  work (`echo starting && …`), 3 completed and 27 failed for good, and `once` exited with 0. `run` lives
  on in the same way. Under `once | head -1`, 29 of 30 were killed by SIGPIPE.
- **A job that's added while the clock is far behind gets decades of runs.** A machine with no clock
  battery may boot like that. A daily job with README.md's `diary` settings was added with the clock
  shifted to 1970. Once that was put right, it ran 11,574 times, for days from 1995, with no warning.
- **A stalled log suspends timeouts.** After Ctrl-S in the runner's terminal, a silent command with
  `timeout = 3s` ran for 8 s, and completed. README.md's limits name only a suspended `resolve`.
- **A safe job that stops the runner is repeated at every start,** as one that reboots the machine would
  be. With `retries = 0` and `max_late = forever`, six starts made six attempts. `failing` was empty.
- **`failing` and `unknown` print nothing, and exit with 0, for a state folder that doesn't exist.** So
  a monitor with a mistyped `--state`, or another user's home, always sees good health. Nor does either
  list a job whose only time was skipped as too late.

### Tried, with nothing found
- 2,500 random calendars with lists, steps, `L`, `#` and `?`, saved in the journal and read back. Their
  overdue counts and next times matched a separate model. A next time in each of 598 zones was right.
- A command's variables, limits, umask and signals, against a plain shell's. It loses only `STET_`
  variables. Runners that inherit SIGCHLD ignored, blocked signals or closed standard streams.
- The 10 s between SIGTERM and SIGKILL, at a stop and a timeout, for pipelines and new sessions.
  Timeouts among 1,000 starts, and 1,239 reloads during a backlog of 2,000 times.
- Ctrl-C, SIGQUIT, commands that want the terminal, and signals sent to `stet-exec` with the runner.
- Default paths through links, empty XDG variables, odd units of time, a 3,000-letter name, and deleting
  the program's file or its working folder under a runner.
- Two years of a job that runs each minute (250 MB): `once` and `status` took 0.5 s, and `history` 1.2 s
  and 360 MB. A backlog of 3,000 times took 6 s, or 13 s beside 1,000 idle jobs.
