# Notes

## Rules that must always hold
1. Every due time gets one final outcome: completed, failed, combined, skipped or unknown. Once it
   has completed or failed, it's never started again, even if the clock is set back.
2. A run of a job that's unsafe to repeat is never started a second time, whatever happens to the
   journal file alone.
3. No command starts until its intent is on the disk, so no crash can hide that it may have run.
4. Nothing runs early, or later than its job says is useful, and nothing still useful is skipped.
5. A job never runs beside another run of itself, even one left by a runner that was killed. This
   needn't survive a SIGKILL of the process that watches a command, or a move of the state folder
   under a runner that has yet to exit.
6. Looking at a report never holds up a runner that's going, and a report shows a state that held.
7. No run fails or becomes unknown because other jobs used up the runner's open files.
8. No restart, crash or reload gets a failed attempt retried early, or more often than `retries` allows.
9. Adding a job brings in one past time at most, and none without `first_due = previous`. A stop or a
   crash just afterward doesn't lose that time.
10. A closed terminal never makes a due time fail.
11. A runner never saves a result in a state folder that it doesn't hold.

## Other rules
These are the ones that neither SPEC.md nor README.md gives.

### The jobs file
- A job is known by its name. Taking it out and putting it back counts only if a runner saw it gone.
- An added job's past time is its most recent one at or before that moment, even if the clock has been
  set back, or that's from before the job was removed. Nothing is due before 1970.
- A removed job keeps its history, and a run that's going may finish. If it's put back before its missed
  times were skipped, it still has them, beside any past time.
- A changed calendar or zone applies from when a runner reads it. Times that were missed before then
  come from the old calendar, and are handled by the job's new settings.
- A jobs file with a mistake stops a runner from starting. At a reload, the old jobs stay in force.

### Times and the clock
- A zone's name has to be in the program's built-in list. The system's rules are used if it has them.
  Times are printed in UTC.
- When daylight saving time skips a job's time, it's due at the jump, and when it repeats, it's due
  once. A calendar whose minute or hour begins with `*` just follows the clock, as in cron.
- After a suspend or a jump of the clock, a due time is noticed within 5 s.
- After a clock that was far ahead, a job stays quiet until the clock catches up, or it's renamed. The
  runner and `status` warn that nothing is due. The runner warns again, about the retry, if the clock
  then comes to between the job's due time and its last failure. A removed job gets neither warning.

### Runs
- Different jobs run side by side. Times that come while a job is running count as missed.
- `once` starts no time that came after it began, except the past time of a job that a reload adds. With
  `missed = latest`, it gives up a retry for such a time, and leaves that time to the next runner.
- A run that's exactly `max_late` late still starts. One that gets later than that while its intent is
  being saved is skipped. If it's a retry, it stays unknown or ends as failed, as the last attempt did.
- `max_late = forever` skips only times that are over 31 years old. It rules out no `retry_delay`.
- Jobs that are short of open files take turns, one run each, and `max_late` and `missed` apply at each
  turn. A retry waits as `retrying`, but giving it up doesn't wait for room. With no room for even one
  run, a runner exits with 1 even if nothing is due.
- Whatever a command leaves running in the background is stopped when the command exits. The time
  that takes counts toward `timeout`, even after exit code 0.

### Failed and unknown runs
- An attempt also fails if it was killed, or if the system plainly refused to start it. If a start times
  out, or the system is busy or gives no clear reason, the command may have run, so the run is unknown.
  A safe job then waits at least 10 s, and `once` may leave it for next time.
- A failure is judged by the settings in force when it's seen, and a later change of `retry_delay` doesn't
  move its next attempt. That's never before its due time, even if the clock was set back meanwhile.
- An unknown run is repeated only if its job was safe when it started and still is, and it's within
  `max_late`. With `missed = latest`, a newer due time is run in its place. One that isn't repeated stays
  listed, and doesn't hold up later times.
- An interrupted retry is repeated without `retry_delay`, and even if `retries` has been lowered since.
- A run that's resolved as completed counts as completed, for `failing` and `LAST COMPLETED`.

### Stopping
- A runner that's stopping takes on no new run, and sends its commands SIGTERM, and SIGKILL 10 s later.
  Their runs are unknown, even if they then exit with 0. After a signal, one that had timed out fails.
- Once its terminal has closed, a runner doesn't reload, and takes every run whose end it hasn't seen as
  unknown, even one that has timed out, or whose intent was saved but which never started. If it closed
  before the runner began, that exits with 1 and changes nothing.
- If a runner can't write the journal or the checkpoint, or finds that the journal has lost or changed a
  line, it stops its commands and exits with 1. A run whose intent was saved but whose checkpoint wasn't
  is unknown, though it never started.

### The state folder
- A runner exits with 1 if another is using its state folder. When none is going, a report holds the
  folder's lock for an instant to find that out, so one that's suspended just then has the same effect.
- The state folder may be a link, but the journal and the checkpoint in it may not.
- While a runner waits for a link to appear at the folder's path, it saves and starts nothing. `resolve`
  also refuses a folder that's moved under it.
- The end of the journal is dropped if it's past the checkpoint, and looks like one line that a crash
  tore: it has no newline, or has zeros in it, and no second record starts in it. Any other bad line is
  damage, and is named.
- A damaged checkpoint stops every command that reads the journal. A runner or `resolve` that finds it
  missing or behind brings it up to the latest intent.
- The journal is never trimmed, and grows by about 270 bytes a run.
