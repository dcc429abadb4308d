# Notes

## Rules that must always hold
1. Every due time gets one final outcome: completed, failed, combined, skipped or unknown. Once it
   has completed or failed, it's never started again.
2. A run of a job that's unsafe to repeat is never started a second time, whatever happens to the
   journal file alone.
3. Setting the clock back never makes a finished run due again.
4. No command starts until its intent is on the disk, so no crash can hide that it may have run.
5. Nothing runs early, or later than its job says is useful, and nothing still useful is skipped.
6. A job never runs beside another run of itself, even one left by a runner that was killed. This
   needn't survive a SIGKILL of the process that watches a command, or a move of the state folder
   under a runner that has yet to exit.
7. Looking at a report never holds up a runner that's going, and a report shows a state that held.
8. No run fails or becomes unknown because other jobs used up the runner's open files.
9. No restart, crash or reload gets a failed attempt retried early, or more often than `retries` allows.
10. Adding a job brings in one past time at most, and none without `first_due = previous`.
11. A stop or a crash just after a job is added doesn't lose that time.
12. A closed terminal never makes a due time fail.
13. A runner never saves a result in a state folder that it doesn't hold.

## Other rules
- A job is known by its name. It's added when a runner sees it and it wasn't in force, so taking it
  out and putting it back counts only if a runner saw that it was gone.
- An added job is due at its calendar's times after that moment. With `first_due = previous`, it's
  also due at the most recent one at or before it, even if the clock has been set back.
- Rule 1 outranks `first_due`. A job that's put back doesn't get its most recent time if it has
  already started or skipped that time, or a later one. Otherwise it does, even one from before it
  was removed. Nothing is due before 1970.
- A job that's put back before its missed times were skipped still has them, beside any past time.
- If a reload adds a job during `once`, its past time starts even if that came after `once` began.
- A changed calendar or zone applies from when a runner reads it. Times that were missed before then
  come from the old calendar, and are handled by the job's new settings.
- A removed job's missed times are skipped, its history is kept, and a run that's going may finish.
- A state folder goes with one jobs file. Running another against it removes the first one's jobs.
- Different jobs run side by side. Times that come while a job is running count as missed.
- A run that's exactly `max_late` late still starts. One that gets later than that while its intent is
  being saved is skipped. If it's a retry, it stays unknown or ends as failed, as the last attempt did.
- `max_late = forever` skips only times that are over 31 years old. It rules out no `retry_delay`.
- A run that's short of open files waits as overdue, and `max_late` and `missed` apply at its turn.
  Jobs then take turns, one run each. `once` still looks only at times that had come when it began.
- With no room for even one run, a runner exits with 1 and skips nothing, even if nothing is due.
- An attempt also fails if it timed out or was killed, or if the system plainly refused to start it.
- A failure is judged by the settings in force when it's seen. A later change of `retry_delay` doesn't
  move an attempt that's been fixed.
- A retry never starts before its due time, even if the clock was set back during the failed attempt.
- A retry that's short of open files waits its turn as `retrying`. Giving up doesn't wait for room.
- With `missed = latest`, `once` gives up a retry for a newer time that came after it began, and
  leaves that time to the next runner.
- An interrupted retry is an unknown run like any other, so it's repeated without `retry_delay`, and
  even if `retries` has been lowered since. If it can't be repeated, it stays unknown.
- A run that's resolved as completed counts as completed, for `failing` and `LAST COMPLETED`.
- An unsafe job's unknown run doesn't hold up its later times.
- After a clock that was far ahead, a job stays quiet until the clock catches up. The runner and
  `status` say so, and renaming the job starts it afresh.
- A runner that has warned that nothing is due warns again, about the retry, if the clock then comes to
  between the job's due time and its last failure. A removed job gets neither warning.
- If a start times out, or the system is busy or gives no clear reason, the command may have run, so
  the run is unknown. A safe job then waits at least 10 s, and `once` may leave it for next time.
- Stopping the runner sends its commands SIGTERM, and SIGKILL 10 s later. Their runs are unknown,
  even if they then exit with 0, and no new run is taken on. But if something signals a command first,
  and the runner sees it exit before its own signal comes, that exit status counts.
- Once its terminal has closed, a runner takes every run whose end it hasn't seen as unknown, even one
  that has timed out, or whose intent was saved but which never started. It doesn't reload.
- A runner whose terminal closed before it began exits with 1, and changes nothing.
- An unknown run is retried only if its job was safe when it started and still is, and it's within
  `max_late`. With `missed = latest`, a newer due time is run in its place, and it stays listed.
- Whatever a command leaves running in the background is stopped when the command exits. The time
  that takes counts toward `timeout`.
- A zone's name has to be in the program's built-in list. The system's rules are used if it has them.
- When daylight saving time skips a job's time, it's due at the jump, and when it repeats, it's due
  once. A calendar whose minute or hour begins with `*` just follows the clock, as in cron.
- After a suspend or a jump of the clock, a due time is noticed within 5 s. Times are printed in UTC.
- A jobs file with a mistake stops a runner from starting. At a reload, the old jobs stay in force.
- Only one runner uses a state folder at a time. If it can't write the journal or the checkpoint, or
  finds that the journal has lost or changed a line, it stops its commands and exits with 1. A run
  whose intent was saved but whose checkpoint wasn't is unknown, though it never started.
- If nothing is at the state folder's path, a runner gives a link 2 s to appear there before it stops.
  It saves and starts nothing meanwhile. `resolve` also refuses a folder that's moved under it.
- The state folder may be a link, but the journal and the checkpoint in it may not.
- When no runner is going, a report holds the folder's lock for an instant, to find that out. If it's
  suspended just then, a new runner exits with 1, as it would beside another.
- The end of the journal is dropped if it's past the checkpoint, and looks like one line that a crash
  tore: it has no newline, or has zeros in it, and no second record starts in it. Any other bad line
  stops every command that reads the journal, and is named. A damaged checkpoint stops them too.
- A runner or `resolve` that finds the checkpoint missing or behind brings it up to the latest intent.
- The journal is never trimmed, and grows by about 270 bytes a run.
