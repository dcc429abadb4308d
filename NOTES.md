# Notes

## Open questions
- **What should happen after the clock was wrongly far ahead?** Once it's corrected, the due times in
  between have already been accounted for, and the spec says that each is accounted for once. So the
  job stays quiet until the clock catches up. The runner and `status` say so, and renaming the job
  starts it afresh.
- **Does an unknown run of an unsafe job hold up its later due times?** The spec only forbids
  retrying it, so they go ahead.
- **Must the rules survive losing what was saved?** For now they don't. If a backup is restored while
  no runner is alive, or the journal's end is damaged so that it looks torn, the lost runs start again,
  even unsafe ones. A second file with the journal's length would catch the damage, at one more write
  for each run. To catch a restore, that file would have to be kept out of the backup.
- **Should a command that the system refused to start be tried again?** It counts as failed, so that
  due time is lost. Trying again would be harmless even for an unsafe job, but needs a limit.
- **Must rule 6 survive a kill of the `stet-exec` process that watches a command?** For now that run
  fails, and what it started can live on beside the next. The runner could adopt and kill every
  orphan, but that would also kill a process that it merely inherited, such as its own logger.

## Rules that must always hold
1. Every due time is accounted for once: as completed, failed, combined, skipped or unknown.
2. A run of a job that's unsafe to repeat is never started a second time.
3. Setting the clock back never makes a finished run due again.
4. No command starts until its intent is on the disk, so no crash can hide that it may have run.
5. Nothing runs early, or later than its job says is useful, and nothing still useful is skipped.
6. A job never runs beside another run of itself, even one left by a runner that was killed.

## Other rules
- A job's first due time is the first after a runner has seen it. A job is known by its name.
- A changed calendar or zone applies from when a runner reads it. Times that were missed before then
  come from the old calendar, and are handled by the job's new settings.
- A removed job's missed times are skipped, its history is kept, and a run that's going may finish.
- A state folder goes with one jobs file. Running another against it removes the first one's jobs.
- Different jobs run side by side. Times that come while a job is running count as missed.
- A run that's exactly `max_late` late still starts. One that gets later than that while its intent is
  being saved is skipped, or stays unknown if it's a retry.
- A failed run is never retried. That includes one that timed out, was killed or couldn't start.
- If a start times out, or the system is busy or gives no clear reason, the command may have run, so
  the run is unknown. A safe job then waits at least 10 s, and `once` may leave it for next time.
- Stopping the runner sends its commands SIGTERM, and SIGKILL 10 s later. Their runs are unknown,
  even if they then exit with 0, and no new run is taken on. But if something signals a command first,
  and the runner sees it exit before its own signal comes, that exit status counts.
- An unknown run is retried only if its job was safe when it started and still is, and it's within
  `max_late`. With `missed = latest`, a newer due time is run in its place, and it stays listed.
- Whatever a command leaves running in the background is stopped when the command exits. The time
  that takes counts toward `timeout`.
- A zone's name has to be in the program's built-in list. The system's rules are used if it has them.
- When daylight saving time skips a job's time, it's due at the jump, and when it repeats, it's due
  once. A calendar whose minute or hour begins with `*` just follows the clock, as in cron.
- After a suspend or a jump of the clock, a due time is noticed within 5 s. Times are printed in UTC.
- A jobs file with a mistake stops a runner from starting. At a reload, the old jobs stay in force.
- Only one runner uses a state folder at a time. If it can't write the journal, or finds that the
  journal has lost or changed a line, it stops its commands and exits with 1.
- A command that's suspended while it reads the journal holds the runner up, with its timeouts and
  its answer to SIGTERM, until that command is resumed or ended.
- The end of the journal is dropped if it looks like one line that a crash tore: it has no newline, or
  has zeros in it, and no second record starts in it. Any other bad line stops every command that reads
  the journal, and is named. The journal is never trimmed, and grows by about 270 bytes a run.
