# Notes

## Open questions
- **What should happen after the clock was wrongly far ahead?** Once it's corrected, the due times in
  between have already been accounted for, and the spec says that each is accounted for once. So the
  job stays quiet until the clock catches up. The runner and `status` say so, and renaming the job
  starts it afresh.
- **Does an unknown run of an unsafe job hold up its later due times?** The spec only forbids
  retrying it, so they go ahead.

## Rules that must always hold
1. Every due time is accounted for once: as completed, failed, combined, skipped or unknown.
2. A run of a job that's unsafe to repeat is never started a second time.
3. Setting the clock back never makes a finished run due again.
4. No command starts until its intent is on the disk, so no crash can hide that it may have run.
5. Nothing runs early, or later than its job says is useful, and nothing still useful is skipped.
6. A job never runs beside another run of itself, even one left by a runner that was killed.

## Other rules
- A job's first due time is the first after a runner has seen it. A job is known by its name.
- A changed calendar or zone applies from when a runner reads it. Times that were missed before then
  come from the old calendar, and are handled by the job's new settings.
- A removed job's missed times are skipped, its history is kept, and a run that's going may finish.
- Different jobs run side by side. Times that come while a job is running count as missed.
- A run that's exactly `max_late` late still starts. Lateness is judged just before its intent is saved.
- A failed run is never retried. That includes one that timed out, was killed or couldn't start.
- Stopping the runner sends its commands SIGTERM, and SIGKILL 10 s later. Their runs are unknown,
  even if they then exit with 0.
- An unknown run is retried only if its job was safe when it started and still is, and it's within
  `max_late`. With `missed = latest`, a newer due time is run in its place, and it stays listed.
- Whatever a command leaves running in the background is stopped when the command exits.
- When daylight saving time skips a job's time, it's due at the jump, and when it repeats, it's due
  once. A calendar whose minute or hour begins with `*` just follows the clock, as in cron.
- After a suspend or a jump of the clock, a due time is noticed within 5 s. Times are printed in UTC.
- A jobs file with a mistake stops a runner from starting. At a reload, the old jobs stay in force.
- Only one runner uses a state folder at a time. If it can't write the journal, or finds that the
  journal has lost or changed a line, it stops its commands and exits with 1.
- The end of the journal is dropped if it looks like one line that a crash tore: it has no newline, or
  has zeros in it, and no second record starts in it. Any other bad line stops every command that reads
  the journal, and is named. The journal is never trimmed, and grows by about 270 bytes a run.
