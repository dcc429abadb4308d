# Notes

## Open questions
- **What should happen after the clock was wrongly far ahead?** Once it's corrected, the due times in
  between have already been accounted for, and the spec says that each is accounted for once. So the
  job stays quiet until the clock catches up. The runner and `status` say so, and renaming the job
  starts it afresh.
- **Does an unknown run of an unsafe job hold up its later due times?** The spec only forbids
  retrying it, so they go ahead.

## Rules that must always hold
1. Every due time is accounted for once: as completed, failed, combined, skipped or unknown.
2. A run of a job that's unsafe to repeat is never started a second time.
3. Setting the clock back never makes a finished run due again.
4. No command starts until its intent is on the disk, so no crash can hide that it may have run.
5. Nothing runs early, or later than its job says is useful, and nothing still useful is skipped.
6. A job never runs beside another run of itself, even one left by a runner that was killed.
