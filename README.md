# catchup

A periodic job runner for Linux machines that are often off. It remembers each due time on disk, and
decides what to repeat, combine or skip after downtime. Build it with `stet build`, which writes
tmp/main, and put that on your PATH as `catchup`.

## Declaring jobs
Jobs go in ~/.config/catchup/jobs.conf, or the file that `--jobs` names.

    # Only the newest backup matters, and making it twice does no harm.
    [backup]
    command  = tar czf ~/notes.tgz -C ~ notes
    calendar = 30 2 * * *
    zone     = Europe/Berlin
    missed   = latest
    max_late = 2d
    repeat   = safe
    timeout  = 1h
    retries  = 5

    # Every day needs its line, and no day may have two.
    [diary]
    command  = echo "$CATCHUP_DUE" >> ~/diary.txt
    calendar = @daily
    missed   = all
    max_late = forever
    repeat   = unsafe

| Key | Meaning |
|-|-|
| `command` | A line for /bin/sh. It gets the runner's folder, variables and output, with `CATCHUP_JOB`, `CATCHUP_DUE` and `CATCHUP_ATTEMPT` added. The last counts that due time's starts from 1. Exit code 0 means that it completed |
| `calendar` | Cron's five fields, or a shorthand such as `@hourly` |
| `zone` | The calendar's time zone. If it's left out, that's **UTC**, and not the machine's zone |
| `missed` | `all` runs each missed time, oldest first. `latest` runs the newest, and combines the rest into it |
| `max_late` | How late a run may start, such as `90s`, `12h`, `7d` or `forever`. Older times are skipped |
| `repeat` | `safe` if running twice is harmless, so that an interrupted run is retried. Otherwise `unsafe` |
| `timeout` | How long a run may take before it's stopped, and fails. There's no limit if it's left out |
| `retries` | How many more attempts a due time gets after failing, from 0 to 1000. The default is 0, and any more needs `repeat = safe` |
| `retry_delay` | The wait after each failure, by the clock, so downtime counts. The default is `1m` |
| `first_due` | With `next`, the default, a job that's added waits for its next time. With `previous`, it's also due at its most recent one |

## Adding a job
A job is added when `once`, `run` or a reload finds it in the jobs file, and it wasn't in force until
then. With `first_due = previous`, a monthly job that's added on the 3rd catches up on the 1st at once,
as if the machine had been off. That's a missed time like any other, so `max_late` may skip it. No
earlier time becomes due, and `check` still shows the next time to come.

Putting a removed job back adds it too, but it doesn't get that past time if it has already started or
skipped it, or a later one. The key does nothing for a job that's in force, even if its calendar changes.

## Retries
A due time that's waiting for another attempt is `retrying`, and stays so through a stop or a crash.
With `missed = all`, later times wait behind it. `once` starts only the retries whose time had come
when it began. An interrupted attempt is unknown, and uses up no retry.

A retrying time ends as `failed`, for good, as soon as a runner sees any of these:
- It has failed more than the job's present `retries` times.
- Its next attempt would start more than `max_late` late.
- The job has `missed = latest`, and a newer time has come.
- The job has been removed or made unsafe.

## Running them

    catchup check      # check the jobs file, and show when each job is next due
    catchup once       # catch up on what's due now, and exit
    catchup run        # keep running. SIGHUP reloads the jobs, and SIGTERM stops it
    catchup status     # show what's running, retrying, overdue, next and last completed
    catchup history    # show what became of each due time, for all jobs or one that you name
    catchup unknown    # list the runs whose outcome a crash left unknown
    catchup failing    # list the jobs that have failed, and not completed since

`failing` prints `JOB DUE` for each job's newest due time that had a failed attempt or was resolved as
failed, unless that time or a newer one has completed. It leaves out removed jobs.

Start `catchup run` at boot or login, under something that restarts it, such as a systemd service
with `Restart=on-failure` and `KillMode=mixed`. That mode sends SIGTERM to the runner alone. It's
advised because a command that's signaled, and seen to exit, before the runner's own signal keeps its
exit status. So a run that a shutdown cut short could count as completed or failed, and not unknown.

When you've found out how an unknown run ended, or have done its work by hand, settle it as
`completed` or `failed`:

    catchup resolve diary 2027-03-01T00:00:00Z completed

The journal is in ~/.local/state/catchup, or the folder that `--state` names. Both defaults follow
the XDG variables. The exit code is 2 for a wrong command line or jobs file, and 1 for any other
error. A job's own failure shows in the log and the history, and not in the exit code.

## If the journal is damaged
A file named `checkpoint`, beside the journal, remembers how far it had got at the latest start. If
the journal has lost any of that, or has a bad line, every command that reads it exits with 1, starts
nothing and leaves it unchanged. That includes a journal that was emptied, deleted or swapped for an
older copy. **The way out is to move the state folder aside, and every job starts afresh from then.**
That adds each job anew, as renaming one does. So first take `first_due = previous` off any job whose
most recent time mustn't run again.

Losing only records that came after the latest start counts as a crash. After a kill or a power cut,
the runner recovers unaided. An older version's folder is protected once this runner has opened it.

## Limits
- Restoring the whole state folder isn't noticed, and nor is losing the checkpoint along with the
  journal's records. The lost runs may then be started again, even if they're unsafe.
- A suspended `status`, `history`, `unknown` or `failing` doesn't delay a runner that's going. A suspended
  `resolve` may hold it up, with its timeouts and its stop, until that's resumed or ended.
- A crash between an attempt's exit and the saving of its failure leaves it unknown, so it's repeated
  without `retry_delay`.
- Once a time has been left retrying, versions from before retries call the journal damaged. So do
  versions from before `first_due`, once a job has been given a past time.
- Each running command takes three of the runner's open files, so about 35 fit under a hard limit
  (`ulimit -Hn`) of 128, and 330 under 1,024. Other runs wait, as overdue, until those end. If there's
  no room for even one, as under any limit below 115, the runner exits with 1 and uses up no due time.
- If the `stet-exec` process that watches a command gets SIGKILL, that run fails, and what it started
  can live on beside the job's next run.

## What's proved
**Accounts.** None of this depends on the clock.
- A job's account never takes a due time twice, except to repeat a run that was marked safe both
  times. A run that has completed or failed is never due again and gets no second result.
- It takes no start until the run before has an ending, and no calendar that reaches back over the
  times it has dealt with. Recording an ending only once the command is gone is only tested.
- Its unknown list has exactly the runs that ended as unknown, and weren't then retried or resolved.
- It counts exactly the latest due time's starts, and the failures that left it retrying. It takes no
  later time while that one is retrying, and lets it be given up only if its last attempt failed.
- It knows the newest completed time, and whether the job is failing and at which time. Printing those,
  and leaving out removed jobs, are only tested.

**Adding a job.**
- A past time is saved only for a job that says `first_due = previous`, and an account takes one only
  while its job isn't in force. There's one at most, in the same line of the journal as the calendar.
- The planner brings in the time that it's given exactly if the job is being added, and hasn't dealt
  with that time or a later one. The new calendar's other times all come after the clock's reading.
- That the runner gives it the calendar's most recent time, and then starts that at once, is only tested.

**Starts.**
- A command starts only after its intent has been written and synced: under that job's name, for
  that due time, and marked safe only if the job is. One intent never gets two starts.
- No start or skip is saved unless the planner has just proposed it, from that job's own account,
  timeline and settings, and a new reading of the clock. That the runner keeps the timeline and the
  settings up to date is only tested.
- No run is taken on unless the runner has looked for a signal since planning it, and found none.
- No command starts more than `max_late` late, by a clock reading taken after its intent was saved
  and logged. A suspend in the instant after that reading can still delay it.

**Outcomes.**
- A run ends as completed or failed only from an exit status, so never because of a crash. It's
  completed exactly if that's 0 and the runner isn't stopping.
- An exit that's seen while the runner is stopping is unknown, and a start that may have gone ahead
  is never called failed. That the status is that job's own is only tested.
- The runner is stopping exactly if it has read a SIGTERM or a SIGINT. Otherwise, it believes an exit
  status only if it has found no signal unread since its wait for that exit.

**The planner.**
It looks at the due times up to a moment that the runner gives it. That this is now, or for `once` the
time that it began (or an added job's past time, if that's later), is only tested.
- Whenever an idle job has a due time waiting, there's a step for it. Apart from retries, each step
  begins with the first such time, and exactly counts the times that it skips or combines.
- It proposes nothing early or more than `max_late` late, and skips a declared job's times only if
  they're later than that, as of its clock reading.
- `all` combines nothing, and `latest` runs only the newest time. A job's latest run is retried if
  it's unknown, safe and still useful, unless `latest` has a newer time to run.

**Retries.**
- A time is left retrying only by the planner, after a safe run's failure, from that job's own account
  and settings. Its next attempt is fixed for `retry_delay` after a new reading of the clock, or for
  its due time if that's later.
- The planner never starts that attempt before then, or after more failures than the job's present
  `retries`. It gives up exactly for the four reasons above, and otherwise starts it once its time has come.
- That the runner gives up promptly, and only then or when saving the intent made it too late, is only
  tested.

**Due times.** A timeline passes over none of its calendars' times or saved past times, invents none,
and has each once, even where the calendar changed. This supposes that the cron library gives a
schedule's first time after any moment, which is only tested. So is loading the right zone.

**The journal.**
- All that's ever appended is the line that the writer's accounts have just taken.
- The accounts are decided by the lines alone, and a reader that succeeds has taken every line but a
  torn last one. So if the file holds what a writer had, a restart gets that writer's accounts. What
  a crash leaves in the file, and catching up with another writer, are only tested.
- An intent counts as saved only once the journal has been synced, and a checkpoint that reaches to
  its end has then been saved. That a journal which lacks it is refused is only tested.
- Reading the journal for a report changes no file, and locks none except in its look for a runner.
  That this look holds no runner up, and that the report shows a state that held, are only tested.

## What's checked at run time
- Before each line is written, it's read back, and has to give the same job and event. For a
  calendar, that means a schedule that prints the same. Otherwise the command stops with an error.
- Each line that's read is checked against its checksum and its job's account. A writer that finds
  the file replaced checks that it still has all the earlier lines.
- The lines are checked against the checkpoint's size and checksum.
- Each of a calendar's times is checked to be later than the last, and a past time not to be in the
  future.

## What's only tested
Reading the jobs file, the reports, what a command is given, and that the runner wakes on time, starts
what the planner proposes, reloads, stops and records a crash.
- Long random stories mix `run`, `once`, kills, power cuts, reloads, failures, `resolve` and changes
  of the clock. After each step, the commands started, their attempts, `history`, `unknown`, `failing`,
  and the retries and last completed times in `status` have to match a plain model.
- Simulations add kills, power cuts, failing disks and clock jumps in the middle of `once`, `run`, a
  reload, a `resolve`, a retry, adding a job, and a clock that's being set back.
- `unknown`, `history`, `resolve` and a second runner are tried at each point of a runner's start.
- The journal is given random damage after a finished run, a kill, a power cut or an upgrade, and
  beside a runner. A runner is also killed, and its power cut, at each of its file operations.
- Each report is suspended at each of its file operations, while a runner carries on.
- The calendars are compared with a model of a wall clock, at seven changes of the clocks.
- The scripts in test/ use real processes and signals. They show that a killed runner's commands, and
  whatever a run leaves in the background, are gone before the next run starts.
  They also try real limits on open files, since what a command takes of those was measured.
