# catchup

A periodic job runner for Linux machines that are often off. It remembers each due time on disk, and
decides what to repeat, combine or skip after downtime. Build it with `stet build`, which writes
tmp/main, and put that on your PATH as `catchup`.

## Declaring jobs
Jobs go in ~/.config/catchup/jobs.conf, or the file that `--jobs` names.

    # Only the newest backup matters, and making it twice does no harm.
    [backup]
    command  = tar czf ~/notes.tgz -C ~ notes
    calendar = 30 2 * * *
    zone     = Europe/Berlin
    missed   = latest
    max_late = 2d
    repeat   = safe
    timeout  = 1h
    retries  = 5

    # Every day needs its line, and no day may have two.
    [diary]
    command  = echo "$CATCHUP_DUE" >> ~/diary.txt
    calendar = @daily
    missed   = all
    max_late = forever
    repeat   = unsafe

| Key | Meaning |
|-|-|
| `command` | A line for /bin/sh. It gets the runner's folder, variables and output, with `CATCHUP_JOB`, `CATCHUP_DUE` and `CATCHUP_ATTEMPT` added. The last counts that due time's starts from 1. Exit code 0 means that it completed |
| `calendar` | Cron's five fields, or a shorthand such as `@hourly` |
| `zone` | The calendar's time zone. If it's left out, that's **UTC**, and not the machine's zone |
| `missed` | `all` runs each missed time, oldest first. `latest` runs the newest, and combines the rest into it |
| `max_late` | How late a run may start, such as `90s`, `12h`, `7d` or `forever`. Older times are skipped |
| `repeat` | `safe` if running twice is harmless, so that an interrupted run is retried. Otherwise `unsafe` |
| `timeout` | How long a run may take before it's stopped, and fails. There's no limit if it's left out |
| `retries` | How many more attempts a due time gets after failing, from 0 to 1000. The default is 0, and any more needs `repeat = safe` |
| `retry_delay` | The wait after each failure, by the clock, so downtime counts. The default is `1m` |
| `first_due` | With `next`, the default, a job that's added waits for its next time. With `previous`, it's also due at its most recent one |

## Adding a job
A job is added when `once`, `run` or a reload finds it in the jobs file, and it wasn't in force until
then. With `first_due = previous`, a monthly job that's added on the 3rd catches up on the 1st at once,
as if the machine had been off. That's a missed time like any other, so `max_late` may skip it. No
earlier time becomes due, and `check` still shows the next time to come.

Putting a removed job back adds it too, but it doesn't get that past time if it has already started or
skipped it, or a later one. The key does nothing for a job that's in force, even if its calendar changes.

## Retries
A due time that's waiting for another attempt is `retrying`, and stays so through a stop or a crash.
With `missed = all`, later times wait behind it. `once` starts only the retries whose time had come
when it began. An interrupted attempt is unknown, and uses up no retry.

The next attempt's time stays fixed if the clock is set back. While the clock is over a minute behind
the last failure, the runner and `status` warn of that, unless they're warning that nothing is due at
all.

A retrying time ends as `failed`, for good, as soon as a runner sees any of these:
- It has failed more than the job's present `retries` times.
- Its next attempt would start more than `max_late` late.
- The job has `missed = latest`, and a newer time has come.
- The job has been removed or made unsafe.

## Running them

    catchup check      # check the jobs file, and show when each job is next due
    catchup once       # catch up on what's due now, and exit
    catchup run        # keep running. SIGHUP reloads the jobs, and SIGTERM stops it
    catchup status     # show what's running, retrying, overdue, next and last completed
    catchup history    # show what became of each due time, for all jobs or one that you name
    catchup unknown    # list the runs whose outcome a crash left unknown
    catchup failing    # list the jobs that have failed, and not completed since

`failing` prints `JOB DUE` for each job's newest due time that had a failed attempt or was resolved as
failed, unless that time or a newer one has completed. It leaves out removed jobs.

If the state folder is missing or has no journal, `status`, `history`, `unknown`, `failing` and
`resolve` name it, create nothing and exit with 1. They work once any runner has opened it, even with
no jobs.

SIGHUP reloads the jobs even under `nohup`.

Start `catchup run` at boot or login, under something that restarts it, such as a systemd service
with `Restart=on-failure` and `KillMode=mixed`. That mode sends SIGTERM to the runner alone. It's
advised because a command that's signaled, and seen to exit, before the runner's own signal keeps its
exit status. So a run that a shutdown cut short could count as completed or failed, and not unknown.

If a runner's standard output or error is a terminal that closes, it stops within 5 s as at SIGTERM,
but exits with 1. Its unfinished runs are unknown, and later times wait for the next runner. With both
streams sent elsewhere, it carries on.

When you've found out how an unknown run ended, or have done its work by hand, settle it as
`completed` or `failed`:

    catchup resolve diary 2027-03-01T00:00:00Z completed

The journal is in ~/.local/state/catchup, or the folder that `--state` names. Both defaults follow
the XDG variables. The exit code is 2 for a wrong command line or jobs file, and 1 for any other
error. A job's own failure shows in the log and the history, and not in the exit code.

## Moving the state folder
**Stop the runner before you move its folder.** Otherwise a second runner can overlap it until it has
exited. Once its path no longer leads to the folder that it took, a runner saves and starts nothing
more. Within 5 s it stops its commands, and then exits with 1. Its unfinished runs are unknown in the
copy. A folder that's renamed is still the same one, if a link is left at its path within 2 s.

## If the journal is damaged
A file named `checkpoint`, beside the journal, remembers how far it had got at the latest start. If
the journal has lost any of that, or has a bad line, every command that reads it exits with 1, starts
nothing and leaves it unchanged. That includes a journal that was emptied, deleted or swapped for an
older copy. **The way out is to move the state folder aside, and every job starts afresh from then.**
That adds each job anew, as renaming one does. So first take `first_due = previous` off any job whose
most recent time mustn't run again.

Losing only records that came after the latest start counts as a crash. After a kill or a power cut,
the runner recovers unaided. An older version's folder is protected once this runner has opened it.

## Limits
- Restoring the whole state folder between runners isn't noticed, and nor is losing the checkpoint
  along with the journal's records. The lost runs may then be started again, even if they're unsafe.
- A suspended `status`, `history`, `unknown` or `failing` doesn't delay a runner that's going. A suspended
  `resolve` may hold it up, with its timeouts and its stop, until that's resumed or ended.
- Commands print where the runner does. If that's a pipe that has closed, as after `| head`, or a file on
  a full disk, the runner carries on, and commands that print may fail.
- A crash between an attempt's exit and the saving of its failure leaves it unknown, so it's repeated
  without `retry_delay`.
- Once a time has been left retrying, versions from before retries call the journal damaged. So do
  versions from before `first_due`, once a job has been given a past time.
- Each running command takes three of the runner's open files, so about 35 fit under a hard limit
  (`ulimit -Hn`) of 128, and 330 under 1,024. Other runs wait, as overdue, until those end. If there's
  no room for even one, as under any limit below 115, the runner exits with 1 and uses up no due time.
- If the `stet-exec` process that watches a command gets SIGKILL, that run fails, and what it started
  can live on beside the job's next run.

## What's proved
The *runner* asks the *planner* what to do next, and saves each step in the journal. Before it starts a
command, it saves its *intent* to do so. A job's *account* is what its saved steps add up to, and its
*timeline* is its due times, under every calendar that it has had.

These rules say what may happen, and what the planner proposes. That the runner then does it promptly,
records each exit, and keeps each job's timeline and settings up to date is only tested. So is what the
reports print.

**Accounts.** None of this depends on the clock.
- No due time is started, combined or skipped twice, except to repeat a run that was marked safe both
  times. A time that has ended as completed or failed is never due again, and gets no second result.
- No run starts until the job's last run has a recorded ending. That its command is gone by then is
  only tested.
- A new calendar never applies from before a time that the job has dealt with.
- The unknown list has exactly the runs that ended as unknown, and weren't then retried or resolved.
- The latest due time's attempts and failures are counted exactly. While it's retrying, no later time
  is dealt with, and it can be given up only if its last attempt failed.
- The account has the newest completed time, and whether the job is failing and at which time.

**Adding a job.**
- Only a job that says `first_due = previous`, and isn't in force, gets a past time. It gets one at
  most, which is saved in the same line of the journal as its calendar.
- The runner gives the planner that past time, and the moment when the job is added. The planner brings
  the time in unless the job has dealt with it or a later one. Its calendar's other times all come
  after that moment.
- That those are the calendar's most recent time and the present moment is only tested. So it's not
  fully proved that adding a job makes no earlier time due.

**Starts.**
- A command starts only after its intent is on the disk: under that job's name, for that due time, and
  marked safe only if the job is. One intent never gets two starts.
- No intent is saved unless the planner has just proposed it, from that job's own account, timeline and
  settings, and a new reading of the clock.
- The same goes for skips, with one exception. The runner itself skips a run that gets too late while
  its intent is being saved. That it does so only then is only tested.
- Between planning a run and saving its intent, the runner looks for a signal, and goes on only if
  there's none.
- No command starts unless, after saving the intent, the runner found its terminal still open and its
  state folder still at its path.
- No command starts more than `max_late` late, by a clock reading taken after its intent was saved
  and logged. A suspend in the instant after that reading can still delay it.

**Outcomes.**
- The runner ends an attempt as completed or failed only from the system's report of how it ended, so
  never because of a crash. That the report is that job's own is only tested.
- That report means completed exactly if it's exit code 0, and the runner isn't stopping. A command that
  exits with 0 is still reported as timed out if what it left in the background outlasts `timeout`.
- An exit that's seen while the runner is stopping is unknown, unless it had timed out. A start that may
  have gone ahead is never called failed.
- The runner counts as stopping exactly if it has read a SIGTERM or a SIGINT. After an exit, it reads
  every waiting signal before it believes the exit code.
- Unless it's stopping, it believes no exit until it has then found its terminal still open. That it
  knows which streams are terminals, and can tell when one has closed, is only tested.

**The planner.**
It looks at the due times up to a moment that the runner gives it. That this is now, or for `once` the
time that it began (or an added job's past time, if that's later), is only tested.
- Whenever an idle job has a due time waiting, there's a step for it. Apart from retries, each step
  begins with the first such time, and exactly counts the times that it skips or combines.
- It proposes nothing early or more than `max_late` late. Unless a job has been removed, it skips only
  times that are later than that.
- `all` combines nothing, and `latest` runs only the newest time. A job's latest run is repeated if
  it's unknown, safe and within `max_late`, unless `latest` has a newer time to run.

**Retries.**
- A time is left retrying only after a safe run's failure, and by that job's own settings. Its next
  attempt is fixed for `retry_delay` after the failure is seen, or for its due time if that's later.
- The planner never starts that attempt early, or after more failures than the job's present `retries`.
  Once started and interrupted, though, it's repeated like any unknown run, whatever `retries` now says.
- The planner gives up exactly for the four reasons under "Retries" above, and otherwise starts the
  attempt once its time has come. The runner also gives up if saving the intent made it too late. That
  it gives up at no other time is only tested.

**Due times.** A timeline passes over none of its calendars' times or saved past times, invents none,
and has each once, even where the calendar changed. This supposes that the cron library gives a
schedule's first time after any moment, which is only tested. So is loading the right zone.

**The journal.**
- A line is appended only if the job's account has just accepted it.
- A runner opens its journal in the very folder that it locks, and a line is appended only through that
  open folder, after finding it still at its path. That the runner keeps that journal and that lock,
  tells folders apart and stops in time is only tested.
- A restart gets the same accounts as the last writer had, if the file holds that writer's lines and
  at most a torn one after them. What a crash leaves in the file, and catching up with another writer,
  are only tested.
- An intent counts as saved only once the journal has been synced, and a checkpoint that reaches to
  its end has then been saved. That a journal which lacks it is refused is only tested.
- Reading the journal for a report changes no file, and takes no lock except to see whether a runner is
  going. That this holds no runner up, and that the report shows a state that held, are only tested.

## What's checked at run time
- Before each line is written, it's read back, and has to give the same job and event. For a
  calendar, that means a schedule that prints the same. Otherwise the command stops with an error.
- Each line that's read is checked against its checksum and its job's account. A writer that finds
  the file replaced checks that it still has all the earlier lines.
- The lines are checked against the checkpoint's size and checksum.
- Each of a calendar's times is checked to be later than the last, and a past time not to be in the
  future.

## What's only tested
Reading the jobs file, the reports, what a command is given, and that the runner wakes on time, starts
what the planner proposes, reloads, stops and records a crash.
- Long random stories mix `run`, `once`, kills, power cuts, reloads, failures, `resolve` and changes
  of the clock. After each step, the commands started, their attempts, `history`, `unknown`, `failing`,
  the retries and last completed times in `status`, and the warnings about the clock have to match a
  plain model.
- Simulations add kills, power cuts, failing disks and clock jumps in the middle of `once`, `run`, a
  reload, a `resolve`, a retry, adding a job, and a clock that's being set back.
- `unknown`, `history`, `resolve` and a second runner are tried at each point of a runner's start.
- The journal is given random damage after a finished run, a kill, a power cut or an upgrade, and
  beside a runner. A runner is also killed, and its power cut, at each of its file operations.
- Each report is suspended at each of its file operations, while a runner carries on.
- A terminal is closed at each of a runner's file operations, and real ones at random moments, with
  and without a SIGHUP.
- The state folder is copied, swapped, renamed and removed at each of a runner's file operations.
- The calendars are compared with a model of a wall clock, at seven changes of the clocks.
- The scripts in test/ use real processes and signals. They show that a killed runner's commands, and
  whatever a run leaves in the background, are gone before the next run starts.
  They also try real limits on open files, since what a command takes of those was measured.
