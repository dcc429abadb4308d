# catchup

catchup runs periodic jobs on Linux machines that are often off, such as laptops. It remembers each due
time on disk, so that after downtime it can run the missed times, combine them into one run or skip
them, as each job declares. If a crash leaves the outcome of a run in doubt, it lists that run as
unknown, and repeats it only if the job says that this is safe.

## A first run
Build the program with `stet build`, which writes tmp/main, and put that on your PATH as `catchup`.
Then run this in an empty folder:

```sh
cat > jobs.conf <<'EOF'
[diary]
command   = echo "Writing the entry for $CATCHUP_DUE"
calendar  = @daily
missed    = all
max_late  = forever
repeat    = unsafe
first_due = previous
EOF
catchup --jobs jobs.conf --state state once
catchup --state state history
```

The job is due each midnight in UTC, and `first_due = previous` makes the last midnight count as
missed. So `once` catches up on it, and `history` then lists it. You'll see this, with today's date:

```text
diary: due at 0 0 * * * in UTC
diary: started 2027-01-07T00:00:00Z
Writing the entry for 2027-01-07T00:00:00Z
diary: completed 2027-01-07T00:00:00Z
JOB    OUTCOME    TIMES  DUE                   DETAIL
diary  completed  1      2027-01-07T00:00:00Z
```

Another `once` on the same day starts nothing, and one that comes three days later makes three runs. To
have jobs start as they fall due, leave `catchup run` going instead.

## Declaring jobs
Jobs go in ~/.config/catchup/jobs.conf, or the file that `--jobs` names. A job waits for its next time
unless it says `first_due = previous`, so a first `once` with these two starts nothing.

    # Only the newest backup matters, and making it twice does no harm.
    [backup]
    command  = tar czf ~/notes.tgz -C ~ notes
    calendar = 30 2 * * *
    zone     = Europe/Berlin
    missed   = latest
    max_late = 2d
    repeat   = safe
    timeout  = 1h
    retries  = 5

    # Every day needs its line, and no day may have two.
    [diary]
    command  = echo "$CATCHUP_DUE" >> ~/diary.txt
    calendar = @daily
    missed   = all
    max_late = forever
    repeat   = unsafe

| Key | Meaning |
|-|-|
| `command` | A line for /bin/sh. It gets the runner's folder, variables and output, with `CATCHUP_JOB`, `CATCHUP_DUE` and `CATCHUP_ATTEMPT` added. The last counts that due time's starts from 1. Exit code 0 means that it completed |
| `calendar` | Cron's five fields, or a shorthand such as `@hourly` |
| `zone` | The calendar's time zone. If it's left out, that's **UTC**, and not the machine's zone |
| `missed` | `all` runs each missed time, oldest first. `latest` runs the newest, and combines the rest into it |
| `max_late` | How late a run may start, such as `90s`, `12h`, `7d` or `forever`. Older times are skipped |
| `repeat` | `safe` if running twice is harmless, so that an interrupted run is retried. Otherwise `unsafe` |
| `timeout` | How long a run may take before it's stopped, and fails. There's no limit if it's left out |
| `retries` | How many more attempts a due time gets after failing, from 0 to 1000. The default is 0, and any more needs `repeat = safe` |
| `retry_delay` | The wait after each failure, by the clock, so downtime counts. The default is `1m` |
| `first_due` | With `next`, the default, a job that's added waits for its next time. With `previous`, it's also due at its most recent one |

## Running them
`once` and `run` are the *runners*. They keep a *journal* of every due time in the *state folder*, which
is ~/.local/state/catchup, or the folder that `--state` names. That default and the jobs file's follow
the XDG variables.

    catchup check      # check the jobs file, and show when each job is next due
    catchup once       # catch up on what's due now, and exit
    catchup run        # keep running. SIGHUP reloads the jobs, and SIGTERM stops it
    catchup status     # show what's running, retrying, overdue, next and last completed
    catchup history    # show what became of each due time, for all jobs or one that you name
    catchup unknown    # list the runs whose outcome a crash left unknown
    catchup failing    # list the jobs that have failed, and not completed since

`failing` prints `JOB DUE` for each job's newest due time that had a failed attempt or was resolved as
failed, unless that time or a newer one has completed. It leaves out removed jobs.

If the state folder is missing or has no journal, `status`, `history`, `unknown`, `failing` and
`resolve` name it, create nothing and exit with 1. They work once any runner has opened it, even with
no jobs.

SIGINT stops a runner as SIGTERM does, and SIGHUP reloads the jobs even under `nohup`.

Start `catchup run` at boot or login, under something that restarts it, such as a systemd service
with `Restart=on-failure` and `KillMode=mixed`. That mode sends SIGTERM to the runner alone. It's
advised because a command that's signaled, and seen to exit, before the runner's own signal keeps its
exit status. So a run that a shutdown cut short could count as completed or failed, and not unknown.

If a runner's standard output or error is a terminal that closes, it stops within 5 s as at SIGTERM,
but exits with 1. Its unfinished runs are unknown, and later times wait for the next runner. With both
streams sent elsewhere, it carries on.

When you've found out how an unknown run ended, or have done its work by hand, settle it as
`completed` or `failed`:

    catchup resolve diary 2027-03-01T00:00:00Z completed

The exit code is 2 for a wrong command line or jobs file, and 1 for any other error. A job's own failure
shows in the log and the history, and not in the exit code.

## Adding a job
A job is added when `once`, `run` or a reload finds it in the jobs file, and it wasn't in force until
then. With `first_due = previous`, a monthly job that's added on the 3rd catches up on the 1st at once,
as if the machine had been off. That's a missed time like any other, so `max_late` may skip it. No
earlier time becomes due, and `check` still shows the next time to come.

Putting a removed job back adds it too, but it doesn't get that past time if it has already started or
skipped it, or a later one. The key does nothing for a job that's in force, even if its calendar changes.

## Retries
A due time that's waiting for another attempt is `retrying`, and stays so through a stop or a crash.
With `missed = all`, later times wait behind it. `once` starts only the retries whose time had come
when it began. An interrupted attempt is unknown, and uses up no retry.

The next attempt's time stays fixed if the clock is set back. While the clock is over a minute behind
the last failure, the runner and `status` warn of that, unless they're warning that nothing is due at
all.

A retrying time ends as `failed`, for good, as soon as a runner sees any of these:
- It has failed more than the job's present `retries` times.
- Its next attempt would start more than `max_late` late.
- The job has `missed = latest`, and a newer time has come.
- The job has been removed or made unsafe.

## Moving the state folder
**Stop the runner before you move its folder.** Otherwise a second runner can overlap it until it has
exited. Once its path no longer leads to the folder that it took, a runner saves and starts nothing
more. Within 5 s it stops its commands, and then exits with 1. Its unfinished runs are unknown in the
copy. A folder that's renamed is still the same one, if a link is left at its path within 2 s.

## If the journal is damaged
A file named `checkpoint`, beside the journal, remembers how far it had got at the latest start. If
the journal has lost any of that, or has a bad line, every command that reads it exits with 1, starts
nothing and leaves it unchanged. That includes a journal that was emptied, deleted or swapped for an
older copy. **The way out is to move the state folder aside, and every job starts afresh from then.**
That adds each job anew, as renaming one does. So first take `first_due = previous` off any job whose
most recent time mustn't run again.

Losing only records that came after the latest start counts as a crash. After a kill or a power cut,
the runner recovers unaided. An older version's folder is protected once this runner has opened it.

## Limits
- A state folder goes with one jobs file. A runner that's given an empty or different file removes the
  jobs that aren't in it, and skips their missed times for good.
- If a file named `journal` is already in the state folder, and is one line with no newline, it's taken
  for a torn record and overwritten.
- A job that's added while the clock is far behind is due at every time since then, once the clock is
  put right. Only its `max_late` and `missed` limit how many of those are run.
- Changing a job's zone can run a daily job twice in one day, once at each zone's time.
- A safe job that stops its runner, as by rebooting the machine, is repeated each time that a runner
  starts, even with no `retries`.
- A stalled log, as after Ctrl-S in the runner's terminal, holds up timeouts until it moves again.
- A suspend in the instant before a command starts can still make it later than `max_late`.
- Restoring the whole state folder between runners isn't noticed, and nor is losing the checkpoint
  along with the journal's records. The lost runs may then be started again, even if they're unsafe.
- A suspended `status`, `history`, `unknown` or `failing` doesn't delay a runner that's going. A suspended
  `resolve` may hold it up, with its timeouts and its stop, until that's resumed or ended.
- Commands print where the runner does. If that's a pipe that has closed, as after `| head`, or a file on
  a full disk, the runner carries on, and commands that print may fail.
- A crash between an attempt's exit and the saving of its failure leaves it unknown, so it's repeated
  without `retry_delay`.
- Once a time has been left retrying, versions from before retries call the journal damaged. So do
  versions from before `first_due`, once a job has been given a past time.
- Each running command takes three of the runner's open files, so about 35 fit under a hard limit
  (`ulimit -Hn`) of 128, and 330 under 1,024. Other runs wait, as overdue, until those end. If there's
  no room for even one, as under any limit below 115, the runner exits with 1 and uses up no due time.
- If the `stet-exec` process that watches a command gets SIGKILL, that run fails, and what it started
  can live on beside the job's next run.

## What's proved
`stet prove` proves these rules for every input. They suppose that the disk keeps what was synced to it,
and that the cron library gives a calendar's next time correctly.

- No due time is started, combined or skipped twice, whatever the clock does, except to repeat a run of a
  job that was safe both times. A time that has ended as completed or failed is never started again.
- A command starts only after the intent to run it is on the disk, and each intent gets one start at
  most. A job's next run waits until its last one has a recorded ending.
- No run is planned before its due time. None starts more than `max_late` late, by a reading of the
  clock just before the start.
- Whenever an idle job has missed times, there's a plan for them, which begins at the oldest and counts
  exactly those that it skips or combines. It skips only times that are too late, unless the job was
  removed. With `missed = all` it combines nothing, and with `latest` it runs only the newest.
- The runner ends an attempt as completed only for exit code 0, and as failed only on the system's report
  of it, so a crash causes neither. It believes no exit code once it has read a SIGTERM or a SIGINT.
- A run that's saved as unknown stays so until it's repeated or resolved.
- A failed attempt is retried only if its job is safe, its `retry_delay` has passed and it has `retries`
  left. This doesn't cover repeating a retry that was interrupted, which is an unknown run.
- Only a job that's being added with `first_due = previous` gets a past time, and it gets one at most.
- A restart reads back the same record of each job that the last writer had, even if a torn line
  follows it. Reading the journal for a report changes no file.

## What's only tested
The rest is tested but not proved, and that includes all of these:
- The jobs file is read correctly, the runner keeps each job's settings and calendar up to date, and a
  command gets the right variables.
- Calendars and zones give the right times, and an added job's past time is its most recent one.
- The runner wakes on time, plans for all the times that have come, enforces timeouts and saves each
  exit for the right job. It carries out each plan, unless it's stopping or the run has got too late.
- Only one runner uses a state folder, and a job's processes are gone before its next run starts.
- The runner stops in time for a signal, a closed terminal or a moved folder, and stays within its
  limit on open files.
- The runner recovers from a kill or a power cut, and refuses a journal that has lost records.
- The reports and the warnings about the clock are right, and a report never holds up a runner.

The journal's lines are also checked on every call. Each has to read back correctly before it's written,
and each that's read has to match its checksum and follow from its job's earlier lines.

`stet test --scripts` runs the tests. Those in src/end_to_end run the whole program on a simulated
machine, where they add crashes, failing disks and jumps of the clock, and compare long random stories
with a plain model. The scripts in test/ use real processes, signals and terminals.
