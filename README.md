# catchup

A periodic job runner for Linux machines that are often off. It remembers each due time on disk, and
decides what to repeat, combine or skip after downtime. Build it with `stet build`, which writes
tmp/main, and put that on your PATH as `catchup`.

## Declaring jobs
Jobs go in ~/.config/catchup/jobs.conf, or the file that `--jobs` names.

    # Only the newest backup matters, and making it twice does no harm.
    [backup]
    command  = tar czf ~/notes.tgz -C ~ notes
    calendar = 30 2 * * *
    zone     = Europe/Berlin
    missed   = latest
    max_late = 2d
    repeat   = safe
    timeout  = 1h

    # Every day needs its line, and no day may have two.
    [diary]
    command  = echo "$CATCHUP_DUE" >> ~/diary.txt
    calendar = @daily
    missed   = all
    max_late = forever
    repeat   = unsafe

| Key | Meaning |
|-|-|
| `command` | A line for /bin/sh. It gets the runner's folder, variables and output, with `CATCHUP_JOB` and `CATCHUP_DUE` added. Exit code 0 means that it completed |
| `calendar` | Cron's five fields, or a shorthand such as `@hourly` |
| `zone` | The calendar's time zone. If it's left out, that's **UTC**, and not the machine's zone |
| `missed` | `all` runs each missed time, oldest first. `latest` runs the newest, and combines the rest into it |
| `max_late` | How late a run may start, such as `90s`, `12h`, `7d` or `forever`. Older times are skipped |
| `repeat` | `safe` if running twice is harmless, so that an interrupted run is retried. Otherwise `unsafe` |
| `timeout` | How long a run may take before it's stopped, and fails. There's no limit if it's left out |

## Running them

    catchup check      # check the jobs file, and show when each job is next due
    catchup once       # catch up on what's due now, and exit
    catchup run        # keep running. SIGHUP reloads the jobs, and SIGTERM stops it
    catchup status     # show what's running, overdue and next
    catchup history    # show what became of each due time, for all jobs or one that you name
    catchup unknown    # list the runs whose outcome a crash left unknown

Start `catchup run` at boot or login, under something that restarts it, such as a systemd service
with `Restart=on-failure` and `KillMode=mixed`. When you've found out how an unknown run ended, or
have done its work by hand, settle it as `completed` or `failed`:

    catchup resolve diary 2027-03-01T00:00:00Z completed

The journal is in ~/.local/state/catchup, or the folder that `--state` names. Both defaults follow
the XDG variables. The exit code is 2 for a wrong command line or jobs file, and 1 for any other
error. A job's own failure shows in the log and the history, and not in the exit code.

## What's proved
- A job's account never takes a due time twice, except to repeat a run that was marked safe both
  times. A run that has completed or failed is never due again and gets no second result. Neither
  depends on the clock.
- A run that's recorded as unknown stays on the account's list until it's retried or resolved.
- A command starts only after the journal has taken a start for that due time, and has been written
  and synced.
- Whenever an idle job has a due time waiting, the planner has a step for it. Apart from retries,
  each step begins with the first such time. As of the clock reading that it's given, nothing starts
  early or more than `max_late` late, and a declared job's times are skipped only if they're later
  than that. `all` combines nothing, and `latest` runs only the newest time.

## What's only tested
The calendars and their counts, the jobs file, which runs are retried, the reports, and the loop that
joins the parts. So are what the journal's lines hold and reading them back, which the proved rules
rely on across a restart. Simulations add kills, power cuts, failing disks, clock changes and
commands that run at once. The scripts in test/ use real processes and signals, and show that a
killed runner's commands are gone before the next runner starts any.

At run time, each journal line is checked against its checksum and its job's account, and each of a
calendar's times is checked to be later than the last.
