"""Shared by the scripts here, which run the built program, $PROGRAM, in an empty folder."""
import contextlib
import json
import os
import pathlib
import shutil
import subprocess
import time
import zlib

COMMAND = [os.environ["PROGRAM"], "--jobs", "jobs.conf", "--state", "state"]
DAY = 86400


def stamp(seconds):
    return time.strftime("%Y-%m-%dT%H:%M:%SZ", time.gmtime(seconds))


def record(job, event):
    body = json.dumps({"at": stamp(0), "job": job, "event": event}, separators=(",", ":"))
    return f"{zlib.crc32(body.encode()):08x} {body}\n"


def set_up(jobs, calendar, since):
    """Declares jobs, and writes the journal of a machine that has been off from the time `since`."""
    shutil.rmtree("state", ignore_errors=True)
    os.mkdir("state", mode=0o700)
    era = {"from": stamp(since), "calendar": {"cron": calendar, "zone": "UTC"}}
    with open("jobs.conf", "w") as jobs_file, open("state/journal", "w") as journal:
        for name, changes in jobs.items():
            settings = dict(calendar=calendar, missed="all", max_late="forever", repeat="unsafe")
            settings.update(changes)
            jobs_file.write(f"[{name}]\n")
            jobs_file.writelines(f"{key} = {value}\n" for key, value in settings.items())
            journal.write(record(name, {"scheduled": era}))


def set_up_daily(jobs, days_missed):
    """Returns the missed times. The next is half a day off, so none comes during a test."""
    latest = (int(time.time()) - DAY // 2) // 3600 * 3600
    set_up(jobs, f"0 {time.gmtime(latest).tm_hour} * * *", latest - days_missed * DAY)
    return [stamp(latest - days * DAY) for days in reversed(range(days_missed))]


def add_completed_runs(job, since, minutes):
    """Adds a run to the journal for each of that many minutes after the time `since`."""
    with open("state/journal", "a") as journal:
        for minute in range(1, minutes + 1):
            due = stamp(since + minute * 60)
            journal.write(record(job, {"started": {"due": due, "repeat": "unsafe"}}))
            journal.write(record(job, {"ended": {"due": due, "outcome": "completed"}}))


@contextlib.contextmanager
def started(*arguments, prefix=(), **options):
    """Yields the program's process, and kills it afterward. The options are those of Popen."""
    with subprocess.Popen([*prefix, *COMMAND, *arguments], **options) as process:
        try:
            yield process
        finally:
            process.kill()


def run(*arguments):
    result = subprocess.run(COMMAND + list(arguments), capture_output=True, text=True, timeout=120)
    assert result.returncode == 0, result.stderr[-2000:]
    return result.stdout


def history(*job):
    """Returns each row's outcome and number of due times, for one job or for all of them."""
    rows = [line.split() for line in run("history", *job).splitlines()[1:]]
    return [(row[1], int(row[2])) for row in rows]


def wait_for_line(name):
    path, deadline = pathlib.Path(name), time.monotonic() + 30
    while not (path.exists() and path.read_text().endswith("\n")):
        assert time.monotonic() < deadline, f"{name} wasn't written"
        time.sleep(0.02)
    return path.read_text().strip()
