#!/usr/bin/env python3
"""Runs the commands on a long downtime, a long journal, a long backlog, many jobs and retries."""
import shutil
import subprocess
import sys
import time

sys.dont_write_bytecode = True
from helpers import DAY, add_completed_runs, history, run, set_up, set_up_daily, started


def test_clock_that_began_in_1970():
    set_up({"poll": dict(command="true", missed="latest", max_late="1h")}, "* * * * *", since=0)
    before = int(time.time()) // 60
    run("once")
    after = int(time.time()) // 60
    rows = history("poll")
    assert [outcome for outcome, _ in rows[-2:]] == ["combined", "completed"], rows
    assert before <= sum(count for _, count in rows) <= after


def test_year_of_runs_every_minute():
    minutes = 365 * 1440
    since = (int(time.time()) - 366 * DAY) // 60 * 60
    set_up({"poll": dict(command="true", missed="latest")}, "* * * * *", since)
    add_completed_runs("poll", since, minutes)
    run("once")
    assert "idle" in run("status") and run("unknown") == "" and run("failing") == ""
    assert history("poll").count(("completed", 1)) == minutes + 1


def test_long_backlog():
    due = set_up_daily({"report": dict(command="echo $CATCHUP_DUE")}, days_missed=1000)
    assert run("once").splitlines() == due


def test_many_jobs():
    names = [f"job{number}" for number in range(300)]
    set_up_daily({name: dict(command="echo $CATCHUP_JOB") for name in names}, days_missed=2)
    assert sorted(run("once").splitlines()) == sorted(names * 2)


def test_most_retries():
    fetch = dict(command="exit 1", repeat="safe", retries=1000, retry_delay="1us")
    set_up_daily({"fetch": fetch}, days_missed=1)
    with started("run", stderr=subprocess.PIPE, text=True) as runner:
        assert any(line.startswith("fetch: failed") for line in runner.stderr)
        runner.terminate()
        runner.communicate(timeout=30)
    assert run("history").endswith("exit code 1, attempt 1001\n")


def test_many_jobs_retrying():
    names = [f"job{number}" for number in range(300)]
    settings = dict(command="test $CATCHUP_ATTEMPT = 2", repeat="safe", retries=1, retry_delay="1us")
    due = set_up_daily({name: settings for name in names}, days_missed=2)
    for moment in due:
        run("once")
        assert run("failing").splitlines() == [f"{name} {moment}" for name in names]
    run("once")
    assert run("failing") == ""


def test_many_jobs_added():
    names = [f"job{number}" for number in range(300)]
    settings = dict(command="echo $CATCHUP_JOB $CATCHUP_DUE", first_due="previous")
    [due] = set_up_daily({name: settings for name in names}, days_missed=1)
    shutil.rmtree("state")
    assert sorted(run("once").splitlines()) == sorted(f"{name} {due}" for name in names)
    assert run("once") == ""


for test in [
    test_clock_that_began_in_1970,
    test_year_of_runs_every_minute,
    test_long_backlog,
    test_many_jobs,
    test_most_retries,
    test_many_jobs_retrying,
    test_many_jobs_added,
]:
    began = time.monotonic()
    test()
    print(f"{test.__name__}: {time.monotonic() - began:.1f} s")
