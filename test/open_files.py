#!/usr/bin/env python3
"""Runs more jobs than the limit on open files has room for."""
import resource
import subprocess
import sys

sys.dont_write_bytecode = True
from helpers import COMMAND, run, set_up_daily


def declare(count, command):
    names = sorted(f"job{number}" for number in range(count))
    set_up_daily({name: dict(command=f"echo $CATCHUP_JOB; {command}") for name in names}, 1)
    return names


def once_under(limit):
    def restrict():
        resource.setrlimit(resource.RLIMIT_NOFILE, (limit, limit))

    return subprocess.run(
        COMMAND + ["once"], preexec_fn=restrict, capture_output=True, text=True, timeout=120)


def outcomes():
    return [line.split()[1] for line in run("history").splitlines()[1:]]


def expect_each_ran_once(names, result):
    assert result.returncode == 0, result.stderr[-2000:]
    assert sorted(result.stdout.split()) == names
    assert outcomes() == ["completed"] * len(names), result.stderr[-2000:]


def test_many_jobs_due_together():
    names = declare(200, "sleep 2")
    expect_each_ran_once(names, once_under(128))


test_many_jobs_due_together()
