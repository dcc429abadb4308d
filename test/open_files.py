#!/usr/bin/env python3
"""Runs more jobs than the limit on open files has room for."""
import os
import resource
import subprocess
import sys

sys.dont_write_bytecode = True
from helpers import COMMAND, history, set_up_daily


def declare(count, command):
    names = sorted(f"job{number}" for number in range(count))
    set_up_daily({name: dict(command=f"echo $CATCHUP_JOB; {command}") for name in names}, 1)
    return names


def once_under(limit, inherited=0):
    def restrict():
        resource.setrlimit(resource.RLIMIT_NOFILE, (limit, limit))

    files = [os.open(os.devnull, os.O_RDONLY) for _ in range(inherited)]
    try:
        return subprocess.run(COMMAND + ["once"], preexec_fn=restrict, pass_fds=files,
                              capture_output=True, text=True, timeout=120)
    finally:
        for file in files:
            os.close(file)


def expect_each_ran_once(names, result):
    assert result.returncode == 0, result.stderr[-2000:]
    assert sorted(result.stdout.split()) == names
    assert history() == [("completed", 1)] * len(names), result.stderr[-2000:]


def test_many_jobs_due_together():
    names = declare(200, "sleep 2")
    expect_each_ran_once(names, once_under(128))


def test_any_amount_of_room():
    """Either every run completes, or the runner exits with 1 and uses up no due time."""
    cases = [(limit, 0) for limit in [*range(10, 30), 64, *range(100, 120)]]
    cases += [(128, inherited) for inherited in [50, *range(90, 119)]]
    for limit, inherited in cases:
        names = declare(6 if inherited >= 90 else 45, "sleep 0.05")
        result = once_under(limit, inherited)
        has_room = limit >= 115 and limit - inherited >= 25
        if has_room or result.returncode == 0:
            expect_each_ran_once(names, result)
        else:
            assert (result.returncode, result.stdout, history()) == (1, "", []), (limit, inherited)


def test_jobs_start_together_where_there_is_room():
    names = declare(32, "true")
    result = once_under(128)
    expect_each_ran_once(names, result)
    assert all(" started " in line for line in result.stderr.splitlines()[:32]), result.stderr


test_any_amount_of_room()
test_jobs_start_together_where_there_is_room()
test_many_jobs_due_together()
