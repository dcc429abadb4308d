#!/usr/bin/env python3
"""Moves the state folder under a runner, with the real cp, mv and ln."""
import os
import shutil
import subprocess
import sys

sys.dont_write_bytecode = True
from helpers import COMMAND, history, run, set_up_daily, started, wait_for_line

REPLACE = "cp -a state new; rm -r state; ln -s new state"


def clean_up():
    os.remove("state")
    shutil.rmtree("new")


def test_job_does_not_run_beside_itself():
    command = ("if [ $CATCHUP_ATTEMPT = 1 ]; then echo $$ > pid; sleep 60; "
               "else ! kill -0 $(cat pid); fi")
    [due] = set_up_daily({"sync": dict(command=command, repeat="safe")}, days_missed=1)
    with started("run", stderr=subprocess.PIPE, text=True) as runner:
        wait_for_line("pid")
        subprocess.run(REPLACE, shell=True, check=True)
        log = runner.communicate(timeout=5)[1]
        assert runner.returncode == 1 and "state folder was moved or replaced" in log, log
    assert run("unknown") == f"sync {due}\n"
    run("once")
    assert history("sync") == [("completed", 1)]


def test_command_that_moves_the_folder():
    command = f"trap '' TERM; echo $CATCHUP_DUE; test -e new || {{ {REPLACE}; }}"
    first, second = set_up_daily({"diary": dict(command=command)}, days_missed=2)
    result = subprocess.run(COMMAND + ["once"], capture_output=True, text=True, timeout=30)
    assert (result.returncode, result.stdout) == (1, f"{first}\n"), result
    assert "state folder was moved or replaced" in result.stderr, result
    assert run("unknown") == f"diary {first}\n"
    assert run("once") == f"{second}\n"


for test in [test_job_does_not_run_beside_itself, test_command_that_moves_the_folder]:
    test()
    clean_up()
