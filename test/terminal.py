#!/usr/bin/env python3
"""Closes a real terminal under a runner."""
import contextlib
import fcntl
import os
import pty
import random
import subprocess
import sys
import termios
import time

sys.dont_write_bytecode = True
from helpers import history, run, set_up_daily, started, wait_for_line


@contextlib.contextmanager
def runner_on_terminal(mode, streams=("stdout", "stderr"), gets_sighup=True, is_closed=False):
    """Yields the runner, and the end of its terminal that a window would hold."""
    window, terminal = (open(end, "r+b", buffering=0) for end in pty.openpty())
    if is_closed:
        window.close()
    files = {name: terminal if name in streams else subprocess.DEVNULL
             for name in ["stdin", "stdout", "stderr"]}

    def attach():
        if gets_sighup:
            fcntl.ioctl(terminal, termios.TIOCSCTTY, 0)

    with terminal, contextlib.closing(window):
        with started(mode, **files, start_new_session=True, preexec_fn=attach) as runner:
            yield runner, window


def test_backlog_waits_for_the_next_runner(mode):
    # The sixth day is still going when the terminal closes.
    command = ("echo starting && echo $CATCHUP_DUE >> done && "
               "if [ $(wc -l < done) = 6 ]; then echo > sixth; while echo; do sleep 0.1; done; fi")
    due = set_up_daily({"diary": dict(command=command)}, days_missed=30)
    with runner_on_terminal(mode) as (runner, window):
        wait_for_line("sixth")
        window.close()
        assert runner.wait(5) == 1, history("diary")
    assert history("diary") == [("completed", 1)] * 5 + [("unknown", 1)]
    run("once")
    assert wait_for_line("done").splitlines() == due
    os.remove("done")
    os.remove("sixth")


def test_nothing_fails(mode, streams, gets_sighup, closes_after):
    """Every command would complete if it could print. With no time, it's closed from the start."""
    prints = "sleep 0.02; echo && echo >&2"
    set_up_daily({
        "unsafe": dict(command=prints),
        "retried": dict(command=prints, repeat="safe", retries=1, retry_delay="1us"),
        "insistent": dict(command=f"until {prints}; do :; done", timeout="30s"),
        "silent": dict(command="sleep 60"),
    }, days_missed=100)
    case = (mode, streams, gets_sighup, closes_after)
    with runner_on_terminal(mode, streams, gets_sighup, closes_after is None) as (runner, window):
        if closes_after is not None:
            window.read(1)
            time.sleep(closes_after)
            window.close()
        assert runner.wait(5) == 1, case
    assert run("failing") == "", case
    for job in ["unsafe", "retried", "insistent", "silent"]:
        outcomes = [outcome for outcome, _ in history(job)]
        assert set(outcomes[:-1]) <= {"completed"}, (case, job, outcomes)
        assert set(outcomes[-1:]) <= {"completed", "unknown"}, (case, job, outcomes)
        assert closes_after is not None or outcomes == [], (case, job, outcomes)


def test_idle_runner_stops(gets_sighup):
    set_up_daily({"diary": dict(command="true")}, days_missed=1)
    with runner_on_terminal("run", gets_sighup=gets_sighup) as (runner, window):
        while b"completed" not in window.readline():
            pass
        window.close()
        assert runner.wait(4) == 1


def test_runner_with_output_elsewhere_carries_on():
    set_up_daily({"diary": dict(command="echo > going; sleep 1; echo && echo >&2")}, days_missed=3)
    with runner_on_terminal("once", streams=["stdin"]) as (runner, window):
        wait_for_line("going")
        window.close()
        assert runner.wait(30) == 0
    assert history("diary") == [("completed", 1)] * 3


for mode in ["once", "run"]:
    test_backlog_waits_for_the_next_runner(mode)
    for streams in [["stdout"], ["stderr"], ["stdout", "stderr"]]:
        test_nothing_fails(mode, streams, gets_sighup=False, closes_after=None)
        for gets_sighup in [False, True] * 3:
            test_nothing_fails(mode, streams, gets_sighup, closes_after=random.uniform(0, 0.2))
for gets_sighup in [False, True]:
    test_idle_runner_stops(gets_sighup)
test_runner_with_output_elsewhere_carries_on()
