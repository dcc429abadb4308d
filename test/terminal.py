#!/usr/bin/env python3
"""Closes a real terminal under a runner."""
import contextlib
import fcntl
import os
import pty
import subprocess
import sys
import termios

sys.dont_write_bytecode = True
from helpers import COMMAND, history, run, set_up_daily, wait_for_line


@contextlib.contextmanager
def runner_on_terminal(mode):
    """Yields the runner, and the end of its terminal that a window would hold."""
    window, terminal = (open(end, "r+b", buffering=0) for end in pty.openpty())
    runner = subprocess.Popen(
        COMMAND + [mode], stdout=terminal, stderr=terminal, start_new_session=True,
        preexec_fn=lambda: fcntl.ioctl(terminal, termios.TIOCSCTTY, 0))
    with window, terminal:
        try:
            yield runner, window
        finally:
            runner.kill()
            runner.wait()


def test_backlog_waits_for_the_next_runner(mode):
    # The sixth day is still going when the terminal closes.
    command = ("echo starting && echo $CATCHUP_DUE >> done && "
               "if [ $(wc -l < done) = 6 ]; then echo > sixth; while echo; do sleep 0.1; done; fi")
    due = set_up_daily({"diary": dict(command=command)}, days_missed=30)
    with runner_on_terminal(mode) as (runner, window):
        wait_for_line("sixth")
        window.close()
        assert runner.wait(5) == 1, history("diary")
    assert history("diary") == [("completed", 1)] * 5 + [("unknown", 1)]
    run("once")
    assert wait_for_line("done").splitlines() == due
    os.remove("done")
    os.remove("sixth")


for mode in ["once", "run"]:
    test_backlog_waits_for_the_next_runner(mode)
