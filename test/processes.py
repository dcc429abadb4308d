#!/usr/bin/env python3
"""Tests the runner with real commands, signals and locks."""
import os
import pathlib
import signal
import subprocess
import sys
import time

sys.dont_write_bytecode = True
from helpers import add_completed_runs, history, run, set_up_daily, started, wait_for_line


def stop_runner_with(signal_number, once_written):
    with started("run") as runner:
        lines = [wait_for_line(name) for name in once_written]
        runner.send_signal(signal_number)
        assert runner.wait(30) == -signal_number
        return lines


def test_outcomes():
    os.environ["GREETING"] = "hello"
    due = set_up_daily({
        "greet": dict(command='echo "$GREETING $CATCHUP_JOB $CATCHUP_DUE"'),
        "absent": dict(command="no-such-program", missed="latest"),
        "stuck": dict(command="sleep 60", timeout="200ms", max_late="1d"),
    }, days_missed=3)
    assert run("once").splitlines() == [f"hello greet {moment}" for moment in due]
    assert run("once") == ""
    assert history("greet") == [("completed", 1)] * 3
    assert history("absent") == [("combined", 2), ("failed", 1)]
    assert history("stuck") == [("skipped", 2), ("failed", 1)]


def test_killed_runner():
    # The first attempt leaves a process in another session. The retry fails if that's still alive.
    retried = ("if [ -e pid ]; then ! kill -0 $(cat pid); "
               "else setsid sleep 60 & echo $! > pid; wait; fi")
    [due] = set_up_daily({
        "bill": dict(command="echo charged >> charges; sleep 60"),
        "sync": dict(command=retried, repeat="safe"),
    }, days_missed=1)
    stop_runner_with(signal.SIGKILL, once_written=["charges", "pid"])
    run("once")
    assert wait_for_line("charges") == "charged"
    assert history("sync") == [("completed", 1)]
    assert run("unknown") == f"bill {due}\n"
    run("resolve", "bill", due, "completed")
    assert run("unknown") == ""


def test_leftovers_end_before_the_next_run():
    # Each run leaves a process in another session, and fails if the last run's is still alive.
    command = ("if [ -e left ] && kill -0 $(cat left); then exit 1; fi; "
               "setsid sleep 60 & echo $! > left")
    set_up_daily({"spawn": dict(command=command)}, days_missed=3)
    run("once")
    assert history("spawn") == [("completed", 1)] * 3


def test_sigterm():
    command = "trap 'echo yes > cleaned; exit 0' TERM; echo > ready; sleep 60 & wait"
    set_up_daily({"bill": dict(command=command)}, days_missed=1)
    stop_runner_with(signal.SIGTERM, once_written=["ready"])
    assert wait_for_line("cleaned") == "yes"
    assert history("bill") == [("unknown", 1)]


def test_shutdown_that_signals_every_process():
    # The runner is the last to get a turn, so its commands have exited by the time that it looks.
    command = "trap 'exit {}' TERM; echo $$ > $CATCHUP_JOB.pid; sleep 60 & wait"
    codes = {"tidy": 0, "rsync": 20}
    set_up_daily({name: dict(command=command.format(code)) for name, code in codes.items()}, 1)
    with started("run") as runner:
        shells = [int(wait_for_line(f"{name}.pid")) for name in codes]
        runner.send_signal(signal.SIGSTOP)
        for pid in [runner.pid] + shells:
            os.kill(pid, signal.SIGTERM)
        time.sleep(0.5)
        runner.send_signal(signal.SIGCONT)
        assert runner.wait(30) == -signal.SIGTERM
    for name in codes:
        assert history(name) == [("unknown", 1)], history(name)


def test_sighup_under_nohup():
    set_up_daily({"a": dict(command="echo > a")}, days_missed=1)
    with started("run", prefix=["nohup"], stdout=subprocess.DEVNULL) as runner:
        wait_for_line("a")
        jobs = pathlib.Path("jobs.conf")
        renamed = jobs.read_text().replace("[a]", "[b]").replace("echo > a", "echo > b")
        jobs.write_text(renamed + "first_due = previous\n")
        runner.send_signal(signal.SIGHUP)
        wait_for_line("b")
        assert "a    removed" in run("status")


def test_retries_in_real_time():
    command = ("echo $CATCHUP_ATTEMPT $(date +%s.%N) >> starts; "
               "test $CATCHUP_ATTEMPT = 3 && echo > fetched")
    fetch = dict(command=command, repeat="safe", retries=5, retry_delay="1s")
    [due] = set_up_daily({"fetch": fetch}, days_missed=1)
    run("once")
    assert history("fetch") == [("retrying", 1)] and run("failing") == f"fetch {due}\n"
    stop_runner_with(signal.SIGTERM, once_written=["fetched"])
    starts = [line.split() for line in wait_for_line("starts").splitlines()]
    assert [attempt for attempt, _ in starts] == ["1", "2", "3"], starts
    times = [float(moment) for _, moment in starts]
    assert all(later - earlier >= 1 for earlier, later in zip(times, times[1:])), times


def processor_seconds(process):
    fields = pathlib.Path(f"/proc/{process.pid}/stat").read_text().split()
    return (int(fields[13]) + int(fields[14])) / os.sysconf("SC_CLK_TCK")


def test_runner_sleeps_while_times_wait_behind_a_retry():
    fetch = dict(command="echo > failed; exit 1", repeat="safe", retries=1, retry_delay="1h")
    set_up_daily({"fetch": fetch}, days_missed=3)
    with started("run") as runner:
        wait_for_line("failed")
        before = processor_seconds(runner)
        time.sleep(2)
        assert processor_seconds(runner) - before < 0.2


def bytes_read(process):
    return int(pathlib.Path(f"/proc/{process.pid}/io").read_text().split()[1])


def test_suspended_report():
    set_up_daily({"bill": dict(command="echo > going; sleep 60")}, days_missed=1)
    add_completed_runs("poll", since=0, minutes=100_000)
    with started("run") as runner:
        wait_for_line("going")
        with started("history", "bill", stdout=subprocess.PIPE, text=True) as report:
            while bytes_read(report) < 1_000_000:
                assert report.poll() is None
            report.send_signal(signal.SIGSTOP)
            runner.terminate()
            assert runner.wait(12) == -signal.SIGTERM
            report.send_signal(signal.SIGCONT)
            rows = report.communicate(timeout=30)[0]
            assert "running" in rows or "stopped with the runner" in rows, rows


test_outcomes()
test_killed_runner()
test_leftovers_end_before_the_next_run()
test_sigterm()
test_shutdown_that_signals_every_process()
test_sighup_under_nohup()
test_retries_in_real_time()
test_runner_sleeps_while_times_wait_behind_a_retry()
test_suspended_report()
