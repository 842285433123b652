#!/usr/bin/env python3
# Stops the built program by signals, even while it's paused.
import atexit
import itertools
import os
import random
import select
import signal
import sys
import time
from concurrent.futures import ThreadPoolExecutor

sys.dont_write_bytecode = True
from harness import (
    TABLE,
    finish,
    run_tests,
    samples_in,
    start,
    wait_for_first_poll,
)


# Does as a shell does for Ctrl-Z and `kill %1`, and returns what's sent once the program wakes.
def _stop_while_paused(rig, master, pause, kind=signal.SIGTERM):
    atexit.register(master.kill)
    master.send_signal(signal.SIGSTOP)
    os.waitpid(master.pid, os.WUNTRACED)
    rig.serve(pause)
    master.send_signal(kind)
    master.send_signal(signal.SIGCONT)
    master.wait(timeout=20)
    return os.read(rig.line, 4096) if select.select([rig.line], [], [], 0.02)[0] else b""


def a_signal_loses_no_sample():
    for kind in signal.SIGINT, signal.SIGTERM:
        rig, master = start(f"{kind.name}.csv")
        wait_for_first_poll(rig)
        rig.serve(0.6)
        master.send_signal(kind)
        assert finish(master) == ""
        assert samples_in(f"{kind.name}.csv", "strain") == rig.sent["strain"] != []


def a_signal_lets_the_poll_that_is_under_way_finish():
    table = "slot 4s\nbudget 20\nbaud 9600\ndevice slow address=1 period=4s reply=2 deadline=8s"
    rig, master = start("under_way.csv", table=table)
    wait_for_first_poll(rig)
    master.terminate()
    time.sleep(0.2)
    rig.serve(0.1)
    assert finish(master) == ""
    assert samples_in("under_way.csv", "slow") == rig.sent["slow"] != []


def a_last_write_that_fails_is_not_a_normal_stop():
    os.mkdir("gone")
    rig, master = start("gone/log.csv")
    wait_for_first_poll(rig)
    os.rename("gone", "moved")
    master.terminate()
    rig.serve(0.3)
    finish(master, 3, 'buspoll: samples were lost: "gone/log.csv": no such file or folder\n')


def a_run_that_is_paused_and_then_stopped_sends_no_more():
    lone = "slot 200ms\nbudget 200\nbaud 115200\ndevice a address=1 period=10s reply=4 deadline=20s"
    for table, options in (TABLE, []), (lone, ["--retry"]):
        rig, master = start("paused.csv", *options, table=table)
        rig.silent = {"a"}
        wait_for_first_poll(rig)
        rig.serve(0.1)
        assert _stop_while_paused(rig, master, 0.6) == b"", options
        finish(master)


def wherever_a_job_is_paused_a_stop_sends_no_more_and_loses_no_sample():
    table = """
slot 600ms
budget 100
baud 115200
device a address=1 period=600ms reply=4 deadline=1m
device b address=2 period=1.8s  reply=4 deadline=1m
device c address=3 period=1.8s  reply=4 deadline=1m
"""

    def pause_and_stop(seed, job, kind):
        rng = random.Random(seed)
        log = None if job == "probe" else f"paused{seed}.csv"
        rig, master = start(log, *(["--retry"] if job == "retry" else []), table=table)
        rig.silent = set(rng.sample("bc", rng.randrange(3)))
        wait_for_first_poll(rig)
        rig.serve(rng.uniform(0, 1))

        # A request may follow an answer at once, and one that's being written can't be held back.
        time.sleep(0.02)
        assert _stop_while_paused(rig, master, rng.uniform(0.3, 1.5), kind) == b"", (seed, job, kind)
        finish(master, 0 if log else 4)
        for device, sent in rig.sent.items():
            assert not log or samples_in(log, device) == sent, (seed, job, kind)

    # This script may have been started with these ignored.
    signal.signal(signal.SIGINT, signal.default_int_handler)
    signal.signal(signal.SIGHUP, signal.SIG_DFL)
    kinds = signal.SIGTERM, signal.SIGINT, signal.SIGHUP
    cases = list(itertools.product(["run", "retry", "probe"], kinds)) * 3
    with ThreadPoolExecutor(9) as pool:
        for ran in [pool.submit(pause_and_stop, seed, *case) for seed, case in enumerate(cases)]:
            ran.result()


def a_signal_that_was_ignored_at_the_start_is_not_a_stop():
    for kind in signal.SIGINT, signal.SIGHUP:
        rig, master = start("nohup.csv", preexec_fn=lambda: signal.signal(kind, signal.SIG_IGN))
        wait_for_first_poll(rig)
        rig.serve(0.1)
        master.send_signal(kind)
        rig.serve(0.05)
        wait_for_first_poll(rig)
        master.terminate()
        finish(master)


run_tests()
