#!/usr/bin/env python3
# Stops the built program while it's paused or its output has stalled, and gives it every kind of log.
import atexit
import contextlib
import csv
import itertools
import os
import random
import select
import signal
import socket
import subprocess
import sys
import termios
import time
from concurrent.futures import ThreadPoolExecutor
from pathlib import Path

sys.dont_write_bytecode = True
from harness import (
    TABLE,
    Instruments,
    finish,
    modes_of,
    run_tests,
    samples_in,
    serve_to_the_end,
    start,
    start_on,
    wait_for_first_poll,
)


# Does as a shell does for Ctrl-Z and `kill %1`, and returns what's sent once the program wakes.
def _stop_while_paused(rig, master, pause, kind=signal.SIGTERM):
    atexit.register(master.kill)
    master.send_signal(signal.SIGSTOP)
    os.waitpid(master.pid, os.WUNTRACED)
    rig.serve(pause)
    master.send_signal(kind)
    master.send_signal(signal.SIGCONT)
    master.wait(timeout=20)
    return os.read(rig.line, 4096) if select.select([rig.line], [], [], 0.02)[0] else b""


def a_run_that_is_paused_and_then_stopped_sends_no_more():
    lone = "slot 200ms\nbudget 200\nbaud 115200\ndevice a address=1 period=10s reply=4 deadline=20s"
    for table, options in (TABLE, []), (lone, ["--retry"]):
        rig, master = start("paused.csv", *options, table=table)
        rig.silent = {"a"}
        wait_for_first_poll(rig)
        rig.serve(0.1)
        assert _stop_while_paused(rig, master, 0.6) == b"", options
        finish(master)


def wherever_a_job_is_paused_a_stop_sends_no_more_and_loses_no_sample():
    table = """
slot 600ms
budget 100
baud 115200
device a address=1 period=600ms reply=4 deadline=1m
device b address=2 period=1.8s  reply=4 deadline=1m
device c address=3 period=1.8s  reply=4 deadline=1m
"""

    def pause_and_stop(seed, job, kind):
        rng = random.Random(seed)
        log = None if job == "probe" else f"paused{seed}.csv"
        rig, master = start(log, *(["--retry"] if job == "retry" else []), table=table)
        rig.silent = set(rng.sample("bc", rng.randrange(3)))
        wait_for_first_poll(rig)
        rig.serve(rng.uniform(0, 1))

        # A request may follow an answer at once, and one that's being written can't be held back.
        time.sleep(0.02)
        assert _stop_while_paused(rig, master, rng.uniform(0.3, 1.5), kind) == b"", (seed, job, kind)
        finish(master, 0 if log else 4)
        for device, sent in rig.sent.items():
            assert not log or samples_in(log, device) == sent, (seed, job, kind)

    # This script may have been started with these ignored.
    signal.signal(signal.SIGINT, signal.default_int_handler)
    signal.signal(signal.SIGHUP, signal.SIG_DFL)
    kinds = signal.SIGTERM, signal.SIGINT, signal.SIGHUP
    cases = list(itertools.product(["run", "retry", "probe"], kinds)) * 3
    with ThreadPoolExecutor(9) as pool:
        for ran in [pool.submit(pause_and_stop, seed, *case) for seed, case in enumerate(cases)]:
            ran.result()


def a_signal_that_was_ignored_at_the_start_is_not_a_stop():
    for kind in signal.SIGINT, signal.SIGHUP:
        rig, master = start("nohup.csv", preexec_fn=lambda: signal.signal(kind, signal.SIG_IGN))
        wait_for_first_poll(rig)
        rig.serve(0.1)
        master.send_signal(kind)
        rig.serve(0.05)
        wait_for_first_poll(rig)
        master.terminate()
        finish(master)


# The records of its first slot are more than a terminal, a pipe or a small socket holds.
def _talkative_table(name_size):
    names = [f"{'d' * name_size}{i}" for i in range(100)]
    devices = [f"device {names[i]} address={i} period=8s reply=2 deadline=1m" for i in range(100)]
    return "\n".join(["slot 8s", "budget 2000", "baud 921600", *devices])


HALF_PRINTED = 3, "buspoll: the output is incomplete: a record was left half printed\n"


def a_stop_with_a_terminal_that_has_stopped_reading_has_a_known_exit_code():
    reader, terminal = os.openpty()
    rig, master = start("unread.csv", "-v", "--for", "1s", table=_talkative_table(800), stdout=terminal)
    serve_to_the_end(rig, master)
    os.close(terminal)
    finish(master, *(() if _read_rest(reader).endswith(b"\n") else HALF_PRINTED))


def whatever_has_stopped_reading_a_stop_ends_the_run_and_says_if_a_record_was_cut():
    def paused_terminal():
        reader, terminal = os.openpty()
        termios.tcflow(terminal, termios.TCOOFF)
        return reader, terminal

    def small_socket():
        ends = socket.socketpair()
        ends[1].setsockopt(socket.SOL_SOCKET, socket.SO_SNDBUF, 4096)
        return [end.detach() for end in ends]

    # A stalled link holds up standard error too. The runs go on together, since each stop is slow.
    outputs = os.openpty, paused_terminal, os.pipe, small_socket
    cases = itertools.product(outputs, [False, True], [None, signal.SIGTERM])
    runs = []
    for i, (make_output, has_errors_too, kind) in enumerate(cases):
        reader, writer = make_output()
        options = ["-v"] if kind else ["-v", "--for", "3s"]
        errors = writer if has_errors_too else subprocess.PIPE
        table = _talkative_table(700 + 13 * i)
        rig, master = start(f"stalled{i}.csv", *options, table=table, stdout=writer, stderr=errors)
        atexit.register(master.kill)
        while not all(rig.sent.values()) and master.poll() is None:
            rig.serve(0.05)
        if kind:
            master.send_signal(kind)
        runs.append((rig, master, reader, writer))

    for i, (rig, master, reader, writer) in enumerate(runs):
        errors = master.communicate(timeout=20)[1]
        os.close(writer)
        rest = _read_rest(reader)
        exit_code, message = (0, "") if rest[-1:] in (b"", b"\n") else HALF_PRINTED
        assert master.returncode == exit_code, (i, master.returncode, errors, rest[-100:])
        assert errors is None or errors.decode() == message, (i, errors)
        with open(f"stalled{i}.csv") as log:
            logged = [(row["device"], [row["data"]]) for row in csv.DictReader(log)]
        assert dict(logged) == rig.sent and len(logged) == 100, i


# The other end has to be closed.
def _read_rest(reader):
    rest = b""
    with contextlib.suppress(OSError):
        while more := os.read(reader, 65536):
            rest += more
    return rest


def _not_plain(log):
    return 2, f"buspoll: the log {log} isn't a plain file\n"


def a_stream_is_refused_as_the_log():
    _, writer = os.pipe()
    for log in f"/dev/fd/{writer}", "/dev/stdout":
        _, master = start(log, "-v", "--for", "1s", pass_fds=[writer])
        assert finish(master, *_not_plain(log)) == ""


def every_kind_of_log_gets_one_header_or_is_refused_with_nothing_touched():
    os.makedirs("kinds/folder")
    os.mkfifo("kinds/pipe")
    socket.socket(socket.AF_UNIX).bind("kinds/socket")
    terminal = os.ttyname(os.openpty()[1])
    others = [os.path.abspath(f"kinds/{name}") for name in ("folder", "pipe", "socket")]
    others += ["/dev/zero", "/dev/stdout", "/dev/stderr", terminal]
    for i, target in enumerate([*others, "/dev/null"]):
        os.symlink(target, f"kinds/link{i}")
        others.append(f"kinds/link{i}")

    rig = Instruments(TABLE)
    before = modes_of(rig.far_end), sorted(os.listdir("kinds"))
    for log in others:
        assert finish(start_on(rig.port, log, "--for", "0.1s"), *_not_plain(log)) == ""
        assert (modes_of(rig.far_end), sorted(os.listdir("kinds"))) == before, log
        assert not select.select([rig.line], [], [], 0)[0], log

    # The limits in package.stet don't let a link lead to a folder that it's in.
    os.symlink(".", "kinds/up")
    master = start_on(rig.port, "kinds/up", "--for", "0.1s")
    assert master.communicate(timeout=20)[1].endswith(b'buspoll: "kinds/up": access is denied\n')
    assert master.returncode == 2 and modes_of(rig.far_end) == before[0]

    # Each of these names leads to the one plain file, and each run writes to it more than once.
    os.symlink("plain.csv", "kinds/link")
    names = ["kinds/plain.csv", "kinds/link", "/dev/stdout", "/dev/stderr", "/dev//stderr"]
    names += [f"{folder}/{number}" for folder in ("/dev/fd", "/proc/self/fd") for number in (1, 2)]
    samples = []
    for log in [*names, "/dev/null"]:
        with open("kinds/plain.csv", "a") as file:
            rig, master = start(log, "--for", "0.7s", stdout=file, stderr=file)
        serve_to_the_end(rig, master)
        text = Path("kinds/plain.csv").read_text()
        assert master.wait() == 0 and text.count("time,device,data,event\n") == 1, (log, text)
        samples += rig.sent["strain"] if log in names else []
        assert samples_in("kinds/plain.csv", "strain") == samples and rig.sent["strain"], log


run_tests()
