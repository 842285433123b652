#!/usr/bin/env python3
# Runs the built program with a standard output that fails or has stalled.
import atexit
import contextlib
import csv
import fcntl
import itertools
import os
import resource
import signal
import socket
import subprocess
import sys
import termios

sys.dont_write_bytecode = True
from harness import (
    finish,
    incomplete,
    run_tests,
    samples_in,
    serve_to_the_end,
    start,
    wait_for_first_poll,
)

HALF_PRINTED = 3, "buspoll: the output is incomplete: a record was left half printed\n"


# The records of its first slot are more than a terminal, a pipe or a small socket holds.
def _talkative_table(name_size):
    names = [f"{'d' * name_size}{i}" for i in range(100)]
    devices = [f"device {names[i]} address={i} period=8s reply=2 deadline=1m" for i in range(100)]
    return "\n".join(["slot 8s", "budget 2000", "baud 921600", *devices])


# The other end has to be closed.
def _read_rest(reader):
    rest = b""
    with contextlib.suppress(OSError):
        while more := os.read(reader, 65536):
            rest += more
    return rest


def records_that_are_lost_fail_the_run_and_cost_no_sample():
    with open("/dev/full", "w") as full:
        rig, master = start("full.csv", "--verbose", "--for", "1.15s", stdout=full)
    wait_for_first_poll(rig)
    rig.serve(1.2)
    finish(master, *incomplete("the disk is full"))
    assert samples_in("full.csv", "strain") == rig.sent["strain"] and len(rig.sent["strain"]) == 3


def only_an_output_that_fails_changes_the_exit_code():
    def closed(ends):
        os.close(ends[0])
        return {"stdout": ends[1]}

    def unread_pipe():
        _, writer = os.pipe()
        os.write(writer, bytes(fcntl.fcntl(writer, fcntl.F_GETPIPE_SZ)))
        return {"stdout": writer}

    def file_that_fills():
        # There's room for one record and part of the next.
        file = os.open("records", os.O_WRONLY | os.O_CREAT)
        os.write(file, bytes(99_850))
        limit = resource.RLIMIT_FSIZE, (100_000, 100_000)
        return {"stdout": file, "preexec_fn": lambda: resource.setrlimit(*limit)}

    full = {"stdout": os.open("/dev/full", os.O_WRONLY)}
    error = incomplete("the system reported an error")
    cases = [
        (["-v"], full, incomplete("the disk is full")),
        (["-v"], file_that_fills(), incomplete("it's too large")),
        (["-v"], closed(os.openpty()), error),
        (["-v"], {"preexec_fn": lambda: os.close(1)}, error),
        (["-v"], closed(os.pipe()), ()),
        (["-v"], unread_pipe(), ()),
        ([], full, ()),
    ]
    for i, (options, output, ending) in enumerate(cases):
        rig, master = start(f"output{i}.csv", "--for", "30s", *options, **output)
        while len(rig.sent["strain"]) < 2:
            wait_for_first_poll(rig)
            rig.serve(0.1)
        master.terminate()
        while master.poll() is None:
            rig.serve(0.1)
        finish(master, *ending)
        assert samples_in(f"output{i}.csv", "strain") == rig.sent["strain"], i


def a_failure_of_the_bus_or_the_log_is_reported_before_one_of_the_output():
    os.mkdir("lost")
    no_bus = "buspoll: the bus was disconnected\n"
    no_log = 'buspoll: samples were lost: "lost/log.csv": no such file or folder\n'
    for log, message in ("bus.csv", no_bus), ("lost/log.csv", no_log):
        with open("/dev/full", "w") as full:
            rig, master = start(log, "-v", "--for", "30s", stdout=full)
        wait_for_first_poll(rig)
        rig.serve(0.3)
        if log == "bus.csv":
            rig.unplug()
        else:
            os.rename("lost", "found")
        finish(master, 3, message)


def every_address_is_polled_though_nobody_reads_the_output():
    # The long names fill the output's pipe in the first slot.
    names = [f"{'d' * 800}{i}" for i in range(256)]
    devices = [f"device {names[i]} address={i} period=4s reply=200 deadline=6s" for i in range(256)]
    table = "\n".join(["slot 2s", "budget 30000", "baud 921600", *devices])
    rig, master = start("all.csv", "--for", "3.9s", "--verbose", table=table)
    wait_for_first_poll(rig)
    rig.serve(4)
    assert all(len(sent) == 1 for sent in rig.sent.values())
    master.wait(timeout=20)
    finish(master)


def a_stop_with_a_terminal_that_has_stopped_reading_has_a_known_exit_code():
    reader, terminal = os.openpty()
    rig, master = start("unread.csv", "-v", "--for", "1s", table=_talkative_table(800), stdout=terminal)
    serve_to_the_end(rig, master)
    os.close(terminal)
    finish(master, *(() if _read_rest(reader).endswith(b"\n") else HALF_PRINTED))


def whatever_has_stopped_reading_a_stop_ends_the_run_and_says_if_a_record_was_cut():
    def paused_terminal():
        reader, terminal = os.openpty()
        termios.tcflow(terminal, termios.TCOOFF)
        return reader, terminal

    def small_socket():
        ends = socket.socketpair()
        ends[1].setsockopt(socket.SOL_SOCKET, socket.SO_SNDBUF, 4096)
        return [end.detach() for end in ends]

    # A stalled link holds up standard error too. The runs go on together, since each stop is slow.
    outputs = os.openpty, paused_terminal, os.pipe, small_socket
    cases = itertools.product(outputs, [False, True], [None, signal.SIGTERM])
    runs = []
    for i, (make_output, has_errors_too, kind) in enumerate(cases):
        reader, writer = make_output()
        options = ["-v"] if kind else ["-v", "--for", "3s"]
        errors = writer if has_errors_too else subprocess.PIPE
        table = _talkative_table(700 + 13 * i)
        rig, master = start(f"stalled{i}.csv", *options, table=table, stdout=writer, stderr=errors)
        atexit.register(master.kill)
        while not all(rig.sent.values()) and master.poll() is None:
            rig.serve(0.05)
        if kind:
            master.send_signal(kind)
        runs.append((rig, master, reader, writer))

    for i, (rig, master, reader, writer) in enumerate(runs):
        errors = master.communicate(timeout=20)[1]
        os.close(writer)
        rest = _read_rest(reader)
        exit_code, message = (0, "") if rest[-1:] in (b"", b"\n") else HALF_PRINTED
        assert master.returncode == exit_code, (i, master.returncode, errors, rest[-100:])
        assert errors is None or errors.decode() == message, (i, errors)
        with open(f"stalled{i}.csv") as log:
            logged = [(row["device"], [row["data"]]) for row in csv.DictReader(log)]
        assert dict(logged) == rig.sent and len(logged) == 100, i


run_tests()
