#!/usr/bin/env python3
# Checks how the built program opens its port, keeps others off it and gives it back.
import atexit
import fcntl
import os
import select
import signal
import struct
import sys
import termios
import time
from pathlib import Path

sys.dont_write_bytecode = True
from harness import (
    TABLE,
    Instruments,
    finish,
    in_use,
    is_reserved,
    modes_of,
    needs_root,
    run_tests,
    samples_in,
    start,
    start_on,
    wait_for_first_poll,
)

NO_FOLDER = 'buspoll: can\'t write the log: "no/log.csv": no such file or folder\n'


def _unread_bytes(terminal):
    # The select makes Linux deliver what's on its way.
    select.select([terminal], [], [], 0)
    return struct.unpack("i", fcntl.ioctl(terminal, termios.FIONREAD, bytes(4)))[0]


def the_port_is_reserved_and_set_up_before_the_first_poll():
    unused = Instruments(TABLE)
    assert not is_reserved(unused.far_end)
    unused.unplug()

    rig, master = start("port.csv")
    wait_for_first_poll(rig)
    assert is_reserved(rig.far_end)

    inputs, outputs, control, local, *speeds = struct.unpack("4I20x2I", modes_of(rig.far_end))
    assert (inputs, outputs, local, speeds) == (0, 0, 0, [115200, 115200])
    assert control & (termios.CSTOPB | termios.CRTSCTS) == 0
    master.terminate()
    finish(master)


def the_port_is_given_back_after_a_run():
    for log, ending in [("free.csv", ()), ("no/log.csv", (2, NO_FOLDER))]:
        rig, master = start(log, "--for", "0.1s")
        finish(master, *ending)
        assert not is_reserved(rig.far_end), log


def a_run_that_cannot_begin_sends_nothing():
    for log, options, ending in [("no/log.csv", [], (2, NO_FOLDER)), ("dry.csv", ["--dry-run"], ())]:
        rig, master = start(log, *options)
        finish(master, *ending)
        assert not select.select([rig.line], [], [], 0)[0] and not os.path.exists(log)


def a_bus_that_is_not_a_port_is_refused_and_no_file_is_made():
    Path("notes.txt").write_text("not a port\n")
    reasons = {"ttyNone": "no such file or folder", "notes.txt": "it isn't a serial port"}
    for bus, reason in reasons.items():
        runs = [start_on(bus, "samples.log", "--for", "1s", *more) for more in ([], ["--retry"])]
        for master in *runs, start_on(bus, None):
            assert finish(master, 2, f"buspoll: can't use the bus {bus}: {reason}\n") == ""
    assert not os.path.exists("ttyNone") and not os.path.exists("samples.log")
    assert Path("notes.txt").read_text() == "not a port\n"


def a_run_only_hinders_other_runs_on_its_port():
    rig, master = start("one.csv", "--for", "30s")
    wait_for_first_poll(rig)
    other_rig, other = start("other.csv", "--for", "30s")
    wait_for_first_poll(other_rig)
    other.terminate()
    finish(other)
    assert "The plan repeats" in finish(start_on(rig.port, "dry.csv", "--dry-run"))

    # Another program's flock isn't in the way of this run's lock, so neither stops the other.
    fcntl.flock(rig.far_end, fcntl.LOCK_EX | fcntl.LOCK_NB)
    master.terminate()
    finish(master)


@needs_root
def a_second_run_is_refused_and_the_first_goes_on():
    rig, first = start("first.csv", "--for", "1.55s")
    wait_for_first_poll(rig)
    rig.serve(0.2)
    second = start_on(rig.port, "second.csv", "--for", "1s")
    rig.serve(1.4)
    assert finish(second, *in_use(rig.port)) == ""
    assert not os.path.exists("second.csv")
    assert finish(first) == ""
    assert samples_in("first.csv", "strain") == rig.sent["strain"] and len(rig.sent["strain"]) == 4


@needs_root
def a_refused_run_changes_nothing_whatever_it_calls_the_port():
    rig, first = start("held.csv")
    wait_for_first_poll(rig)

    # With the first run paused, any change to the port is the second's.
    atexit.register(first.kill)
    first.send_signal(signal.SIGSTOP)
    os.waitpid(first.pid, os.WUNTRACED)
    os.write(rig.line, b"the first run's")
    Path("old.csv").write_text("time,device,data,event\na row cut short")

    def state():
        port = modes_of(rig.far_end), is_reserved(rig.far_end), _unread_bytes(rig.far_end)
        logs = {log.name: log.read_bytes() for log in Path().glob("*.csv")}
        return port, _unread_bytes(rig.line), logs

    def make_it_the_terminal():
        os.setsid()
        fcntl.ioctl(rig.far_end, termios.TIOCSCTTY, 0)

    os.symlink(rig.port, "link")
    os.symlink("link", "link to link")
    os.symlink(os.path.dirname(rig.port), "ports")
    names = [rig.port, "link", "./link to link", f"ports/{os.path.basename(rig.port)}"]
    names.append(f"/proc/{os.getpid()}/fd/{rig.far_end}")
    cases = [(name, None, in_use(name)) for name in names]
    is_own = "buspoll: can't use the bus /dev/tty: it can't be reserved: access is denied\n"
    cases.append(("/dev/tty", make_it_the_terminal, (2, is_own)))

    before, slower = state(), TABLE.replace("115200", "57600")
    for bus, set_up, ending in cases:
        for log in "new.csv", "old.csv", "held.csv":
            second = start_on(bus, log, "--for", "1s", table=slower, preexec_fn=set_up)
            assert finish(second, *ending) == ""
            assert state() == before, (bus, log)


@needs_root
def one_of_the_runs_that_start_together_polls():
    table = "slot 1h\nbudget 20\nbaud 9600\ndevice a address=1 period=1h reply=2 deadline=2h"
    for attempt in range(10):
        rig = Instruments(table)
        logs = [f"together{attempt}_{i}.csv" for i in range(2 + attempt % 3)]
        runs = [start_on(rig.port, log, "--for", "30s", table=table) for log in logs]
        give_up = time.monotonic() + 20
        while sum(run.poll() is None for run in runs) > 1:
            assert time.monotonic() < give_up, "several runs are polling"
            time.sleep(0.01)
        wait_for_first_poll(rig)
        rig.serve(0.05)
        for log, run in zip(logs, runs):
            if run.poll() is None:
                run.terminate()
                finish(run)
                assert samples_in(log, "a") == rig.sent["a"]
            else:
                finish(run, *in_use(rig.port))
                assert not os.path.exists(log)
        assert len(rig.sent["a"]) == 1


@needs_root
def the_next_run_can_start_however_the_last_ended():
    rig = Instruments(TABLE)
    for kind, exit_code in (signal.SIGKILL, -signal.SIGKILL), (signal.SIGTERM, 0):
        master = start_on(rig.port, "next.csv", "--for", "30s")
        wait_for_first_poll(rig)
        master.send_signal(kind)
        finish(master, exit_code)
        rig.serve(0.05)
    finish(start_on(rig.port, "no/log.csv", "--for", "0.1s"), 2, NO_FOLDER)
    for _ in range(2):
        finish(start_on(rig.port, "next.csv", "--for", "0.1s"))


@needs_root
def a_probe_and_a_run_keep_each_other_out():
    for first_log, second_log in (None, "kept_out.csv"), ("holder.csv", None), (None, None):
        rig, first = start(first_log)
        wait_for_first_poll(rig)
        assert finish(start_on(rig.port, second_log), *in_use(rig.port)) == ""
        first.terminate()
        finish(first, 0 if first_log else 4)
    assert not os.path.exists("kept_out.csv")


run_tests()
