#!/usr/bin/env python3
# Runs the built program against instruments on a pseudo-terminal. The slots are long, so that a
# busy machine doesn't make it miss one.
import atexit
import fcntl
import json
import os
import re
import resource
import select
import signal
import struct
import sys
import termios
import time
from datetime import datetime
from pathlib import Path

sys.dont_write_bytecode = True
from harness import (
    TABLE,
    Instruments,
    delay_answers,
    finish,
    modes_of,
    needs_root,
    rows_in,
    run_tests,
    samples_in,
    serve_to_the_end,
    start,
    start_on,
    wait_for_first_poll,
    with_checksum,
)

NO_FOLDER = 'buspoll: can\'t write the log: "no/log.csv": no such file or folder\n'


def _seconds(row):
    return datetime.strptime(row["time"], "%Y-%m-%dT%H:%M:%S.%f%z").timestamp()


def a_device_goes_silent_and_recovers():
    rig, master = start("silent.csv", "--for", "4.2s", "--verbose")
    wait_for_first_poll(rig)
    rig.serve(1)
    rig.silent = {"flow"}
    rig.serve(2)
    rig.silent = set()
    rig.serve(1.5)
    records = [json.loads(line) for line in finish(master).splitlines()]
    assert {record["msg"] for record in records} == {"poll", "timeout", "stale", "recovered"}
    assert {record["device"] for record in records if record["msg"] != "poll"} == {"flow"}
    for device, sent in rig.sent.items():
        assert samples_in("silent.csv", device) == sent, device
    assert len(rig.sent["strain"]) == 11

    flow = rows_in("silent.csv", "flow")
    events = [row["event"] for row in flow]
    assert [event for event in events if event != "sample"] == ["stale", "recovered"], events
    flag = events.index("stale")
    assert 1000 <= round(1000 * (_seconds(flow[flag]) - _seconds(flow[flag - 1]))) <= 1400


def a_small_instrument_has_as_long_to_answer_as_a_large_one():
    table = """
slot 400ms
budget 1000
baud 115200
device temp  address=1 period=400ms reply=2   deadline=800ms
device scope address=2 period=400ms reply=500 deadline=800ms
"""
    rig, master = start("slow.csv", "--for", "1.55s", table=table)
    delay_answers(rig, {1: 0.03, 2: 0.03})
    wait_for_first_poll(rig)
    rig.serve(1.6)
    assert finish(master) == ""
    for device, sent in rig.sent.items():
        assert samples_in("slow.csv", device) == sent and len(sent) == 4, device


def a_slow_instrument_is_given_its_own_time():
    # Equal shares would give the oven a third of a second.
    table = """
slot 1s
budget 100
baud 115200
answer 100ms
device oven address=1 period=1s reply=2 deadline=2s answer=600ms
device a    address=2 period=1s reply=2 deadline=2s
device b    address=3 period=1s reply=2 deadline=2s
"""
    rig, master = start("own.csv", "--for", "1.95s", table=table)
    delay_answers(rig, {1: 0.5})
    rig.silent = {"a", "b"}
    wait_for_first_poll(rig)
    rig.serve(2)
    finish(master)
    assert samples_in("own.csv", "oven") == rig.sent["oven"] and len(rig.sent["oven"]) == 2


# Damages the replies to the requests with those numbers. Returns a list that gets each request's
# number, and when it came.
def _damage_replies(rig, numbers):
    answer, heard = rig.answer, []

    def answer_noisily(request):
        heard.append((request[2], time.time()))
        if request[2] in numbers:
            _, size = rig.devices[request[1]]
            frame = with_checksum(b"\x5a" + request[1:3] + bytes(size))
            os.write(rig.line, frame[:-1] + bytes([frame[-1] ^ 1]))
        else:
            answer(request)

    rig.answer = answer_noisily
    return heard


def a_damaged_reply_costs_a_flag_unless_it_is_retried():
    # The device is given all of a slot, so its retry needs all of the next.
    table = "slot 300ms\nbudget 20\nbaud 100000\ndevice a address=1 period=1.2s reply=10 deadline=1.8s"
    first = [("poll", 0, None), ("timeout", 4, None)]
    cases = [
        (["--retry"], [("poll", 5, 1), ("poll", 8, None)]),
        ([], [("stale", None, None), ("poll", 8, None), ("recovered", None, None)]),
    ]
    for options, rest in cases:
        log = f"noisy{len(options)}.csv"
        rig, master = start(log, "--for", "2.65s", "-v", *options, table=table)
        heard = _damage_replies(rig, {1})
        serve_to_the_end(rig, master)
        records = [json.loads(line) for line in finish(master).splitlines()]
        assert [(r["msg"], r.get("slot"), r.get("retry")) for r in records] == first + rest, records
        assert [number for number, _ in heard] == list(range(3 + len(options)))
        assert samples_in(log, "a") == rig.sent["a"]
        assert 0 <= heard[2][1] - [_seconds(row) for row in rows_in(log, "a") if row["data"]][1] < 0.25


def a_sample_has_the_time_of_its_request():
    table = "slot 1s\nbudget 20\nbaud 9600\ndevice slow address=1 period=1s reply=2 deadline=2s"
    rig, master = start("timed.csv", "--for", "1.9s", table=table)
    heard = delay_answers(rig, {1: 0.4})
    wait_for_first_poll(rig)
    rig.serve(2)
    assert finish(master) == ""
    times = [_seconds(row) for row in rows_in("timed.csv", "slow")]
    assert len(times) == len(heard) == 2
    assert all(0 <= heard_at - logged < 0.3 for logged, heard_at in zip(times, heard)), (times, heard)


def a_reply_that_was_waiting_is_not_a_sample_whatever_is_before_it():
    # Linux gives at most 4 KB of a terminal's input to each read.
    table = "slot 1s\nbudget 20\nbaud 9600\ndevice a address=1 period=1s reply=3 deadline=2s"
    waiting = bytes(9000) + with_checksum(b"\x5a\x01\x00old")
    rig, master = start("waiting.csv", "--for", "0.5s", table=table, waiting=waiting)
    wait_for_first_poll(rig)
    rig.serve(0.1)
    assert finish(master) == ""
    assert samples_in("waiting.csv", "a") == rig.sent["a"] != []


def _is_reserved(terminal):
    # Root can open a reserved port, so this asks Linux for the flag.
    tiocgexcl = 0x80045440
    return any(fcntl.ioctl(terminal, tiocgexcl, bytes(4)))


def the_port_is_reserved_and_set_up_before_the_first_poll():
    unused = Instruments(TABLE)
    assert not _is_reserved(unused.far_end)
    unused.unplug()

    rig, master = start("port.csv")
    wait_for_first_poll(rig)
    assert _is_reserved(rig.far_end)

    inputs, outputs, control, local, *speeds = struct.unpack("4I20x2I", modes_of(rig.far_end))
    assert (inputs, outputs, local, speeds) == (0, 0, 0, [115200, 115200])
    assert control & (termios.CSTOPB | termios.CRTSCTS) == 0
    master.terminate()
    finish(master)


def the_port_is_given_back_after_a_run():
    for log, ending in [("free.csv", ()), ("no/log.csv", (2, NO_FOLDER))]:
        rig, master = start(log, "--for", "0.1s")
        finish(master, *ending)
        assert not _is_reserved(rig.far_end), log


def _in_use(bus):
    return 2, f"buspoll: can't use the bus {bus}: it's in use\n"


@needs_root
def a_second_run_is_refused_and_the_first_goes_on():
    rig, first = start("first.csv", "--for", "1.55s")
    wait_for_first_poll(rig)
    rig.serve(0.2)
    second = start_on(rig.port, "second.csv", "--for", "1s")
    rig.serve(1.4)
    assert finish(second, *_in_use(rig.port)) == ""
    assert not os.path.exists("second.csv")
    assert finish(first) == ""
    assert samples_in("first.csv", "strain") == rig.sent["strain"] and len(rig.sent["strain"]) == 4


def _unread_bytes(terminal):
    # The select makes Linux deliver what's on its way.
    select.select([terminal], [], [], 0)
    return struct.unpack("i", fcntl.ioctl(terminal, termios.FIONREAD, bytes(4)))[0]


@needs_root
def a_refused_run_changes_nothing_whatever_it_calls_the_port():
    rig, first = start("held.csv")
    wait_for_first_poll(rig)

    # With the first run paused, any change to the port is the second's.
    atexit.register(first.kill)
    first.send_signal(signal.SIGSTOP)
    os.waitpid(first.pid, os.WUNTRACED)
    os.write(rig.line, b"the first run's")
    Path("old.csv").write_text("time,device,data,event\na row cut short")

    def state():
        port = modes_of(rig.far_end), _is_reserved(rig.far_end), _unread_bytes(rig.far_end)
        logs = {log.name: log.read_bytes() for log in Path().glob("*.csv")}
        return port, _unread_bytes(rig.line), logs

    def make_it_the_terminal():
        os.setsid()
        fcntl.ioctl(rig.far_end, termios.TIOCSCTTY, 0)

    os.symlink(rig.port, "link")
    os.symlink("link", "link to link")
    os.symlink(os.path.dirname(rig.port), "ports")
    names = [rig.port, "link", "./link to link", f"ports/{os.path.basename(rig.port)}"]
    names.append(f"/proc/{os.getpid()}/fd/{rig.far_end}")
    cases = [(name, None, _in_use(name)) for name in names]
    is_own = "buspoll: can't use the bus /dev/tty: it can't be reserved: access is denied\n"
    cases.append(("/dev/tty", make_it_the_terminal, (2, is_own)))

    before, slower = state(), TABLE.replace("115200", "57600")
    for bus, set_up, ending in cases:
        for log in "new.csv", "old.csv", "held.csv":
            second = start_on(bus, log, "--for", "1s", table=slower, preexec_fn=set_up)
            assert finish(second, *ending) == ""
            assert state() == before, (bus, log)


@needs_root
def one_of_the_runs_that_start_together_polls():
    table = "slot 1h\nbudget 20\nbaud 9600\ndevice a address=1 period=1h reply=2 deadline=2h"
    for attempt in range(10):
        rig = Instruments(table)
        logs = [f"together{attempt}_{i}.csv" for i in range(2 + attempt % 3)]
        runs = [start_on(rig.port, log, "--for", "30s", table=table) for log in logs]
        give_up = time.monotonic() + 20
        while sum(run.poll() is None for run in runs) > 1:
            assert time.monotonic() < give_up, "several runs are polling"
            time.sleep(0.01)
        wait_for_first_poll(rig)
        rig.serve(0.05)
        for log, run in zip(logs, runs):
            if run.poll() is None:
                run.terminate()
                finish(run)
                assert samples_in(log, "a") == rig.sent["a"]
            else:
                finish(run, *_in_use(rig.port))
                assert not os.path.exists(log)
        assert len(rig.sent["a"]) == 1


@needs_root
def the_next_run_can_start_however_the_last_ended():
    rig = Instruments(TABLE)
    for kind, exit_code in (signal.SIGKILL, -signal.SIGKILL), (signal.SIGTERM, 0):
        master = start_on(rig.port, "next.csv", "--for", "30s")
        wait_for_first_poll(rig)
        master.send_signal(kind)
        finish(master, exit_code)
        rig.serve(0.05)
    finish(start_on(rig.port, "no/log.csv", "--for", "0.1s"), 2, NO_FOLDER)
    for _ in range(2):
        finish(start_on(rig.port, "next.csv", "--for", "0.1s"))


def a_run_only_hinders_other_runs_on_its_port():
    rig, master = start("one.csv", "--for", "30s")
    wait_for_first_poll(rig)
    other_rig, other = start("other.csv", "--for", "30s")
    wait_for_first_poll(other_rig)
    other.terminate()
    finish(other)
    assert "The plan repeats" in finish(start_on(rig.port, "dry.csv", "--dry-run"))

    # Another program's flock isn't in the way of this run's lock, so neither stops the other.
    fcntl.flock(rig.far_end, fcntl.LOCK_EX | fcntl.LOCK_NB)
    master.terminate()
    finish(master)


def a_signal_loses_no_sample():
    for kind in signal.SIGINT, signal.SIGTERM:
        rig, master = start(f"{kind.name}.csv")
        wait_for_first_poll(rig)
        rig.serve(0.6)
        master.send_signal(kind)
        assert finish(master) == ""
        assert samples_in(f"{kind.name}.csv", "strain") == rig.sent["strain"] != []


def a_signal_lets_the_poll_that_is_under_way_finish():
    table = "slot 4s\nbudget 20\nbaud 9600\ndevice slow address=1 period=4s reply=2 deadline=8s"
    rig, master = start("under_way.csv", table=table)
    wait_for_first_poll(rig)
    master.terminate()
    time.sleep(0.2)
    rig.serve(0.1)
    assert finish(master) == ""
    assert samples_in("under_way.csv", "slow") == rig.sent["slow"] != []


def a_last_write_that_fails_is_not_a_normal_stop():
    os.mkdir("gone")
    rig, master = start("gone/log.csv")
    wait_for_first_poll(rig)
    os.rename("gone", "moved")
    master.terminate()
    rig.serve(0.3)
    finish(master, 3, 'buspoll: samples were lost: "gone/log.csv": no such file or folder\n')


def an_unplugged_bus_ends_the_run():
    rig, master = start("unplugged.csv")
    wait_for_first_poll(rig)
    rig.serve(0.6)
    rig.unplug()
    finish(master, 3, "buspoll: the bus was disconnected\n")
    assert samples_in("unplugged.csv", "strain") == rig.sent["strain"] != []


def _incomplete(reason):
    return 3, f'buspoll: the output is incomplete: "standard output": {reason}\n'


def records_that_are_lost_fail_the_run_and_cost_no_sample():
    with open("/dev/full", "w") as full:
        rig, master = start("full.csv", "--verbose", "--for", "1.15s", stdout=full)
    wait_for_first_poll(rig)
    rig.serve(1.2)
    finish(master, *_incomplete("the disk is full"))
    assert samples_in("full.csv", "strain") == rig.sent["strain"] and len(rig.sent["strain"]) == 3


def only_an_output_that_fails_changes_the_exit_code():
    def closed(ends):
        os.close(ends[0])
        return {"stdout": ends[1]}

    def unread_pipe():
        _, writer = os.pipe()
        os.write(writer, bytes(fcntl.fcntl(writer, fcntl.F_GETPIPE_SZ)))
        return {"stdout": writer}

    def file_that_fills():
        # There's room for one record and part of the next.
        file = os.open("records", os.O_WRONLY | os.O_CREAT)
        os.write(file, bytes(99_850))
        limit = resource.RLIMIT_FSIZE, (100_000, 100_000)
        return {"stdout": file, "preexec_fn": lambda: resource.setrlimit(*limit)}

    full = {"stdout": os.open("/dev/full", os.O_WRONLY)}
    error = _incomplete("the system reported an error")
    cases = [
        (["-v"], full, _incomplete("the disk is full")),
        (["-v"], file_that_fills(), _incomplete("it's too large")),
        (["-v"], closed(os.openpty()), error),
        (["-v"], {"preexec_fn": lambda: os.close(1)}, error),
        (["-v"], closed(os.pipe()), ()),
        (["-v"], unread_pipe(), ()),
        ([], full, ()),
    ]
    for i, (options, output, ending) in enumerate(cases):
        rig, master = start(f"output{i}.csv", "--for", "30s", *options, **output)
        while len(rig.sent["strain"]) < 2:
            wait_for_first_poll(rig)
            rig.serve(0.1)
        master.terminate()
        while master.poll() is None:
            rig.serve(0.1)
        finish(master, *ending)
        assert samples_in(f"output{i}.csv", "strain") == rig.sent["strain"], i


def a_failure_of_the_bus_or_the_log_is_reported_before_one_of_the_output():
    os.mkdir("lost")
    no_bus = "buspoll: the bus was disconnected\n"
    no_log = 'buspoll: samples were lost: "lost/log.csv": no such file or folder\n'
    for log, message in ("bus.csv", no_bus), ("lost/log.csv", no_log):
        with open("/dev/full", "w") as full:
            rig, master = start(log, "-v", "--for", "30s", stdout=full)
        wait_for_first_poll(rig)
        rig.serve(0.3)
        if log == "bus.csv":
            rig.unplug()
        else:
            os.rename("lost", "found")
        finish(master, 3, message)


def a_run_that_cannot_begin_sends_nothing():
    for log, options, ending in [("no/log.csv", [], (2, NO_FOLDER)), ("dry.csv", ["--dry-run"], ())]:
        rig, master = start(log, *options)
        finish(master, *ending)
        assert not select.select([rig.line], [], [], 0)[0] and not os.path.exists(log)


def a_bus_that_is_not_a_port_is_refused_and_no_file_is_made():
    Path("notes.txt").write_text("not a port\n")
    reasons = {"ttyNone": "no such file or folder", "notes.txt": "it isn't a serial port"}
    for bus, reason in reasons.items():
        runs = [start_on(bus, "samples.log", "--for", "1s", *more) for more in ([], ["--retry"])]
        for master in *runs, start_on(bus, None):
            assert finish(master, 2, f"buspoll: can't use the bus {bus}: {reason}\n") == ""
    assert not os.path.exists("ttyNone") and not os.path.exists("samples.log")
    assert Path("notes.txt").read_text() == "not a port\n"


def every_address_is_polled_though_nobody_reads_the_output():
    # The long names fill the output's pipe in the first slot.
    names = [f"{'d' * 800}{i}" for i in range(256)]
    devices = [f"device {names[i]} address={i} period=4s reply=200 deadline=6s" for i in range(256)]
    table = "\n".join(["slot 2s", "budget 30000", "baud 921600", *devices])
    rig, master = start("all.csv", "--for", "3.9s", "--verbose", table=table)
    wait_for_first_poll(rig)
    rig.serve(4)
    assert all(len(sent) == 1 for sent in rig.sent.values())
    master.wait(timeout=20)
    finish(master)


# Each device is given 299 ms, and all ten exchanges are within one slot's budget.
PROBED = """
slot 600ms
budget 200
baud 115200
answer 2ms
device quick address=1 period=600ms reply=1 deadline=2s
device oven  address=2 period=600ms reply=1 deadline=2s
"""


def a_probe_finds_the_slow_instrument():
    for delay, verdict, exit_code in (0.02, "ok", 0), (0.35, "too slow", 4):
        rig, master = start(None, "--verbose", table=PROBED)
        delay_answers(rig, {2: delay})
        serve_to_the_end(rig, master)
        output = finish(master, exit_code)
        line = r"5 of 5 answered, slowest (\d+)ms, given 299ms"
        found = re.fullmatch(f"quick: {line}: ok\noven: {line}: {verdict}\n", output)
        assert found and int(found[2]) >= 1000 * delay, output
        assert not _is_reserved(rig.far_end)


def a_signal_cuts_a_probe_short():
    for kind in signal.SIGINT, signal.SIGTERM:
        rig, master = start(None, table=PROBED)
        rig.silent = {"oven"}

        # The first device's line comes while the probe goes on.
        while not select.select([master.stdout], [], [], 0)[0]:
            rig.serve(0.05)
        assert _is_reserved(rig.far_end)
        master.send_signal(kind)
        assert re.fullmatch("quick: .*: ok\n", finish(master, 4))
        assert not _is_reserved(rig.far_end)


def a_probe_fails_as_a_run_does():
    rig, master = start(None, table=PROBED)
    wait_for_first_poll(rig)
    rig.unplug()
    assert finish(master, 3, "buspoll: the bus was disconnected\n") == ""

    reader, closed_pipe = os.pipe()
    os.close(reader)
    full = os.open("/dev/full", os.O_WRONLY)
    for stdout, ending in (full, _incomplete("the disk is full")), (closed_pipe, ()):
        rig, master = start(None, table=PROBED, stdout=stdout)
        serve_to_the_end(rig, master)
        finish(master, *ending)
        assert not _is_reserved(rig.far_end)


def every_address_is_probed():
    devices = [f"device d{i} address={i} period=1h reply=200 deadline=2h" for i in range(256)]
    table = "\n".join(["slot 10s", "budget 300000", "baud 921600", *devices])
    rig, master = start(None, table=table)
    serve_to_the_end(rig, master)
    assert [line.split(":")[0] for line in finish(master).splitlines()] == list(rig.sent)
    assert all(len(sent) == 5 for sent in rig.sent.values())


@needs_root
def a_probe_and_a_run_keep_each_other_out():
    for first_log, second_log in (None, "kept_out.csv"), ("holder.csv", None), (None, None):
        rig, first = start(first_log)
        wait_for_first_poll(rig)
        assert finish(start_on(rig.port, second_log), *_in_use(rig.port)) == ""
        first.terminate()
        finish(first, 0 if first_log else 4)
    assert not os.path.exists("kept_out.csv")


run_tests()
