#!/usr/bin/env python3
# Checks the samples, flags and retries of the built program's runs.
import json
import os
import sys
import time
from datetime import datetime

sys.dont_write_bytecode = True
from harness import (
    delay_answers,
    finish,
    rows_in,
    run_tests,
    samples_in,
    serve_to_the_end,
    start,
    wait_for_first_poll,
    with_checksum,
)


def _seconds(row):
    return datetime.strptime(row["time"], "%Y-%m-%dT%H:%M:%S.%f%z").timestamp()


# Damages the replies to the requests with those numbers. Returns a list that gets each request's
# number, and when it came.
def _damage_replies(rig, numbers):
    answer, heard = rig.answer, []

    def answer_noisily(request):
        heard.append((request[2], time.time()))
        if request[2] in numbers:
            _, size = rig.devices[request[1]]
            frame = with_checksum(b"\x5a" + request[1:3] + bytes(size))
            os.write(rig.line, frame[:-1] + bytes([frame[-1] ^ 1]))
        else:
            answer(request)

    rig.answer = answer_noisily
    return heard


def a_device_goes_silent_and_recovers():
    rig, master = start("silent.csv", "--for", "4.2s", "--verbose")
    wait_for_first_poll(rig)
    rig.serve(1)
    rig.silent = {"flow"}
    rig.serve(2)
    rig.silent = set()
    rig.serve(1.5)
    records = [json.loads(line) for line in finish(master).splitlines()]
    assert {record["msg"] for record in records} == {"poll", "timeout", "stale", "recovered"}
    assert {record["device"] for record in records if record["msg"] != "poll"} == {"flow"}
    for device, sent in rig.sent.items():
        assert samples_in("silent.csv", device) == sent, device
    assert len(rig.sent["strain"]) == 11

    flow = rows_in("silent.csv", "flow")
    events = [row["event"] for row in flow]
    assert [event for event in events if event != "sample"] == ["stale", "recovered"], events
    flag = events.index("stale")
    assert 1000 <= round(1000 * (_seconds(flow[flag]) - _seconds(flow[flag - 1]))) <= 1400


def a_small_instrument_has_as_long_to_answer_as_a_large_one():
    table = """
slot 400ms
budget 1000
baud 115200
device temp  address=1 period=400ms reply=2   deadline=800ms
device scope address=2 period=400ms reply=500 deadline=800ms
"""
    rig, master = start("slow.csv", "--for", "1.55s", table=table)
    delay_answers(rig, {1: 0.03, 2: 0.03})
    wait_for_first_poll(rig)
    rig.serve(1.6)
    assert finish(master) == ""
    for device, sent in rig.sent.items():
        assert samples_in("slow.csv", device) == sent and len(sent) == 4, device


def a_slow_instrument_is_given_its_own_time():
    # Equal shares would give the oven a third of a second.
    table = """
slot 1s
budget 100
baud 115200
answer 100ms
device oven address=1 period=1s reply=2 deadline=2s answer=600ms
device a    address=2 period=1s reply=2 deadline=2s
device b    address=3 period=1s reply=2 deadline=2s
"""
    rig, master = start("own.csv", "--for", "1.95s", table=table)
    delay_answers(rig, {1: 0.5})
    rig.silent = {"a", "b"}
    wait_for_first_poll(rig)
    rig.serve(2)
    finish(master)
    assert samples_in("own.csv", "oven") == rig.sent["oven"] and len(rig.sent["oven"]) == 2


def a_damaged_reply_costs_a_flag_unless_it_is_retried():
    # The device is given all of a slot, so its retry needs all of the next.
    table = "slot 300ms\nbudget 20\nbaud 100000\ndevice a address=1 period=1.2s reply=10 deadline=1.8s"
    first = [("poll", 0, None), ("timeout", 4, None)]
    cases = [
        (["--retry"], [("poll", 5, 1), ("poll", 8, None)]),
        ([], [("stale", None, None), ("poll", 8, None), ("recovered", None, None)]),
    ]
    for options, rest in cases:
        log = f"noisy{len(options)}.csv"
        rig, master = start(log, "--for", "2.65s", "-v", *options, table=table)
        heard = _damage_replies(rig, {1})
        serve_to_the_end(rig, master)
        records = [json.loads(line) for line in finish(master).splitlines()]
        assert [(r["msg"], r.get("slot"), r.get("retry")) for r in records] == first + rest, records
        assert [number for number, _ in heard] == list(range(3 + len(options)))
        assert samples_in(log, "a") == rig.sent["a"]
        assert 0 <= heard[2][1] - [_seconds(row) for row in rows_in(log, "a") if row["data"]][1] < 0.25


def a_sample_has_the_time_of_its_request():
    table = "slot 1s\nbudget 20\nbaud 9600\ndevice slow address=1 period=1s reply=2 deadline=2s"
    rig, master = start("timed.csv", "--for", "1.9s", table=table)
    heard = delay_answers(rig, {1: 0.4})
    wait_for_first_poll(rig)
    rig.serve(2)
    assert finish(master) == ""
    times = [_seconds(row) for row in rows_in("timed.csv", "slow")]
    assert len(times) == len(heard) == 2
    assert all(0 <= heard_at - logged < 0.3 for logged, heard_at in zip(times, heard)), (times, heard)


def a_reply_that_was_waiting_is_not_a_sample_whatever_is_before_it():
    # Linux gives at most 4 KB of a terminal's input to each read.
    table = "slot 1s\nbudget 20\nbaud 9600\ndevice a address=1 period=1s reply=3 deadline=2s"
    waiting = bytes(9000) + with_checksum(b"\x5a\x01\x00old")
    rig, master = start("waiting.csv", "--for", "0.5s", table=table, waiting=waiting)
    wait_for_first_poll(rig)
    rig.serve(0.1)
    assert finish(master) == ""
    assert samples_in("waiting.csv", "a") == rig.sent["a"] != []


def an_unplugged_bus_ends_the_run():
    rig, master = start("unplugged.csv")
    wait_for_first_poll(rig)
    rig.serve(0.6)
    rig.unplug()
    finish(master, 3, "buspoll: the bus was disconnected\n")
    assert samples_in("unplugged.csv", "strain") == rig.sent["strain"] != []


run_tests()
