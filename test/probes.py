#!/usr/bin/env python3
# Probes instruments with the built program.
import os
import re
import select
import signal
import sys

sys.dont_write_bytecode = True
from harness import (
    delay_answers,
    finish,
    incomplete,
    is_reserved,
    run_tests,
    serve_to_the_end,
    start,
    wait_for_first_poll,
)

# Each device is given 299 ms, and all ten exchanges are within one slot's budget.
PROBED = """
slot 600ms
budget 200
baud 115200
answer 2ms
device quick address=1 period=600ms reply=1 deadline=2s
device oven  address=2 period=600ms reply=1 deadline=2s
"""


def a_probe_finds_the_slow_instrument():
    for delay, verdict, exit_code in (0.02, "ok", 0), (0.35, "too slow", 4):
        rig, master = start(None, "--verbose", table=PROBED)
        delay_answers(rig, {2: delay})
        serve_to_the_end(rig, master)
        output = finish(master, exit_code)
        line = r"5 of 5 answered, slowest (\d+)ms, given 299ms"
        found = re.fullmatch(f"quick: {line}: ok\noven: {line}: {verdict}\n", output)
        assert found and int(found[2]) >= 1000 * delay, output
        assert not is_reserved(rig.far_end)


def a_signal_cuts_a_probe_short():
    for kind in signal.SIGINT, signal.SIGTERM:
        rig, master = start(None, table=PROBED)
        rig.silent = {"oven"}

        # The first device's line comes while the probe goes on.
        while not select.select([master.stdout], [], [], 0)[0]:
            rig.serve(0.05)
        assert is_reserved(rig.far_end)
        master.send_signal(kind)
        assert re.fullmatch("quick: .*: ok\n", finish(master, 4))
        assert not is_reserved(rig.far_end)


def a_probe_fails_as_a_run_does():
    rig, master = start(None, table=PROBED)
    wait_for_first_poll(rig)
    rig.unplug()
    assert finish(master, 3, "buspoll: the bus was disconnected\n") == ""

    reader, closed_pipe = os.pipe()
    os.close(reader)
    full = os.open("/dev/full", os.O_WRONLY)
    for stdout, ending in (full, incomplete("the disk is full")), (closed_pipe, ()):
        rig, master = start(None, table=PROBED, stdout=stdout)
        serve_to_the_end(rig, master)
        finish(master, *ending)
        assert not is_reserved(rig.far_end)


def every_address_is_probed():
    devices = [f"device d{i} address={i} period=1h reply=200 deadline=2h" for i in range(256)]
    table = "\n".join(["slot 10s", "budget 300000", "baud 921600", *devices])
    rig, master = start(None, table=table)
    serve_to_the_end(rig, master)
    assert [line.split(":")[0] for line in finish(master).splitlines()] == list(rig.sent)
    assert all(len(sent) == 5 for sent in rig.sent.values())


run_tests()
