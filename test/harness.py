# Starts the built program against instruments on a pseudo-terminal, and reads what it wrote.
import csv
import fcntl
import os
import select
import subprocess
import sys
import tempfile
import time
import tty

sys.path.insert(0, os.path.join(os.path.dirname(os.path.abspath(__file__)), "..", "demo"))
from instruments import Instruments, with_checksum

TABLE = """
slot 400ms
budget 200
baud 115200
device strain address=10 period=400ms reply=64 deadline=800ms
device flow   address=13 period=400ms reply=30 deadline=1s
device oven   address=3  period=800ms reply=4  deadline=2s
"""


# With no log, it's a probe.
def start_on(bus, log, *options, table=TABLE, **popen):
    # Each run has a file of its own, since another may still be reading the last.
    with tempfile.NamedTemporaryFile("w", dir=".", delete=False) as file:
        file.write(table)
    job = ["--log", log] if log else ["--probe"]
    command = [os.environ["PROGRAM"], file.name, "--bus", bus, *job, *options]
    return subprocess.Popen(command, **{"stdout": subprocess.PIPE, "stderr": subprocess.PIPE, **popen})


def start(log, *options, table=TABLE, waiting=b"", **popen):
    rig = Instruments(table)
    if waiting:
        tty.setraw(rig.far_end)
        assert os.write(rig.line, waiting) == len(waiting)
    return rig, start_on(rig.port, log, *options, table=table, **popen)


def wait_for_first_poll(rig):
    assert select.select([rig.line], [], [], 20)[0], "nothing was polled"


def finish(master, exit_code=0, message=""):
    output, errors = master.communicate(timeout=20)
    assert (master.returncode, errors.decode()) == (exit_code, message), (master.returncode, errors)
    return (output or b"").decode()


def rows_in(log, device):
    with open(log) as file:
        return [row for row in csv.DictReader(file) if row["device"] == device]


def samples_in(log, device):
    return [row["data"] for row in rows_in(log, device) if row["event"] == "sample"]


def modes_of(terminal):
    # tcgetattr doesn't show a speed that was set as a number.
    tcgets2 = 0x802C542A
    return fcntl.ioctl(terminal, tcgets2, bytes(44))


def serve_to_the_end(rig, master):
    give_up = time.monotonic() + 30
    while master.poll() is None and time.monotonic() < give_up:
        rig.serve(0.05)
