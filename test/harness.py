# Starts the built program against instruments on a pseudo-terminal, and reads what it wrote.
import ast
import csv
import fcntl
import os
import select
import subprocess
import sys
import tempfile
import time
import tty
from pathlib import Path

sys.path.insert(0, os.path.join(os.path.dirname(os.path.abspath(__file__)), "..", "demo"))
from instruments import Instruments, with_checksum

# The slots are long, so that a busy machine doesn't make the program miss one.
TABLE = """
slot 400ms
budget 200
baud 115200
device strain address=10 period=400ms reply=64 deadline=800ms
device flow   address=13 period=400ms reply=30 deadline=1s
device oven   address=3  period=800ms reply=4  deadline=2s
"""


# With no log, it's a probe.
def start_on(bus, log, *options, table=TABLE, **popen):
    # Each run has a file of its own, since another may still be reading the last.
    with tempfile.NamedTemporaryFile("w", dir=".", delete=False) as file:
        file.write(table)
    job = ["--log", log] if log else ["--probe"]
    command = [os.environ["PROGRAM"], file.name, "--bus", bus, *job, *options]
    return subprocess.Popen(command, **{"stdout": subprocess.PIPE, "stderr": subprocess.PIPE, **popen})


def start(log, *options, table=TABLE, waiting=b"", **popen):
    rig = Instruments(table)
    if waiting:
        tty.setraw(rig.far_end)
        assert os.write(rig.line, waiting) == len(waiting)
    return rig, start_on(rig.port, log, *options, table=table, **popen)


def wait_for_first_poll(rig):
    assert select.select([rig.line], [], [], 20)[0], "nothing was polled"


def finish(master, exit_code=0, message=""):
    output, errors = master.communicate(timeout=20)
    assert (master.returncode, errors.decode()) == (exit_code, message), (master.returncode, errors)
    return (output or b"").decode()


def in_use(bus):
    return 2, f"buspoll: can't use the bus {bus}: it's in use\n"


def incomplete(reason):
    return 3, f'buspoll: the output is incomplete: "standard output": {reason}\n'


def rows_in(log, device):
    with open(log) as file:
        return [row for row in csv.DictReader(file) if row["device"] == device]


def samples_in(log, device):
    return [row["data"] for row in rows_in(log, device) if row["event"] == "sample"]


def modes_of(terminal):
    # tcgetattr doesn't show a speed that was set as a number.
    tcgets2 = 0x802C542A
    return fcntl.ioctl(terminal, tcgets2, bytes(44))


def is_reserved(terminal):
    # Root can open a reserved port, so this asks Linux for the flag.
    tiocgexcl = 0x80045440
    return any(fcntl.ioctl(terminal, tiocgexcl, bytes(4)))


def serve_to_the_end(rig, master):
    give_up = time.monotonic() + 30
    while master.poll() is None and time.monotonic() < give_up:
        rig.serve(0.05)


# Makes the devices at those addresses slow. Returns a list that gets the time of each request.
def delay_answers(rig, seconds_by_address):
    answer, heard = rig.answer, []

    def answer_slowly(request):
        heard.append(time.time())
        time.sleep(seconds_by_address.get(request[1], 0))
        answer(request)

    rig.answer = answer_slowly
    return heard


# The system keeps other users from opening a reserved port, with a reason of its own.
def needs_root(test):
    return test if os.geteuid() == 0 else lambda: print("  skipped, since it needs root")


# Runs every function of the script, unless its name begins with an underscore. The names come from
# the script's text, so a test that's written below this call fails, and isn't skipped.
def run_tests():
    script = sys.modules["__main__"]
    items = ast.parse(Path(script.__file__).read_text()).body
    names = [item.name for item in items if isinstance(item, ast.FunctionDef)]
    assert len(set(names)) == len(names), "two functions have the same name"
    for name in names:
        if not name.startswith("_"):
            print(name, flush=True)
            getattr(script, name)()
