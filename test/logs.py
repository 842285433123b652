#!/usr/bin/env python3
# Gives the built program every kind of file as its log.
import os
import select
import socket
import sys
from pathlib import Path

sys.dont_write_bytecode = True
from harness import (
    TABLE,
    Instruments,
    finish,
    modes_of,
    run_tests,
    samples_in,
    serve_to_the_end,
    start,
    start_on,
)


def _not_plain(log):
    return 2, f"buspoll: the log {log} isn't a plain file\n"


def a_stream_is_refused_as_the_log():
    _, writer = os.pipe()
    for log in f"/dev/fd/{writer}", "/dev/stdout":
        _, master = start(log, "-v", "--for", "1s", pass_fds=[writer])
        assert finish(master, *_not_plain(log)) == ""


def every_kind_of_log_gets_one_header_or_is_refused_with_nothing_touched():
    os.makedirs("kinds/folder")
    os.mkfifo("kinds/pipe")
    socket.socket(socket.AF_UNIX).bind("kinds/socket")
    terminal = os.ttyname(os.openpty()[1])
    others = [os.path.abspath(f"kinds/{name}") for name in ("folder", "pipe", "socket")]
    others += ["/dev/zero", "/dev/stdout", "/dev/stderr", terminal]
    for i, target in enumerate([*others, "/dev/null"]):
        os.symlink(target, f"kinds/link{i}")
        others.append(f"kinds/link{i}")

    rig = Instruments(TABLE)
    before = modes_of(rig.far_end), sorted(os.listdir("kinds"))
    for log in others:
        assert finish(start_on(rig.port, log, "--for", "0.1s"), *_not_plain(log)) == ""
        assert (modes_of(rig.far_end), sorted(os.listdir("kinds"))) == before, log
        assert not select.select([rig.line], [], [], 0)[0], log

    # The limits in package.stet don't let a link lead to a folder that it's in.
    os.symlink(".", "kinds/up")
    master = start_on(rig.port, "kinds/up", "--for", "0.1s")
    assert master.communicate(timeout=20)[1].endswith(b'buspoll: "kinds/up": access is denied\n')
    assert master.returncode == 2 and modes_of(rig.far_end) == before[0]

    # Each of these names leads to the one plain file, and each run writes to it more than once.
    os.symlink("plain.csv", "kinds/link")
    names = ["kinds/plain.csv", "kinds/link", "/dev/stdout", "/dev/stderr", "/dev//stderr"]
    names += [f"{folder}/{number}" for folder in ("/dev/fd", "/proc/self/fd") for number in (1, 2)]
    samples = []
    for log in [*names, "/dev/null"]:
        with open("kinds/plain.csv", "a") as file:
            rig, master = start(log, "--for", "0.7s", stdout=file, stderr=file)
        serve_to_the_end(rig, master)
        text = Path("kinds/plain.csv").read_text()
        assert master.wait() == 0 and text.count("time,device,data,event\n") == 1, (log, text)
        samples += rig.sent["strain"] if log in names else []
        assert samples_in("kinds/plain.csv", "strain") == samples and rig.sent["strain"], log


run_tests()
