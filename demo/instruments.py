"""Plays a slot table's instruments on a pseudo-terminal, for trying buspoll with no rig.

    python3 demo/instruments.py TABLE SECONDS [SILENT_DEVICE...]

Prints the port's path, and answers for that many seconds.
"""
import os
import re
import select
import sys
import time


def with_checksum(frame):
    crc = 0xFFFF
    for byte in frame:
        crc ^= byte
        for _ in range(8):
            crc = (crc >> 1) ^ 0xA001 if crc & 1 else crc >> 1
    return frame + crc.to_bytes(2, "little")


class Instruments:
    def __init__(self, table):
        self.devices = {}
        for name, rest in re.findall(r"^device\s+(\S+)([^#\n]*)", table, re.MULTILINE):
            fields = dict(word.split("=") for word in rest.split())
            self.devices[int(fields["address"])] = (name, int(fields["reply"]))
        self.silent = set()
        self.sent = {name: [] for name, _ in self.devices.values()}
        self.line, self.far_end = os.openpty()
        self.port = os.ttyname(self.far_end)
        self.unread = b""

    def serve(self, seconds):
        end = time.monotonic() + seconds
        while (left := end - time.monotonic()) > 0:
            if select.select([self.line], [], [], left)[0]:
                self.unread += os.read(self.line, 4096)
            while len(self.unread) >= 5:
                self.answer(self.unread[:5])
                self.unread = self.unread[5:]

    def answer(self, request):
        assert request == with_checksum(b"\xa5" + request[1:3]), request
        name, size = self.devices[request[1]]
        if name not in self.silent:
            # The readings count up, so a port that isn't raw would meet its control characters.
            first = len(self.sent[name]) * size
            reading = bytes((first + i) % 256 for i in range(size))
            self.sent[name].append(reading.hex())
            os.write(self.line, with_checksum(b"\x5a" + request[1:3] + reading))

    def unplug(self):
        os.close(self.line)
        os.close(self.far_end)


if __name__ == "__main__":
    with open(sys.argv[1]) as file:
        instruments = Instruments(file.read())
    instruments.silent = set(sys.argv[3:])
    print(instruments.port, flush=True)
    instruments.serve(float(sys.argv[2]))
