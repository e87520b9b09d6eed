#!/usr/bin/env python3
"""truck.py PORT: plays the truck in fleet.json, against a server on this machine.

On each of the last nine days, it took 15 tonnes out and came back empty, on a leaking tire.
"""
import hmac
import math
import random
import socket
import struct
import sys
import time

NAME = b"ada"
KEY = b"a key only for this demo"
SAVED, TRY_AGAIN, CLASHED = 0, 1, 4
DAY = 86_400


def signed(message):
    return message + hmac.digest(KEY, message, "sha256")


def upload(radio, readings):
    """Sends one report until the server confirms it."""
    report = signed(b"TWR1" + bytes([len(NAME)]) + NAME + b"".join(readings))
    for _ in range(10):
        try:
            radio.send(report)
            receipt = b""
            while receipt != signed(b"TWA1" + receipt[4:5] + report[-32:-24]):
                receipt = radio.recv(64)
            if receipt[4] == SAVED:
                return
            if receipt[4] == CLASHED:
                print("the server already had other readings for some instants", file=sys.stderr)
                return
            if receipt[4] != TRY_AGAIN:
                sys.exit(f"the server refused a report, with status {receipt[4]}")
        except (socket.timeout, ConnectionRefusedError):
            pass
        time.sleep(1)
    sys.exit("the server didn't confirm a report")


def drive(start, mass, newtons_per_tonne):
    """Yields a reading a second, for twenty minutes on a rolling road."""
    for second in range(1200):
        speed = 16 + 6 * math.sin(second / 20)
        acceleration = 0.3 * math.cos(second / 20)
        slope = 0.02 * math.sin(second / 47)
        force = mass * (acceleration + 9.81 * slope + newtons_per_tonne / 1000) + 3.37 * speed**2
        is_braking = force < -6000  # The motor can't hold back any more than this.
        yield struct.pack(
            ">QiHh?",
            (start + second) * 1000,
            round(random.gauss(max(force, -6000), 200)),
            round(random.gauss(speed, 0.05) * 1000),
            round(random.gauss(slope, 0.002) * 10_000),
            is_braking,
        )


def main(port):
    random.seed(1)
    radio = socket.socket(socket.AF_INET, socket.SOCK_DGRAM)
    radio.connect(("127.0.0.1", port))
    radio.settimeout(2)
    for day in range(9):
        morning = (int(time.time()) // DAY - 9 + day) * DAY + 8 * 3600
        for start, mass in [(morning, 24_000), (morning + 3600, 9_000)]:
            readings = list(drive(start, mass, 70 + 4 * day))
            for first in range(0, len(readings), 60):
                upload(radio, readings[first:first + 60])


if __name__ == "__main__":
    if len(sys.argv) != 2:
        sys.exit(__doc__)
    main(int(sys.argv[1]))
