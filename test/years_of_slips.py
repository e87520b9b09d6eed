#!/usr/bin/env python3
"""Gives the built server a truck with years of legs and a slip each day, and then kills it.

Only the first slip is used, so LEGS has to look back through all of them.
"""
import contextlib
import hmac
import json
import os
import socket
import struct
import subprocess
import time

DAYS = 3 * 365
DAY = 86_400
KEY = "a key only for this test"
TOKEN = "a-token-only-for-this-test"
ADDRESS = ("127.0.0.1", int(os.environ["PORT"]))


@contextlib.contextmanager
def signed_in():
    address = "%s:%d" % ADDRESS
    flags = [f"--trucks={address}", f"--desk={address}", "--fleet=fleet.json", "--data=data"]
    settings = {**os.environ, "TOKENS": f"dana:{TOKEN}"}
    server = subprocess.Popen([os.environ["PROGRAM"], *flags], env=settings, stdout=subprocess.PIPE)
    try:
        assert server.stdout.readline().startswith(b"listening")
        desk = socket.create_connection(ADDRESS, timeout=60).makefile("rw")
        ask(desk, f"AUTH {TOKEN}")
        yield desk
    finally:
        server.kill()
        server.wait()


def ask(desk, request):
    desk.write(request + "\n")
    desk.flush()
    status, count = desk.readline().split()
    assert status == "OK", (request, count)
    return [desk.readline().strip() for _ in range(int(count))]


def upload_leg(radio, start):
    """Sends four minutes of hills at 20 tonnes."""
    for minute in range(4):
        report = b"TWR1\3ada"
        for second in range(60 * minute, 60 * minute + 60):
            force, slope = (7280, 300) if second // 10 % 2 == 0 else (-4480, -300)
            report += struct.pack(">QiHh?", (start + second) * 1000, force, 10_000, slope, False)
        radio.send(report + hmac.digest(KEY.encode(), report, "sha256"))
        assert radio.recv(64).startswith(b"TWA1\0")


def timestamp(seconds):
    return time.strftime("%Y-%m-%dT%H:%M:%S.000Z", time.gmtime(seconds))


def main():
    with open("fleet.json", "w") as fleet:
        json.dump({"ada": {"key": KEY, "empty_kg": 9000, "drag_area_m2": 0}}, fleet)
    radio = socket.socket(socket.AF_INET, socket.SOCK_DGRAM)
    radio.settimeout(60)

    with signed_in() as desk:
        radio.connect(ADDRESS)
        for day in range(DAYS):
            upload_leg(radio, day * DAY)
            ask(desk, f"SCALE ada {timestamp(day * DAY)} {19_000 if day == 0 else 30_000}")

    with signed_in() as desk:
        started = time.monotonic()
        legs, slips = ask(desk, "LEGS ada"), ask(desk, "SCALES ada")
        elapsed = time.monotonic() - started

    starts = [(DAYS - 1 - age) * DAY for age in range(100)]
    weight = "gross_kg=19000 load_kg=10000 margin_kg=570 fitted_kg=20000 scale_kg=30000"
    assert legs == [f"{timestamp(at)} {timestamp(at + 239)} {weight}" for at in starts]
    assert slips == [f"{timestamp(at)} scale_kg=30000 by=dana status=suspect" for at in starts]
    assert elapsed < 2, elapsed


if __name__ == "__main__":
    main()
