"""Starts the built server for the Python scripts, and plays its trucks and its staff."""
import contextlib
import hmac
import json
import os
import socket
import struct
import subprocess
import time
from concurrent.futures import ThreadPoolExecutor

DAY = 86_400
KEY = "a key only for this test"
TOKEN = "a-token-only-for-this-test"
FLEET = [f"truck-{number}" for number in range(300)]
ADDRESS = ("127.0.0.1", int(os.environ["PORT"]))


@contextlib.contextmanager
def signed_in():
    address = "%s:%d" % ADDRESS
    flags = [f"--trucks={address}", f"--desk={address}", "--fleet=fleet.json", "--data=data"]
    settings = {**os.environ, "TOKENS": f"dana:{TOKEN}"}
    server = subprocess.Popen([os.environ["PROGRAM"], *flags], env=settings, stdout=subprocess.PIPE)
    try:
        assert server.stdout.readline().startswith(b"listening")
        desk = socket.create_connection(ADDRESS, timeout=60).makefile("rw")
        ask(desk, f"AUTH {TOKEN}")
        yield desk
    finally:
        server.kill()
        server.wait()


def ask(desk, request):
    desk.write(request + "\n")
    desk.flush()
    status, count = desk.readline().split()
    assert status == "OK", (request, count)
    return [desk.readline().strip() for _ in range(int(count))]


def write_fleet(names):
    with open("fleet.json", "w") as fleet:
        json.dump({name: {"key": KEY, "empty_kg": 9000, "drag_area_m2": 0} for name in names}, fleet)


def upload(truck, seconds):
    """Sends a reading for each of these times, from hills at 20 tonnes."""
    with socket.socket(socket.AF_INET, socket.SOCK_DGRAM) as radio:
        radio.settimeout(60)
        radio.connect(ADDRESS)
        for first in range(0, len(seconds), 60):
            report = b"TWR1" + bytes([len(truck)]) + truck.encode()
            for second in seconds[first : first + 60]:
                force, slope = (7280, 300) if second // 10 % 2 == 0 else (-4480, -300)
                report += struct.pack(">QiHh?", second * 1000, force, 10_000, slope, False)
            radio.send(report + hmac.digest(KEY.encode(), report, "sha256"))
            assert radio.recv(64).startswith(b"TWA1\0")


def upload_leg(truck, start):
    """Sends four minutes, which is enough for a weight."""
    upload(truck, range(start, start + 240))


def drive_fleet(drive):
    """Calls `drive` with each name in FLEET, twenty at a time."""
    with ThreadPoolExecutor(20) as pool:
        list(pool.map(drive, FLEET))


def expect_quick_reply(request, expected, runs, seconds):
    """Starts the server again, and checks each run's reply, and the quickest one's time."""
    timings = []
    with signed_in() as desk:
        for _ in range(runs):
            started = time.monotonic()
            assert ask(desk, request) == expected
            timings.append(time.monotonic() - started)

    # The quickest is taken, since other scripts run beside this one.
    assert min(timings) < seconds, timings


def timestamp(seconds):
    return time.strftime("%Y-%m-%dT%H:%M:%S.000Z", time.gmtime(seconds))
