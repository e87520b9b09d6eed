#!/usr/bin/env python3
"""Gives the built server hundreds of trucks with years of legs, kills it, and times TRUCKS."""
import math
import time
from concurrent.futures import ThreadPoolExecutor

from harness import DAY, ask, signed_in, timestamp, upload, upload_leg, write_fleet

NAMES = [f"truck-{number}" for number in range(300)]
SCALE_KG = {name: 19_000 + number for number, name in enumerate(NAMES)}
DAYS = 2 * 365

# Only a truck's last five legs have weights and slips. Each earlier one is a single reading.
WEIGHED = range((DAYS - 5) * DAY, DAYS * DAY, DAY)


def drive(name):
    upload(name, range(0, WEIGHED[0], DAY))
    for start in WEIGHED:
        upload_leg(name, start)


def main():
    write_fleet(NAMES)
    with signed_in() as desk, ThreadPoolExecutor(20) as pool:
        list(pool.map(drive, NAMES))
        for name, kg in SCALE_KG.items():
            for start in WEIGHED:
                ask(desk, f"SCALE {name} {timestamp(start)} {kg}")

    moved = timestamp(WEIGHED[-1] + 239)
    expected = [
        f"{name} empty_kg=9000 moved={moved} "
        f"gross_kg={kg} load_kg={kg - 9000} margin_kg={math.ceil(kg * 3 / 100)}"
        for name, kg in SCALE_KG.items()
    ]
    timings = []
    with signed_in() as desk:
        for _ in range(10):
            started = time.monotonic()
            assert ask(desk, "TRUCKS") == expected
            timings.append(time.monotonic() - started)

    # The quickest is taken, since other scripts run beside this one.
    assert min(timings) < 0.25, timings


if __name__ == "__main__":
    main()
