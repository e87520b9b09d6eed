#!/usr/bin/env python3
"""Gives the built server hundreds of trucks with a year of legs, kills it, and times DRAGGING."""
import time
from concurrent.futures import ThreadPoolExecutor

from harness import DAY, ask, signed_in, upload, upload_leg, write_fleet

NAMES = [f"truck-{number}" for number in range(300)]
TODAY = int(time.time()) // DAY * DAY


def drive(number):
    """Each leg is a single reading, but for one that's weighed, `number` days before the last."""
    upload(NAMES[number], range(TODAY - 360 * DAY, TODAY, DAY // 2))
    upload_leg(NAMES[number], TODAY - (number + 1) * DAY + 3600)


def main():
    write_fleet(NAMES)
    with signed_in(), ThreadPoolExecutor(20) as pool:
        list(pool.map(drive, range(len(NAMES))))

    expected = [f"{name} unmeasured days={days}" for days, name in enumerate(NAMES) if days >= 6]
    timings = []
    with signed_in() as desk:
        for _ in range(5):
            started = time.monotonic()
            assert ask(desk, "DRAGGING") == expected
            timings.append(time.monotonic() - started)

    # The quickest is taken, since other scripts run beside this one.
    assert min(timings) < 2, timings


if __name__ == "__main__":
    main()
