#!/usr/bin/env python3
"""Times DRAGGING after a kill, for a whole fleet whose past year has two legs a day."""
import time

from harness import (
    DAY, FLEET, drive_fleet, expect_quick_reply, signed_in, upload, upload_leg, write_fleet,
)

TODAY = int(time.time()) // DAY * DAY
UNMEASURED_DAYS = {name: number for number, name in enumerate(FLEET)}


def drive(name):
    """Each leg is a single reading, but for one that's weighed."""
    upload(name, range(TODAY - 360 * DAY, TODAY, DAY // 2))
    upload_leg(name, TODAY - (UNMEASURED_DAYS[name] + 1) * DAY + 3600)


def main():
    write_fleet(FLEET)
    with signed_in():
        drive_fleet(drive)

    expected = [
        f"{name} unmeasured days={days}" for name, days in UNMEASURED_DAYS.items() if days >= 6
    ]
    expect_quick_reply("DRAGGING", expected, runs=5, seconds=2)


if __name__ == "__main__":
    main()
