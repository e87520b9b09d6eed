#!/usr/bin/env python3
"""Times TRUCKS after a kill, for a whole fleet with two years of legs and five used slips each."""
import math

from harness import (
    DAY, FLEET, ask, drive_fleet, expect_quick_reply, signed_in, timestamp, upload, upload_leg,
    write_fleet,
)

SCALE_KG = {name: 19_000 + number for number, name in enumerate(FLEET)}
DAYS = 2 * 365

# Only a truck's last five legs have weights and slips. Each earlier one is a single reading.
WEIGHED = range((DAYS - 5) * DAY, DAYS * DAY, DAY)


def drive(name):
    upload(name, range(0, WEIGHED[0], DAY))
    for start in WEIGHED:
        upload_leg(name, start)


def main():
    write_fleet(FLEET)
    with signed_in() as desk:
        drive_fleet(drive)
        for name, kg in SCALE_KG.items():
            for start in WEIGHED:
                ask(desk, f"SCALE {name} {timestamp(start)} {kg}")

    moved = timestamp(WEIGHED[-1] + 239)
    expected = [
        f"{name} empty_kg=9000 moved={moved} "
        f"gross_kg={kg} load_kg={kg - 9000} margin_kg={math.ceil(kg * 3 / 100)}"
        for name, kg in SCALE_KG.items()
    ]
    expect_quick_reply("TRUCKS", expected, runs=10, seconds=0.25)


if __name__ == "__main__":
    main()
