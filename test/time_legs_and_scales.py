#!/usr/bin/env python3
"""Times LEGS and SCALES after a kill, for a truck with years of legs and a slip each day.

Only the first slip is used, so LEGS has to look back through all of them.
"""
import time

from harness import DAY, ask, signed_in, timestamp, upload_leg, write_fleet

DAYS = 3 * 365


def main():
    write_fleet(["ada"])
    with signed_in() as desk:
        for day in range(DAYS):
            upload_leg("ada", day * DAY)
            ask(desk, f"SCALE ada {timestamp(day * DAY)} {19_000 if day == 0 else 30_000}")

    with signed_in() as desk:
        started = time.monotonic()
        legs, slips = ask(desk, "LEGS ada"), ask(desk, "SCALES ada")
        elapsed = time.monotonic() - started

    starts = [(DAYS - 1 - age) * DAY for age in range(100)]
    weight = "gross_kg=19000 load_kg=10000 margin_kg=570 fitted_kg=20000 scale_kg=30000"
    assert legs == [f"{timestamp(at)} {timestamp(at + 239)} {weight}" for at in starts]
    assert slips == [f"{timestamp(at)} scale_kg=30000 by=dana status=suspect" for at in starts]
    assert elapsed < 2, elapsed


if __name__ == "__main__":
    main()
