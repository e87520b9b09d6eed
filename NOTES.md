# Notes

## Rules that must always hold
README.md has the limits that the owner has accepted to these.

1. A reading taken while the friction brakes are on never enters the fit.
2. A fitted weight comes only from its own leg, and only from driving with enough change in speed or
   slope. A leg never reaches across a stop where cargo may have changed, whatever the truck does
   below 2 m/s. The weight shown is the fitted one times the slips' factor, which is all that
   crosses a stop.
3. Each reading belongs to at most one leg and counts once, however late or often it arrives.
4. Every weight comes with a margin, and the true weight is nearly always within it.
5. Drag that differs only from one part of a leg to another never passes for weight, except in a
   best quarter hour that was saved under the earlier fit.
6. A truck whose resistance keeps rising is shown to the mechanics, and one bad day isn't enough.
7. A truck that has driven on six days of the past year since its resistance was last measured is
   in `DRAGGING`. It has driven on a day if it began a leg on it.
8. Only a truck itself can add to its readings, and only staff change slips.
9. Every signed report that's in range and not in the future is saved, unless the disk fails.
10. What was confirmed survives a crash. Readings that a truck was told are saved are never lost,
    and nor is a change to a slip that got `OK 0`. After status 0, every reading of that report is
    on disk exactly as it was sent.
11. A slip never changes another truck's answers, or a leg that ended before its time. Slips never
    change where legs start and end, whether a leg has a weight, `RESISTANCE` or `DRAGGING`.
12. Answers depend on the readings and slips that stand now, in whatever order they came. A late
    reading, a new slip or a withdrawal shows in the very next answer, and a withdrawn slip leaves
    no trace.
13. `TRUCKS` never shows figures that `LEGS` doesn't have for that truck. A weight there is that of
    the leg that ended at `moved`, and never an earlier leg's, even if that one has none. If any
    truck's data can't be read, the reply is `ERR try_again`.

## Other rules
- Stretches don't cross the clock's ten-second marks. A jump in speed is a change of more than
  3 m/s², plus 0.5 m/s for noise.
- A leg's resistance is worked out from its fitted weight in whole kilograms.
- A leg's resistance counts toward the UTC day on which the leg started.
- A truck needs six weighed days to be `raised`, and nine to be `rising`. One that stays high drops
  off the list once its good days are a year old, or, if it had fewer than eight, once they're not
  among its latest 30.
- A truck stays in `DRAGGING` while it's parked. An `unmeasured` one drops off once fewer than six
  of its days are left in the year. One reading at 2 m/s in the yard is a leg, so its day counts.
- A new drag area in the fleet's file doesn't refit earlier driving, but for the ten seconds around
  a late reading. A new empty weight changes the load shown for every leg.
- A truck that's taken out of the fleet's file is unknown, but its legs and slips are kept, and are
  there again if it's put back.
- A slip's weight may have leading zeros. Digits too many for any number are `out_of_range`.
- `UNSCALE` has no limits on its time. One that no slip could have is `unknown_slip`.
- The time in `LEGS` and `SCALES` isn't rounded down: a slip at 08:05:00.000 is before
  08:05:00.0009.
- A slip keeps the name that it was recorded under, with any spaces in it, whatever becomes of that
  token. Any member of staff may withdraw any slip.
