# Notes

## Open questions
- Has a truck driven on a day that it only carried on a leg into? Rule 14 could mean so, but the
  ticket counts the days on which a leg began, and so does the program. Three unweighed night shifts
  of one leg each are three days, and not six.
- May a saved finding that a leg has no best quarter hour stand, as a saved best quarter may? It
  does. That matters only where the earlier fit called a quarter a poor fit and today's would weigh
  it. Both kinds could be refitted by one pass over the saved legs.

## Rules that must always hold
1. A reading taken while the friction brakes are on never enters the fit.
2. A fitted weight comes only from driving with enough change in speed or slope, and only from its
   own leg, in whatever order the readings arrive. The weight shown is that times the slips' factor.
3. Each reading belongs to at most one leg and counts once, however late or often it arrives.
4. Driving from before a stop where cargo may have changed never affects the fitted weight after it.
   The factor is all that crosses a stop. Nothing that a truck does below 2 m/s joins two legs.
5. Every weight comes with a margin, and the true weight is nearly always within it. README.md has
   the limits that the owner has accepted, to this rule and the next.
6. A truck whose resistance keeps rising is shown to the mechanics, and one bad day isn't enough.
7. Only a truck itself can add to its readings, and those it was told are saved are never lost.
   After status 0, every reading of that report is on disk exactly as it was sent.
8. A slip never changes another truck's answers, or a leg that ended before its time. Slips never
   change where legs start and end, whether a leg has a weight, `RESISTANCE` or `DRAGGING`.
9. Answers depend on the readings and slips that stand now, whichever came first. A withdrawn slip
   leaves no trace in them.
10. Only staff change slips, and a change that got `OK 0` survives a crash.
11. `TRUCKS` never shows figures that `LEGS` doesn't have for that truck. A weight there is that of
    the leg that ended at `moved`, and never an earlier leg's, even if that one has none. If any
    truck's data can't be read, the reply is `ERR try_again`.
12. A late reading, a new slip or a withdrawn one shows in the very next `TRUCKS`.
13. Drag that differs only from one part of a leg to another never passes for weight. The owner
    allows one exception: a best quarter hour that was saved under the earlier fit (README.md).
14. A truck that has driven on six days of the past year since its resistance was last measured is
    in `DRAGGING`.
15. Every signed report that's in range and not in the future is saved, unless the disk fails.

## Other rules
- Readings from a stop between two legs are in neither.
- Stretches don't cross the clock's ten-second marks. A jump in speed is a change of more than
  3 m/s², plus 0.5 m/s for noise.
- A leg's resistance is worked out from its fitted weight in whole kilograms.
- The load is the gross weight less the empty weight, so an empty truck's may be a little negative.
- A leg counts toward the UTC day on which it started.
- A truck needs six weighed days to be `raised`, and nine to be `rising`. It stays listed while it's
  parked. One that stays high drops off the list once its good days are a year old, or, if it had
  fewer than eight, once they're not among its latest 30.
- An `unmeasured` truck stays listed while it's parked too, until fewer than six of its days are
  left in the year. One reading at 2 m/s in the yard is a leg, so its day counts.
- A new drag area in the fleet's file doesn't refit earlier driving, but for the ten seconds around
  a late reading. A new empty weight changes the load shown for every leg.
- A leg that was saved by the first version, which took 0.5 m/s for motion and had no quarter hours,
  stays as it is. Once the truck reports motion in it or within two minutes of it, it's rebuilt from
  its readings by today's rules, and may become several legs, or none.
- Readings are never removed. At one a second, they take about 130 KB of disk for each truck's hour.
- A slip's weight may have leading zeros. Digits too many for any number are `out_of_range`.
- `UNSCALE` has no limits on its time. One that no slip could have is `unknown_slip`.
- The time in `SCALES` isn't rounded down, just as in `LEGS`: a slip at 08:05:00.000 is before
  08:05:00.0009.
- A slip keeps the name that it was recorded under, with any spaces in it, whatever becomes of that
  token. Any member of staff may withdraw any slip.
