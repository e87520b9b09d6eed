# Truckweigh

A server that weighs electric trucks by their effort. Trucks stream motor force, speed and slope
over UDP. It splits their driving into legs at each stop where cargo may have changed, and fits each
leg's mass and rolling resistance by least squares. Over TCP, dispatchers read each leg's weight
with a margin, and mechanics see which trucks are dragging. Slips from a scale correct the weights.

## Try it

    stet build
    TOKENS=dana:a-token-only-for-this-demo tmp/main --trucks 127.0.0.1:7000 \
      --desk 127.0.0.1:7001 --fleet demo/fleet.json --data data

Then, in another bash, play a truck that hauls 15 tonnes on a leaking tire, and ask about it:

    python3 demo/truck.py 7000
    exec 3<>/dev/tcp/127.0.0.1/7001
    printf 'AUTH a-token-only-for-this-demo\nDRAGGING\nLEGS ada\n' >&3
    head -n 6 <&3

That prints, with yesterday's date:

    OK 0
    OK 1
    ada rising newtons_per_tonne=71,75,78,81,85,92,95,99,103
    OK 18
    2027-01-07T09:00:00.000Z 2027-01-07T09:19:59.000Z gross_kg=8930 load_kg=-70 margin_kg=279
    2027-01-07T08:00:00.000Z 2027-01-07T08:19:59.000Z gross_kg=23931 load_kg=14931 margin_kg=735

`TOKENS` has comma-separated `name:token` pairs for the staff. The fleet's file gives each truck's
secret key, empty weight and drag area (drag coefficient times frontal area). Both are read at
startup. Make keys and tokens random. Nothing is encrypted, and wrong tokens from a private address
aren't slowed down, so keep `--desk` on a trusted network.

## How it weighs

- A **leg** ends once the truck hasn't been known to move for two minutes. It's moving only at 2 m/s
  or more, and a leg runs from its first such reading to its last. So two minutes of crawling, or a
  long red light, start a new leg too. A late reading can change a leg that a dispatcher has seen:
  it can move its weight or its ends, or join two legs that only a radio silence had parted.
- A **clean stretch** is five to ten seconds at 2 m/s or more, with no friction braking, no jump in
  speed and no gap of over 1.5 s. Braking by the motor is fine.
- Each stretch gives one point of `force - air drag = mass × (acceleration + g sin slope) +
  resistance`.
- A leg has up to 16 **parts**, which are fixed to the clock. Each is a minute long, or two, four
  and so on in a longer leg. Readings can't always tell more drag from more weight, so **only change
  within a part counts**. Each point is measured from its own part's averages, and one mass is
  fitted to them all.
- A leg that's too short or too steady as a whole is weighed by its **best quarter hour**. Each
  quarter of the clock is judged like a leg, on just this leg's stretches and with its minutes as
  its parts. The one with the smallest margin gives the weight and margin, and the earliest wins a
  tie.
- The **margin** aims at 95%. It comes from refitting without each part of the leg in turn, and
  allows 3% for the sensors' calibration. It can't see an error that lasts the whole leg (below).
- A weighed leg's **resistance** comes from all of its clean stretches, even if a quarter hour gave
  its weight. It's their average force over the fitted mass, less their average acceleration with
  slope, in newtons a tonne. A day's is the average of its weighed legs, each in proportion to its
  stretches.
- `DRAGGING` goes by the days of the past year that have a resistance. Among the latest 30 of those,
  take the median of each three in a row. A truck is `rising` if that went up by 8 twice, over equal
  spans that end now. Otherwise it's `raised` if that's 25 above an earlier one, or above the median
  of any fifteen in a row in the year. The spells that are compared have no day in common.
- Any other truck is **unmeasured** if it began a leg on six or more UTC days of that year after its
  latest day with a resistance, or in all of it if there's none. It may drive only flat roads, or
  its brake flag may be stuck on. It could be dragging, and one weighed leg on its latest day clears
  it.

### Scale slips

A **slip** is a truck's gross weight at one time. It belongs to the leg whose span has that time,
ends included, or else to the next leg, if that starts at most five minutes later. A leg's
**fitted** weight and margin are those above, with no correction. A slip's status is the first that
applies, and may change as readings and other slips arrive:

| Status | Meaning |
|-|-|
| `no_leg` | It belongs to none. |
| `superseded` | Its leg has a slip with a later time. |
| `no_weight` | Its leg has no weight. |
| `suspect` | It differs from its leg's fitted weight by more than 15% of that weight. |
| `used` | It corrects its leg and later ones. |

A leg's **factor** comes from the latest five used slips that belong to it or to its truck's earlier
legs, however old, or as many as there are. It's the sum of their weights over the sum of their
legs' fitted weights. The leg's gross weight is its fitted weight times the factor, to the nearest
kilogram with halves going up, and its margin is the fitted margin times the factor, rounded up.
Slips never change where legs start and end, whether one has a weight, `RESISTANCE` or `DRAGGING`.

**Which time to enter.** Give a time within the leg that carried the cargo that was weighed, as
`LEGS` shows it. The time on the scale's ticket will do if the truck drove off with that cargo
within five minutes. But if it was weighed on arrival and then loaded or unloaded, that time may
fall to the next leg, which has other cargo. Within 15%, the slip would be used, and skew later
weights. So enter the end of the leg that it arrived on. Then check `SCALES`, and that `scale_kg` is
on the right leg. To mend a slip, withdraw it and enter it again.

**Which legs to weigh.** Choose long, well-loaded ones, whose margins are a small share of their
weights, and get five slips soon. A slip passes its own leg's error on to later legs (below).

**When a force sensor is replaced** or adjusted, the old sensor's slips go on correcting the new
one's weights. Weigh the truck on five separate legs as soon as you can, and go by `fitted_kg` until
five new slips are `used`. Or, to end the old correction at once, withdraw all of the old slips, and
not just the latest five, since earlier ones would take their place. The old legs then lose their
corrections too.

### When a weight is outside its margin

Margins assume good sensors and no lasting wind.

- Resistance changes with the slope inside parts. If a brake binds by 100 N/t on each short climb
  and lets go on each descent, 20 t can show as 23,401 ± 703.
- A very light truck has a short leg in strong gusts. At 4 t for eight minutes, 94% of 1,853
  simulated margins held the truth. At 7.5 t, 96% did, and 98% or more at 30 t or in forty minutes.
- The force sensor is more than 3% off, and no slips correct it. Even a weight far below the truck's
  empty one is shown. If it's off by more than about 15%, true slips are `suspect`, and can't help.
- A used slip is wrong, fell to a leg with other cargo, or is from a sensor that has been replaced.
- A leg's latest slip is mistyped. It's `suspect`, but still supersedes a good one on that leg,
  whose correction is lost until the mistake is withdrawn.
- A truck's only slip or two are from loosely fitted legs, whose error no later margin allows for.
  With good sensors and one true slip from a gusty eight minutes at 7.5 t, 33 of 40 simulated later
  legs were within their margins. With five such slips, 39 were.
- The sensors are noisy and the road is gentle. Tests assume noise of 0.05 m/s and 0.2% of slope. At
  0.2 m/s, or 1% of slope, a truck on hills of 1.7% comes out 8% too light.
- A light truck slows on climbs in a lasting wind. At 7.5 t, a 6 m/s headwind makes it 7% too light.
- The cargo changed at a stop that wasn't seen. The weight is then a blend of both loads, and the
  margin may not show it if the truck has driven much less since the stop than before. A stop
  isn't seen if it's under two minutes, or if a stray reading of 2 m/s or more cuts it into pieces
  that are.

### Wind causes false alarms

The server can't tell a headwind from a dragging brake. Gusts average out, and so does a wind that a
truck drives both ways in. **But a light truck that drives one way each day is often in `DRAGGING`
with nothing wrong.** Its figures then jump up and down, so read them before calling it in.

This is the share of healthy simulated trucks that were listed after 30 days, out of 200 for each
cell, with the standard deviation of a day's figure. A leg took 20 minutes. The gusts had a standard
deviation of 2 m/s, and the day's head or tail wind had one of 3 m/s.

| Gross weight | One leg a day, gusts only | Out and back, in a day's wind | One way, in a day's wind |
|-|-|-|-|
| 7.5 t | 4% (8 N/t) | 4% (10 N/t) | 70% (37 N/t) |
| 12 t | 0% (5 N/t) | 0% (6 N/t) | 51% (23 N/t) |
| 24 t | 0% (3 N/t) | 0% (4 N/t) | 14% (12 N/t) |
| 40 t | 0% (2 N/t) | 0% (3 N/t) | 2% (7 N/t) |

The seasons can too. A winter that's 20 N/t above the summer lists about a quarter of healthy
trucks, and one that's 15 above lists 2%. And one bad shift that runs past midnight UTC counts as
two bad days, which is enough to list a truck.

`DRAGGING` leans toward false alarms on purpose, since a missed fault is worse. It remembers a year,
so a hard winter, harder-rolling tires or a lower drag area in the fleet's file can list a healthy
truck for months, and mechanics can't dismiss it. It misses a rise of under 25 N/t a year.
It compares a truck only with itself, so it also misses one that's already dragging when it joins
the fleet. Read a new truck's `RESISTANCE`, which is about 70 if it's healthy.

### Data from earlier versions

Saved legs are weighed by today's fit, but **a best quarter hour that's already saved stands**, and
so does a finding that a leg has none. It may be from when change between minutes counted, so a
brake that stuck in that quarter can still skew its weight, and a slip on it later ones. Withdraw
such a slip if you doubt it. A quarter is weighed afresh when the truck reports new motion in it.

The first version took 0.5 m/s for motion, and had no quarter hours. Its legs stay as they are until
the truck reports motion in one, or within two minutes of it. That leg is then made again by today's
rules, and may become several. Other reports wait meanwhile, for about 50 ms for each day of the
leg's length. The first version won't open a folder that this one has saved legs in, so back it up
before you upgrade. Legs from any version take slips, but a version from before slips won't open a
folder that has them.

## What trucks send

A report is one datagram of up to 1,200 bytes, which always has room for 66 readings. Take at least
one reading a second. Numbers are big-endian, and demo/truck.py is a whole sender.

| Bytes | Field |
|-|-|
| 4 | `TWR1` |
| 1 + n | the length of the truck's name, and the name |
| 17 each | one or more readings, in any order |
| 32 | the HMAC-SHA-256 of all the above, under the truck's key |

| Type | Field of a reading |
|-|-|
| u64 | time, in milliseconds since 1970 |
| i32 | motor force at the wheels, in newtons, within ±200,000, and negative when regenerating |
| u16 | forward speed, in mm/s, which is 0 in reverse |
| i16 | slope, in hundredths of a percent, within ±4,000, and positive uphill |
| u8 | 1 if the friction brakes were on at any time since the previous reading, and otherwise 0 |

The receipt is `TWA1`, a status byte, the first 8 bytes of the report's HMAC, and the HMAC of those
13 bytes. A datagram that no known truck signed gets no answer. Sending a report again is harmless.

| Status | Meaning |
|-|-|
| 0 | The readings are on disk, exactly as they were sent. |
| 1, or no receipt | They may not be. Send the report again later. |
| 2 | The whole report is refused, since a reading is malformed or out of range. |
| 3 | The whole report is refused, since a reading is over five minutes in the future. |
| 4 | On disk, but for readings whose instants already had a different one. Don't send it again. |

The first reading for an instant stands, even within one report, and an exact repeat is no clash.
Statuses 1, 2 and 3 come before 4. A truck whose clock is set back gets status 4 only where it lands
on a millisecond that's taken. Its other readings are saved, and can mix two trips in one leg.

A clock that restarts at 1970 gets status 0, and its trips are filed there. So they aren't the
truck's latest in `TRUCKS`, and `RESISTANCE` and `DRAGGING` don't see them. After a second such
restart, readings for the same instants get status 4.

Status 3 isn't final. The same report is accepted once its times are no more than five minutes
ahead, whoever sends it. So anyone who overhears a wrong clock's reports can have them saved later.

## What staff can ask

A request is one line. The reply is `OK n` and then n lines, or `ERR` and one of `denied`,
`bad_request`, `unknown_truck`, `out_of_range`, `conflict`, `unknown_slip` and `try_again`. The
first two close the connection. Times are sent in RFC 3339, and printed in UTC.

| Request | Lines of the reply |
|-|-|
| `AUTH token` | None. This has to come first, and any error closes the connection. |
| `TRUCKS` | Each truck in the fleet's file, in its order, as `name empty_kg=N moved=TIME gross_kg=N load_kg=N margin_kg=N`. |
| `LEGS truck [time]` | The latest 100 legs, or those that started before a time, newest first. |
| `RESISTANCE truck` | The resistance on each of the last 30 days that has a weighed leg. |
| `DRAGGING` | Each truck that's `rising` or `raised`, with its latest 30 figures, oldest first. If those don't show the fault, it has all of the past year's. An unmeasured truck is `name unmeasured days=N`. They're in the order of the fleet's file. |
| `SCALE truck time kg` | None. It records a slip. A repeat changes nothing, and another weight for the same truck and time is a `conflict`. |
| `UNSCALE truck time` | None. It withdraws a slip, or gets `unknown_slip`. |
| `SCALES truck [time]` | The latest 100 slips, or those before a time, newest first, as `time scale_kg=N by=NAME status=STATUS`. NAME is the owner of the token that recorded it. |

`SCALE` and `UNSCALE` round their times down to a millisecond. They answer `OK 0` once the change is
on disk, and `try_again` if it may not be. A malformed time, or a weight that isn't plain digits, is
a `bad_request`. Next comes `unknown_truck`. Then `SCALE` gets `out_of_range` for a weight outside
500 to 200,000, or a time before 1970 or over five minutes ahead.

In `TRUCKS`, `moved` is the end of the truck's latest leg, however long ago, and the three figures
are that leg's in `LEGS`. They're what it carried then, so it may have been loaded since. A truck
with no legs has none of the four. If its latest leg has no weight, as after a short move in the
yard, it has only `moved`, since an earlier leg may have had other cargo. If any truck's data can't
be read, the reply is `ERR try_again`.

The whole list is of one moment. For 300 trucks with three years of ten legs a day, it took about
10 ms with no slips, and 50 ms with five used slips each. Like `LEGS`, it looks back until it has
five used slips, so each thousand unused ones on the way add about 20 ms. With a slip a day on every
truck, and none of them used, it took 5 to 12 s. Reports are still taken meanwhile.

`DRAGGING` reads every leg of the past year. That took about 1 ms for a truck with ten short legs a
day, and 5 ms for one with ten weighed legs a day.

In `LEGS`, a weight that has a factor is followed by `fitted_kg=N`, even if the factor is 1. Any leg
that has a slip ends its line with `scale_kg=N`, from its latest. With ten years of ten legs and a
slip a day, `LEGS` and `SCALES` took under 4 ms. `LEGS` looks back until it has five used slips, and
took 40 to 90 ms when there were none in those ten years.

In place of a weight, a leg may have `no_weight=` and a reason:

- `too_short`: it has under 18 clean stretches, or they're in fewer than four of its parts.
- `too_steady`: acceleration and slope together, measured from each part's averages, have a root
  mean square under 0.1 m/s², which is about 1% of slope, or they would without one of its parts.
  So a flat road and then one long climb give no weight.
- `poor_fit`: the mass isn't from 500 kg to 200 tonnes, or its margin is over a quarter of it.

The reason is the whole leg's. The first two are given only if none of its quarter hours has a
weight either. So a leg can still lose its weight as it goes on, if its lively minutes are split
between two quarters, or share theirs with flat ones. Of 100 simulated trips of ten minutes in town
and an hour on the flat, 31 had none.

## What's proved, and what isn't

The proofs cover which readings go into a leg, which slips correct it, and who may change them.
**They don't show that a fitted weight, margin or resistance is right.** That's only tested. These
limits apply throughout:

- Reading a staff request, passing it on for the right truck, choosing and ordering what's listed,
  and printing the reply are only tested. So the rules below are of what the server works out, and
  not of the lines that it prints.
- In a folder that has legs from the first version, the rules about a truck's legs, a slip's status,
  the factor and `TRUCKS` are only tested, as is rebuilding those legs. So are the rules about a
  truck's legs in a folder that has a best quarter hour, or a lack of one, from the earlier fit.
- The proofs are of calls that don't panic. They trust the storage library, and data that's already
  on disk isn't checked against them at startup.

**Proved of the saved data.** A new server starts with all of this true, and every change keeps it
so, however late or often readings arrive (src/state/validity.stet).

- A stored reading is never changed or removed, and a truck has at most one for each instant.
  Recording a report leaves a reading at each of its instants, and adds no others.
- No reading is in two legs, and each one at 2 m/s or more is in one. A truck's legs are two minutes
  or more apart. Each starts and ends with such a reading, and never goes two minutes without one.
  So nothing slower joins two legs.
- Readings are added up in ten-second windows, and a leg is fitted from the sums of just the windows
  that it touches. Each counts once, and none from across a two-minute stop.
- A leg's best quarter hour is weighed by the same rules as a leg, from just that leg's driving. No
  other quarter has a smaller margin, or the same one earlier. A leg has no best quarter only if
  none has a weight.
- Recording or withdrawing a slip changes nothing else that's saved, and readings change no slip. A
  slip that stands is never overwritten, and a withdrawn one is gone.

**Proved of the rest,** with where each proof stops:

| Proved | Only tested |
|-|-|
| A reading's brake flag is read as it was sent. A braking reading is in no clean stretch, and what it measured adds nothing to the fit. Its speed still counts toward where a leg starts and ends. | Reading the other fields. |
| Every clean stretch lasts five seconds or more at 2 m/s or more, with no gap or jump in speed. | That every such stretch is found, and only once, and the physics that makes it a point. |
| A weight takes 18 stretches, whose acceleration and slope together have a root mean square of 0.1 m/s² or more about their parts' averages. There's none if each part's stretches all lie closer than that to one value. The best quarter hour is used just when the whole leg is `too_short` or `too_steady`. | The other conditions for a weight, which reason is given for none, and that a good leg gets one. |
| Drag that differs only from one part to another changes neither the fit's mass, its margin, nor its reason for giving none. The same goes for a quarter hour's minutes. | That more force in the readings is just as much more in their points. |
| A weighed leg's resistance is worked out from the sums of all its stretches, and the mass that it's given, even if that's a quarter hour's. | The formula for it. |
| Daily figures that rise by 3 N/t or more each day are `rising` by the ninth. | Working out the daily figures from the past year's legs, and that every truck is looked at. Older days don't count. |
| A truck is dragging if its last two figures are 25 N/t or more above all of an earlier run, with a figure or more between. The run is three in a row of its latest 30, or fifteen in a row of the past year. | As above. |
| A truck gets a line in `DRAGGING` just if it's `rising` or `raised`, or none of the last six days on which it began a leg has a resistance. | Finding those days, and what the line says. |
| One bad UTC day never makes a truck `rising` or `raised`, if its other days are within 3 N/t of its usual figure. Two days back within 3 N/t of it clear both from a truck that was never more than 3 N/t below it. | False alarms when the figures scatter more, as they do in wind. |
| Readings are recorded only from a report whose HMAC is that of the truck that it names, and under that truck's name and drag area. | That a valid report is accepted, and the refusals for range and time. |
| Status 0 or 4 is given only after the store has confirmed a change. It's 0 only if each of the report's readings was found stored exactly as it was parsed, and 4 only if one wasn't. | That the readings are recorded and looked up within that change, the receipt's bytes, and that they survive crashes and a failing disk. |
| Staff requests are answered only after the connection's token has been accepted. If saved data that a request needs can't be read, it gets `ERR`, and not a shorter list. | Which tokens are accepted. |
| Only signed-in staff change slips, and a slip is recorded in the name of the token's owner. `SCALE` and `UNSCALE` succeed only after making the edit that was parsed, and after the store has confirmed a change. | Which refusal is given, that a valid slip is accepted, that the edit is within the confirmed change, and that it survives crashes and a failing disk. |
| Each slip in `SCALES` has the status that "Scale slips" gives it. Each leg in `LEGS` has its latest slip's weight, and the factor of just its latest five used slips, wherever the page ends. Another truck's slips, and those from after the leg's end, change neither. A corrected weight and margin are rounded as described there. | That `LEGS` applies the factor to the weight that it prints. |
| For `TRUCKS`, `moved` is the truck's last reading at 2 m/s or more, and is missing just when it has no legs. The weight is its latest leg's, corrected by that leg's factor, and is missing just when that leg has none. | That each request sees the latest changes, and working out the load. |

**Also checked on every change.** Each changed leg has to be two minutes from its truck's others.
Its sums have to be those of the legs that it replaced, plus what its own windows gained, and a
rebuilt leg's those of its windows. Otherwise nothing is saved, and the report gets status 1. It
is only tested that every valid report passes.

**Only tested:** everything else.

- Weights, margins and refusals match a plain model's, for ragged trips and for days of town and
  highway that arrive in any order. So do statuses and corrections, as slips come and go among late
  readings.
- No key or token reaches a desk reply, the log or the saved data. The desk's code isn't given the
  trucks' keys.
- The accuracy of weights and margins, and the false alarms in wind, are tested on simulated trucks
  with noisy sensors, and have not been tried on real ones. The tests repeat four cells of the table
  on wind, with ten trucks each. The seasons are simulated only as a swing in the daily figures, and
  rain and rough roads not at all.
- With a force sensor that reads 6% high, 8 of 40 simulated legs have the truth within their
  margins. After one slip 36 do, and after five, 39.
