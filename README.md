# Truckweigh

Truckweigh is a server that weighs electric trucks by their effort, for a fleet that has few scales.
Trucks send their motor force, speed and slope over UDP. The server splits their driving into legs
at each stop where cargo may have changed, and works out each leg's weight and rolling resistance.
Over TCP, dispatchers read the weights to judge range, and mechanics see which trucks are dragging.
Staff can also enter slips from a scale, which correct the weights.

## Try it

Build the server and start it, from the project's top folder:

    stet build
    TOKENS=dana:a-token-only-for-this-demo tmp/main --trucks 127.0.0.1:7000 \
      --desk 127.0.0.1:7001 --fleet demo/fleet.json --data data

Then, in another bash, play a truck that hauls 15 tonnes on a leaking tire, and ask about it:

    python3 demo/truck.py 7000
    exec 3<>/dev/tcp/127.0.0.1/7001
    printf 'AUTH a-token-only-for-this-demo\nTRUCKS\nDRAGGING\nLEGS ada\n' >&3
    head -n 8 <&3

That prints these lines, with yesterday's date:

    OK 0
    OK 1
    ada empty_kg=9000 moved=2027-01-07T09:19:59.000Z gross_kg=8930 load_kg=-70 margin_kg=279
    OK 1
    ada rising newtons_per_tonne=71,75,78,81,85,92,95,99,103
    OK 18
    2027-01-07T09:00:00.000Z 2027-01-07T09:19:59.000Z gross_kg=8930 load_kg=-70 margin_kg=279
    2027-01-07T08:00:00.000Z 2027-01-07T08:19:59.000Z gross_kg=23931 load_kg=14931 margin_kg=735

`TOKENS` has comma-separated `name:token` pairs for the staff. The fleet's file gives each truck's
secret key, empty weight and drag area (drag coefficient times frontal area). Both are read at
startup. Make keys and tokens random. Nothing is encrypted, and wrong tokens from a private address
aren't slowed down, so keep `--desk` on a trusted network. The `--data` folder keeps every reading
for good, which at one a second takes about 130 KB for each truck's hour.

## Reading the answers

### For a dispatcher

`LEGS` gives each leg's start, end and weight. Above, Ada went out at 08:00 weighing 23,931 kg, give
or take 735, and came back empty. The margin aims to hold the true weight 95 times in 100. The load
is the gross weight less the empty weight, so an empty truck's may be a little negative. A weight
that slips have corrected, even by a factor of 1, is followed by the uncorrected one, as
`fitted_kg=N`. A leg that has a slip ends its line with `scale_kg=N`, from its latest.

`TRUCKS` gives the end of each truck's latest leg as `moved`, however long ago that was, and that
leg's three figures. The truck may have been loaded since. If that leg has no weight, as after a
short move in the yard, the figures are left out, since an earlier leg may have had other cargo. A
truck with no legs has only its empty weight.

In place of a weight, a leg in `LEGS` may have `no_weight=` and one of these reasons:

- `too_short` means that it has under 18 clean stretches, or that they're in fewer than four of its
  parts. "How it weighs" explains those terms.
- `too_steady` means that its speed and slope change too little. Together, measured from each part's
  averages, acceleration and slope need a root mean square of 0.1 m/s², which is about 1% of slope,
  even with any one part left out. So a flat road and then one long climb give no weight.
- `poor_fit` means that the mass isn't from 500 kg to 200 tonnes, or that its margin is over a
  quarter of it.

### For a mechanic

`RESISTANCE` gives a truck's rolling resistance on each day, in newtons a tonne (N/t). A healthy
truck has about 70. `DRAGGING` lists the trucks to look at, each for one of three reasons:

- `rising` means that its daily figures keep going up, as with Ada's leaking tire.
- `raised` means that they're well above what they once were, as with a stuck brake.
- `unmeasured days=N` means that it has driven on six or more days since it last had a figure. It
  may drive only flat roads, or its brake flag may be stuck on, so it could be dragging unseen. One
  weighed leg on its latest day clears it.

A `rising` or `raised` truck's line has its latest 30 figures, oldest first, or all of the past
year's if those don't show the fault. Read them before you call it in. Figures that jump up and down
usually come from wind (see "Known limits").

## What staff can ask

A request is one line. The reply is `OK n` and then n lines, or `ERR` and one of `denied`,
`bad_request`, `unknown_truck`, `out_of_range`, `conflict`, `unknown_slip` and `try_again`. The
first two close the connection. Times are sent in RFC 3339, and printed in UTC.

| Request | What it does |
|-|-|
| `AUTH token` | It signs in. This has to come first, and any error closes the connection. |
| `TRUCKS` | It lists every truck as of one moment, in the order of the fleet's file. |
| `LEGS truck [time]` | It lists the latest 100 legs, or those that started before a time, newest first. |
| `RESISTANCE truck` | It lists each of the last 30 days that has a weighed leg, as `date newtons_per_tonne=N legs=N`. |
| `DRAGGING` | It lists the trucks for the mechanics, in the order of the fleet's file. |
| `SCALE truck time kg` | It records a slip. A repeat changes nothing, and another weight for the same truck and time is a `conflict`. |
| `UNSCALE truck time` | It withdraws a slip, or gets `unknown_slip`. |
| `SCALES truck [time]` | It lists the latest 100 slips, or those before a time, newest first, as `time scale_kg=N by=NAME status=STATUS`. NAME owns the token that recorded it. |

A request gets `try_again` if saved data that it needs can't be read. `SCALE` and `UNSCALE` answer
`OK 0` once the change is on disk, and `try_again` if it may not be. They round their times down to
a millisecond. A malformed time, or a weight that isn't plain digits, is a `bad_request`. Next comes
`unknown_truck`. Then `SCALE` gets `out_of_range` for a weight outside 500 to 200,000, or a time
before 1970 or over five minutes ahead.

## What trucks send

A report is one datagram of up to 1,200 bytes, which always has room for 66 readings. Take at least
one reading a second. Numbers are big-endian, and demo/truck.py is a whole sender.

| Bytes | Field |
|-|-|
| 4 | `TWR1` |
| 1 + n | the length of the truck's name, and the name |
| 17 each | one or more readings, in any order |
| 32 | the HMAC-SHA-256 of all the above, under the truck's key |

| Type | Field of a reading |
|-|-|
| u64 | time, in milliseconds since 1970 |
| i32 | motor force at the wheels, in newtons, within ±200,000, and negative when regenerating |
| u16 | forward speed, in mm/s, which is 0 in reverse |
| i16 | slope, in hundredths of a percent, within ±4,000, and positive uphill |
| u8 | 1 if the friction brakes were on at any time since the previous reading, and otherwise 0 |

The receipt is `TWA1`, a status byte, the first 8 bytes of the report's HMAC, and the HMAC of those
13 bytes. A datagram that no known truck signed gets no answer. Sending a report again is harmless.

| Status | Meaning |
|-|-|
| 0 | The readings are on disk, exactly as they were sent. |
| 1, or no receipt | They may not be. Send the report again later. |
| 2 | The whole report is refused, since a reading is malformed or out of range. |
| 3 | The whole report is refused, since a reading is over five minutes in the future. |
| 4 | They're on disk, but for those whose instants already had a different reading. Don't send it again. |

The first reading for an instant stands, even within one report, and an exact repeat is no clash.
Statuses 1, 2 and 3 come before 4.

## Slips from a scale

A **slip** is a truck's gross weight at one time. It belongs to the leg whose span has that time,
ends included, or else to the next leg, if that starts at most five minutes later. Its status is the
first of these that applies, and may change as readings and other slips arrive:

| Status | Meaning |
|-|-|
| `no_leg` | It belongs to none. |
| `superseded` | Its leg has a slip with a later time. |
| `no_weight` | Its leg has no weight. |
| `suspect` | It differs from its leg's fitted weight by more than 15% of that weight. |
| `used` | It corrects its leg and later ones. |

A leg's **factor** comes from the latest five used slips that belong to it or to its truck's earlier
legs, however old, or as many as there are. It's the sum of their weights over the sum of their
legs' fitted weights. The leg's gross weight is its fitted weight times the factor, to the nearest
kilogram with halves going up, and its margin is the fitted margin times the factor, rounded up.
Slips change nothing else. They take some care:

- **Enter a time within the leg that carried the cargo.** The time on the scale's ticket will do if
  the truck drove off with that cargo within five minutes. If it was weighed on arrival and then
  loaded or unloaded, enter the end of the leg that it arrived on. Otherwise the slip may fall to
  the next leg, and skew later weights. Check `SCALES`, and that `scale_kg` is on the right leg.
- **To mend a slip, withdraw it and enter it again.** A wrong one within 15% is used. One that's
  further off is `suspect`, but still supersedes an earlier good one on its leg until it's
  withdrawn.
- **Weigh long, well-loaded legs, and get five slips soon.** A slip passes its own leg's error on to
  later legs, and their margins don't allow for that. Five slips average it out.
- **When a force sensor is replaced or adjusted, its old slips go on correcting the weights.** Weigh
  the truck on five separate legs, and go by `fitted_kg` until those slips are `used`. Or withdraw
  all of the old slips, and not just the latest five, though the old legs then lose their
  corrections too.

## How it weighs

- A **leg** runs from a truck's first reading at 2 m/s or more to its last, and ends once there has
  been none for two minutes. So two minutes of crawling, or a long red light, start a new leg too,
  and the readings between two legs are in neither. A late reading can change a leg that a
  dispatcher has seen, or join two that only a radio silence had parted.
- A **clean stretch** is five to ten seconds at 2 m/s or more, with no friction braking, no jump in
  speed and no gap of over 1.5 s. Braking by the motor is fine. Each stretch gives one point of
  `force - air drag = mass × (acceleration + g sin slope) + resistance`.
- A leg has up to 16 **parts**, which are fixed to the clock. Each is a minute long, or two, four
  and so on in a longer leg. Readings can't always tell more drag from more weight, so only change
  within a part counts. Each point is measured from its own part's averages, and the leg's **fitted
  weight** is their least-squares mass.
- The **margin** comes from refitting without each part in turn, and allows 3% for the sensors'
  calibration.
- A leg that's too short or too steady as a whole is weighed by its **best quarter hour**. Each
  quarter of the clock is judged like a leg, on just this leg's stretches and with its minutes as
  its parts. The smallest margin wins, and then the earliest. If no quarter has a weight, the whole
  leg's reason is given.
- A weighed leg's **resistance** comes from all of its clean stretches, even if a quarter hour gave
  its weight. It's their average force over the fitted mass, less their average acceleration with
  slope. A day's figure is the average of its weighed legs, each in proportion to its stretches.
- `DRAGGING` goes by the UTC days of the past year. Among the latest 30 that have a figure, it takes
  the median of each three in a row. A truck is `rising` if that went up by 8 twice, over equal
  spans that end now. Otherwise it's `raised` if that's 25 above an earlier one, or above the median
  of any fifteen in a row in the year. The spells that are compared have no day in common. Any other
  truck may be `unmeasured`, which counts the days on which it began a leg.

## Known limits

The owner has accepted these, and those under "Slips from a scale". The figures are from simulated
trucks.

**A weight can be outside its margin,** which can't see an error that lasts the whole leg.

- The force sensor may be more than 3% off, with no slips to correct it. Even a weight far below the
  truck's empty one is shown. If it's off by more than about 15%, true slips are `suspect`.
- Noisy sensors on a gentle road make a truck seem light. Noise of 0.05 m/s and 0.2% of slope is
  fine. At 0.2 m/s, or 1% of slope, a truck on hills of 1.7% comes out 8% too light.
- A light truck that slows on climbs in a lasting headwind seems light too, by 7% at 7.5 t and
  6 m/s.
- On very light, short, gusty legs, about 94% of margins hold the truth.
- Resistance that changes with the slope inside parts passes for weight, as when a brake binds on
  each short climb and lets go on each descent.
- If the cargo changed at a stop that wasn't seen, the weight is a blend of both loads, and the
  margin may not show it. A stop isn't seen if it's under two minutes, or if a stray reading of
  2 m/s or more cuts it into pieces that are.

**A healthy leg can have no weight,** or lose it as it goes on, if its lively minutes are split
between two quarter hours or share theirs with flat ones. About three in ten trips of ten minutes in
town and an hour on the flat have none.

**`DRAGGING` leans toward false alarms,** since a missed fault is worse.

- It can't tell a headwind from a dragging brake. Gusts average out, and so does a wind that a truck
  drives both ways in. But of healthy trucks that drive one way each day, a month of wind lists most
  at 7.5 t, about half at 12 t, and few at 40 t.
- A winter that's 20 N/t above the summer lists about a quarter of healthy trucks.
- One bad shift that runs past midnight UTC can count as two bad days, which is enough to list a
  truck.
- It remembers a year, so a hard winter, harder-rolling tires or a lower drag area in the fleet's
  file can list a healthy truck for months, and mechanics can't dismiss it.
- It misses a rise of under 25 N/t a year. It compares a truck only with itself, so it also misses
  one that's already dragging when it joins the fleet. Read a new truck's `RESISTANCE`.

**A truck's clock is trusted.**

- One that's set back gets status 4 only where it lands on a millisecond that's taken. Its other
  readings are saved, and can mix two trips in one leg.
- One that restarts at 1970 gets status 0, and its trips are filed there. They aren't the truck's
  latest in `TRUCKS`, and `RESISTANCE` and `DRAGGING` don't see them. After a second such restart,
  readings for the same instants get status 4.
- Status 3 isn't final. The same report is accepted once its times are no more than five minutes
  ahead, so anyone who overhears a wrong clock's reports can have them saved later.

**Unused slips slow `TRUCKS` and `LEGS`,** which look back until they find five used ones. With
years of unused daily slips on hundreds of trucks, `TRUCKS` takes several seconds. Reports are still
taken meanwhile.

**Data from earlier versions opens, but isn't all worked out again.**

- Saved legs are weighed by today's fit, but a saved best quarter hour stands, and so does a finding
  that a leg has none, until the truck reports new motion in that quarter. It may be from when
  change between minutes counted, so a brake that stuck then can still skew its weight, and a slip
  on it later ones. Withdraw such a slip if you doubt it.
- The first version took 0.5 m/s for motion, and had no quarter hours. Its legs stay as they are,
  and take slips, until the truck reports motion in one or within two minutes of it. That leg is
  then made again by today's rules, as one leg, several or none, while other reports briefly wait.
- Back the folder up before you upgrade. The first version won't open one that this version has
  saved legs in, and a version from before slips won't open one that has slips.

## What's proved, and what's only tested

The proofs cover which readings go into a leg, which slips correct it, and who may change them.
**They don't show that a fitted weight, margin or resistance is right.** `stet prove` checks them,
and `stet test --scripts` runs the tests. AGENTS.md says where the code and the tests are.

**These are proved** of what the server works out, in calls that don't panic:

- Readings are recorded only from a report that their own truck signed. A stored one is never
  changed or removed. Status 0 is given only once the store has confirmed a change, and each of the
  report's readings has been found stored.
- However late or often readings arrive, none is in two legs, and each one at 2 m/s or more is in
  one. Legs start and end as described, and each is fitted from just its own driving, counted once.
- What a braking reading measured adds nothing to the fit. Every clean stretch lasts five seconds or
  more at 2 m/s or more, with no gap or jump in speed.
- No weight is given without 18 stretches and enough change within their parts. Drag that differs
  only from one part's points to another's changes neither the mass nor the margin.
- A leg's best quarter hour is the best of its own, and is used just when the whole leg is too short
  or too steady. A leg's resistance counts all of its stretches.
- Daily figures that rise by 3 N/t or more each day are `rising` by the ninth. A truck is `rising`
  or `raised` if its last two figures are 25 N/t or more above all of an earlier run, with a figure
  or more between. That run is three of its latest 30 in a row, or any fifteen in a row.
- One bad day never makes a truck `rising` or `raised`, if its other days are within 3 N/t of its
  usual figure. Two days back within 3 N/t of it clear a truck that was never more than 3 N/t below.
- A truck gets a line in `DRAGGING` just if it's `rising` or `raised`, or none of its last six days
  of driving has a figure.
- A request is answered only after the connection's token has been accepted. If data that it needs
  can't be read, it gets `ERR`, and not a shorter list.
- Only signed-in staff change slips, and a slip is recorded in the name of the token's owner.
  `SCALE` and `UNSCALE` succeed only after making the edit that was parsed, and after the store has
  confirmed a change. They change nothing else that's saved, and never overwrite a slip.
- Each slip's status and each leg's factor are as described, and so is the rounding. Another truck's
  slips, and those from after a leg's end, don't change its factor.
- A truck's `moved` is its last reading at 2 m/s or more, and its weight in `TRUCKS` is its latest
  leg's, corrected by that leg's factor.

**Everything else is only tested,** which includes these:

- Weights, margins and resistances are compared with a plain model's, and with the truth on
  simulated trucks with noisy sensors. So finding the stretches, the physics, the other conditions
  for a weight, and that a good leg gets one are only tested. Nothing has been tried on real trucks,
  in rain or on rough roads.
- Sorting a truck's past year of legs into days, working out their figures, and the false alarms in
  wind are only tested. The seasons are simulated only as a swing in the daily figures.
- Reading a request or a report's fields, passing a request on for the right truck, choosing and
  ordering what's listed, applying the factor in `LEGS`, and printing a reply or a receipt are only
  tested.
- It's only tested that valid reports, slips and tokens are accepted, that others get the right
  refusal, and that no key or token reaches a reply, the log or the saved data.
- The proofs trust the storage library. It's only tested that an edit is within the change that was
  confirmed, that it shows in the next reply, and that it survives crashes and a failing disk.
- The proofs don't check data that's already on disk. In a folder that has the first version's legs,
  the rules about legs, slips' statuses, the factor and `TRUCKS` are only tested, as is rebuilding
  those legs. So are the rules about legs in a folder that has a best quarter hour, or a lack of
  one, from the earlier fit.

Every change is also checked as it's made. Each leg that it touches has to be two minutes from its
truck's others, and to hold just its own driving. Otherwise nothing is saved, and the report gets
status 1.
