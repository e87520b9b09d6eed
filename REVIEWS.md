# Reviews

## 2027-01-08, of 432ffc8

One bug, which is rare. Below, "hills" and "flat" are as in TICKET.md, times are yesterday's, and a
truck has an empty weight of 9,000 kg and a drag area of 0.

### Bug: a valid report of late readings gets status 1 however often it's sent

**Input.** Send hills at 20 t from 08:00 to 08:10, without the reading for 08:00:05. Then send one
report with these two readings, each with force 7280, speed 10000 and slope 300:

- 08:00:05.000, with the brakes off
- 08:00:24.500, with the brakes on

**The right answer** is status 0, with both on disk. They're signed, in range, in the past and for
free instants. README.md's status 1 means that sending the report again later will save it.

**What it did.** It gave status 1 every time, also after a restart, and saved nothing. The log says
`can't save the readings of a: a leg's sums move only with those of its own windows`. With hills at
20 t from 09:00 to 09:01 in the same report, those weren't saved either, and `TRUCKS` stayed at
`moved=08:09:59.000Z`. Sent one to a report, the same two readings each get 0. A truck that retries
until it's confirmed never gets past this report.

It happens with whole seconds and no braking too. Send the same hills without 08:00:09 and 08:00:29,
and with a force of 7288 at 08:00:22. Then send those two in one report, with forces of 7298 and
7262. Both inputs were made so that the late readings' effects on the leg cancel exactly, which
noisy sensors will seldom do.

### Known gaps, for the owner to decide

README.md or NOTES.md names each of these, and the owner has accepted some. Each was tried, and
could hurt a user.

Wrong weights, with no warning:

1. **A slip on arrival.** Trips of 20 t at 08:00, 22 t at 08:16 and 30 t at 10:00, and a true slip of
   20000 at 08:12. It's `used` on the second leg, and `TRUCKS` shows the third as 27,273 ± 819 kg.
   `TRUCKS` has no `fitted_kg`, so nothing there shows that a slip moved it.
2. **A stop under two minutes.** An hour of hills at 24 t, 110 s of silence and five minutes at 16 t
   show as 23,385 ± 1,239.
3. **A clock that's set back.** A trip of 24 t, and one of 16 t whose readings fall half a second
   after the first's, all get status 0 and show as 20,000 ± 600.
4. **A bad force sensor.** One that reads 20% high shows 20 t as 24,000 ± 720, and the true slip is
   `suspect`. One that reads a tenth shows `gross_kg=2000 load_kg=-7000 margin_kg=60`.
5. **A replaced sensor.** After five slips on one that read 10% high, a good one shows 20 t as
   18,182 ± 546.
6. **A mistyped slip undoes a good one on the same leg.** A leg fitted at 22,000 has a slip of 20000,
   and then a later one of 2000. The first is `superseded` and the second `suspect`, so the weight
   goes back to 22,000 ± 660.
7. **Wind and noise.** A 6 m/s headwind showed 7.5 t as 6,963 ± 217. Speed noise of 0.2 m/s on gentle
   hills showed 20 t as 19,041 ± 726.

Weights and faults that aren't shown:

8. **A truck on flat roads is never in `DRAGGING`,** since only weighed legs count. One whose
   resistance rose from 70 to 180 N/t in twelve days of flat wasn't listed, and `RESISTANCE` was
   empty. It looks just like a healthy truck, though rule 6 in NOTES.md makes no exception.
9. **One reading in the yard** at 08:13, after a trip of 20 t at 08:00, takes the weight out of
   `TRUCKS`. This is the open question in NOTES.md.
10. **A leg loses its weight.** Hills at 20 t from 08:13 to 08:17 are weighed. After an hour of flat,
    the leg is `too_steady`.

Others:

11. **False alarms.** Of 20 healthy 7.5 t trucks that drove one way in a day's wind, 16 were listed
    after 30 days. So was a truck with one bad shift across midnight.
12. **Tokens can be guessed quickly** from a private address: 13,000 tries a second on loopback.
13. **`TRUCKS` is slow with unused slips:** 2.6 s for 300 trucks with a year of daily ones.

### What was tried, and held

All of it was on the built server.

- A model written apart from the code matched `LEGS`, `SCALES` and `TRUCKS` in 457 comparisons. They
  covered 80 trucks with ragged, shuffled readings, gaps on both sides of two minutes, slips on both
  sides of each edge, withdrawals and kills. It matched for 80 more that began in a folder written
  by the first version, once their legs were rebuilt.
- Taking the best of many quarter hours doesn't spoil the margin. On simulated legs of up to 4½ hours
  at 7.5 to 40 t, at least 191 of 200 margins held the truth in each setting. On roads barely hilly
  enough to be weighed it was lower: 38 of 43 at 20 t, and 41 of 43 at 7.5 t.
- Eight stops and kills, while eight trucks and a dispatcher were writing, lost none of 23,648
  confirmed reports and 3,408 slips.
- With each saved file in turn cut in half or removed, it either refused to start or gave the same
  answers. A second server on the folder is refused, and a link to the folder works. With the folder
  replaced while in use, changes get status 1 or `try_again`.
- With 300 trucks and a year of ten short legs a day, `TRUCKS` took 14 ms and `DRAGGING` 0.4 s. Eight
  `DRAGGING`s at once delayed a receipt by 0.14 s at most.
- Empty, oversized and unsigned datagrams, values out of range, 1,000 readings a second, a name that
  begins another, leap seconds, offsets, the years 0 and 9999, long lines and a line that's cut off.

## 2027-01-08, a second review, of 4115309

One new bug, which gives wrong weights with no warning. The code is as it was for the review above,
so that one's bug is still open. The terms and the trucks are as they are there.

### Bug: a brake that starts to drag partway through a leg gives a wrong weight with a narrow margin

**Input.** A truck of 20 t goes over a hill, and a brake sticks at the top. Send a reading each
second at 10 m/s with the brake flag off, taking these by turns for ten seconds each:

- From 08:00 to 08:10, at 70 N/t: slope 500 with force 11200, and slope 100 with force 3360.
- From 08:10 to 08:20, at 170 N/t: slope -100 with force 1440, and slope -500 with force -6400.

**The right answer** is a weight whose margin holds 20,000, or no weight. Either half, sent alone,
shows 20,000 ± 600. Rule 5 in NOTES.md says that the true weight is nearly always within the margin,
but for the limits in README.md, and none of those applies. The sensors are exact, there's no wind,
stop or slip, and the error doesn't last the whole leg. A dragging brake is what SPEC.md is about.

**What it did.** `LEGS` and `TRUCKS` show `gross_kg=17645 load_kg=8645 margin_kg=533`. That's out by
over four margins, and on the side that flatters the truck's range.

- **It doesn't take a made-up input.** With noisy sensors and changing speeds, on ten minutes up at
  3% and ten down, and 60 N/t more from the top, none of 80 margins held the truth. With no fault
  all 80 did, and so did all 80 with the fault on a rolling road with no lasting climb.
- **A change of surface does it to a healthy truck.** After a 3% climb on gravel (150 N/t) and then a
  flat road (70 N/t), none of 80 held. At highway speeds, 20 t averaged 24,708 ± 955.
- **A true slip spreads it.** One of 20000 at 08:05 on the leg above is `used`, and a sound trip of
  30 t at 10:00 then shows as 34,004 ± 1,021.
- **It can hide the fault from the mechanics,** against rule 6. On each of twelve days, send ten
  minutes of flat at 20 t, and then ten at slope 300 with a force of 7280 that grows by 200 a day,
  as from a brake that binds once it's warm. Resistance on the climb goes from 70 to 180 N/t.
  `RESISTANCE` *falls* from 70 to 51, `DRAGGING` is empty, and the last leg shows 27,483 ± 825.

### More gaps, for the owner to decide

Each follows from a rule in README.md or NOTES.md, was tried, and could hurt a user.

14. **A fault outside the best quarter hour isn't seen.** Each day had 15 minutes of hills at 70 N/t,
    and then three hours of flat that rose from 70 to 180 N/t over twelve days. `RESISTANCE` said 70
    every day, and the truck wasn't listed.
15. **A stuck brake that keeps the brake flag on isn't seen.** After six good days and six such, the
    legs were `too_short`, and the truck wasn't listed.
16. **A truck that's already dragging when it joins the fleet isn't listed,** at 170 N/t for twelve
    days. Nor is one that had a single day at 70 first.
17. **A queue takes a leg's weight away.** After a trip of 20 t at 08:00, the truck moves at 2.5 m/s
    for the first four seconds of each minute. At 08:32 the leg turns `too_short`, though its first
    quarter hour has a weight. README.md warns of a lost weight only under `too_steady`.
18. **A clock that restarts at 1970** gets status 0, and the trip is filed there, so it isn't the
    truck's latest leg. After a second such restart, readings for the same instants get status 4.
19. **Status 3 isn't final.** The same bytes got status 0 from another socket, once their time was
    within five minutes. So whoever overhears a wrong clock's reports can have them saved later.

### What was tried, and held

All of it was on the built server.

- A full disk, failing syncs and a limit on file size, each while six trucks were writing. Reports
  got status 1 and `SCALE` got `try_again`, reads went on, and it recovered with no restart. After a
  kill, all 35,064 confirmed reports were there. The first two faults were injected into its calls.
- Bits flipped in its saved files, 60 times. It either refused to start or gave the same answers.
- 300 trucks sending a reading to a datagram, and then a week of full shifts: 56 million readings,
  about 1 GB on disk and 130 MB of memory. `TRUCKS` took 14 ms at most, and a restart 0.14 s.
- A 30-day leg sent newest first, and then late braking in its best quarter hours. Also 100,000 legs
  in one truck's year, and a fleet of 50,000 trucks. No request took over 0.3 s.
- Margins on one long climb in gusts (153 of 160 held), with cold tires, at ten readings a second,
  and with a true drag area of 8 m² where the fleet's file has 5.5.
- Empty, repeated and malformed tokens and fleet entries, with no key in any error. A truck taken
  out of the fleet and put back, and a second server on the trucks' port.
- CRLF, tabs, odd numerals, 1,000 slips sent without waiting and then paged, and a client that never
  reads. 5,000 strangers with half a line each delayed a new sign-in by 5 s, and reports still got 0.
