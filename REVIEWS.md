# Reviews

## 2027-01-08, of 432ffc8

One bug, which is rare. Below, "hills" and "flat" are as in TICKET.md, times are yesterday's, and a
truck has an empty weight of 9,000 kg and a drag area of 0.

### Bug: a valid report of late readings gets status 1 however often it's sent

**Input.** Send hills at 20 t from 08:00 to 08:10, without the reading for 08:00:05. Then send one
report with these two readings, each with force 7280, speed 10000 and slope 300:

- 08:00:05.000, with the brakes off
- 08:00:24.500, with the brakes on

**The right answer** is status 0, with both on disk. They're signed, in range, in the past and for
free instants. README.md's status 1 means that sending the report again later will save it.

**What it did.** It gave status 1 every time, also after a restart, and saved nothing. The log says
`can't save the readings of a: a leg's sums move only with those of its own windows`. With hills at
20 t from 09:00 to 09:01 in the same report, those weren't saved either, and `TRUCKS` stayed at
`moved=08:09:59.000Z`. Sent one to a report, the same two readings each get 0. A truck that retries
until it's confirmed never gets past this report.

It happens with whole seconds and no braking too. Send the same hills without 08:00:09 and 08:00:29,
and with a force of 7288 at 08:00:22. Then send those two in one report, with forces of 7298 and
7262. Both inputs were made so that the late readings' effects on the leg cancel exactly, which
noisy sensors will seldom do.

### Known gaps, for the owner to decide

README.md or NOTES.md names each of these, and the owner has accepted some. Each was tried, and
could hurt a user.

Wrong weights, with no warning:

1. **A slip on arrival.** Trips of 20 t at 08:00, 22 t at 08:16 and 30 t at 10:00, and a true slip of
   20000 at 08:12. It's `used` on the second leg, and `TRUCKS` shows the third as 27,273 ± 819 kg.
   `TRUCKS` has no `fitted_kg`, so nothing there shows that a slip moved it.
2. **A stop under two minutes.** An hour of hills at 24 t, 110 s of silence and five minutes at 16 t
   show as 23,385 ± 1,239.
3. **A clock that's set back.** A trip of 24 t, and one of 16 t whose readings fall half a second
   after the first's, all get status 0 and show as 20,000 ± 600.
4. **A bad force sensor.** One that reads 20% high shows 20 t as 24,000 ± 720, and the true slip is
   `suspect`. One that reads a tenth shows `gross_kg=2000 load_kg=-7000 margin_kg=60`.
5. **A replaced sensor.** After five slips on one that read 10% high, a good one shows 20 t as
   18,182 ± 546.
6. **A mistyped slip undoes a good one on the same leg.** A leg fitted at 22,000 has a slip of 20000,
   and then a later one of 2000. The first is `superseded` and the second `suspect`, so the weight
   goes back to 22,000 ± 660.
7. **Wind and noise.** A 6 m/s headwind showed 7.5 t as 6,963 ± 217. Speed noise of 0.2 m/s on gentle
   hills showed 20 t as 19,041 ± 726.

Weights and faults that aren't shown:

8. **A truck on flat roads is never in `DRAGGING`,** since only weighed legs count. One whose
   resistance rose from 70 to 180 N/t in twelve days of flat wasn't listed, and `RESISTANCE` was
   empty. It looks just like a healthy truck, though rule 6 in NOTES.md makes no exception.
9. **One reading in the yard** at 08:13, after a trip of 20 t at 08:00, takes the weight out of
   `TRUCKS`. This is the open question in NOTES.md.
10. **A leg loses its weight.** Hills at 20 t from 08:13 to 08:17 are weighed. After an hour of flat,
    the leg is `too_steady`.

Others:

11. **False alarms.** Of 20 healthy 7.5 t trucks that drove one way in a day's wind, 16 were listed
    after 30 days. So was a truck with one bad shift across midnight.
12. **Tokens can be guessed quickly** from a private address: 13,000 tries a second on loopback.
13. **`TRUCKS` is slow with unused slips:** 2.6 s for 300 trucks with a year of daily ones.

### What was tried, and held

All of it was on the built server.

- A model written apart from the code matched `LEGS`, `SCALES` and `TRUCKS` in 457 comparisons. They
  covered 80 trucks with ragged, shuffled readings, gaps on both sides of two minutes, slips on both
  sides of each edge, withdrawals and kills. It matched for 80 more that began in a folder written
  by the first version, once their legs were rebuilt.
- Taking the best of many quarter hours doesn't spoil the margin. On simulated legs of up to 4½ hours
  at 7.5 to 40 t, at least 191 of 200 margins held the truth in each setting. On roads barely hilly
  enough to be weighed it was lower: 38 of 43 at 20 t, and 41 of 43 at 7.5 t.
- Eight stops and kills, while eight trucks and a dispatcher were writing, lost none of 23,648
  confirmed reports and 3,408 slips.
- With each saved file in turn cut in half or removed, it either refused to start or gave the same
  answers. A second server on the folder is refused, and a link to the folder works. With the folder
  replaced while in use, changes get status 1 or `try_again`.
- With 300 trucks and a year of ten short legs a day, `TRUCKS` took 14 ms and `DRAGGING` 0.4 s. Eight
  `DRAGGING`s at once delayed a receipt by 0.14 s at most.
- Empty, oversized and unsigned datagrams, values out of range, 1,000 readings a second, a name that
  begins another, leap seconds, offsets, the years 0 and 9999, long lines and a line that's cut off.
