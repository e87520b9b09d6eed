// Where legs start and end, and what they weigh, in LEGS.
import random
import server/scenarios
import ../clients {
  ask, enter, expect_truck_line, lasting_lines, lasting_lines_of_all, midnight, upload_all,
}
import ../driving { Trip, drive, drive_exactly }
import ../logs {
  at_speed, by_turns, cruising, days_earlier, flat, harder_by, hills, trip_of, yesterday_at,
}
import ../main { with_dragless_truck, with_server }
import ../readings { Reading, Speed }

with scenarios

// Sends the readings in order or shuffled, and expects these lines from LEGS and then RESISTANCE.
pub fn expect_lines(log: [Reading], expected: [Text]) {
  var arrivals = copy log, rng = random.new(1)
  if each(false, true) { rng.shuffle(edit arrivals) }
  with_dragless_truck(() => {
    upload_all(arrivals)
    expect lasting_lines_of_all(["LEGS ada", "RESISTANCE ada"]) == expected
  })
}

// **The list.**

test "a dispatcher reads each leg's weight, or why it has none" {
  with_server(() => {
    upload_all(drive(Trip { minutes: 10, mass_kg: 30_000 }))
    upload_all(drive(Trip { start_ms: 900_000, minutes: 5, is_steady: true }))
    upload_all(drive(Trip { start_ms: 1_800_000, minutes: 1 }))
    expect ask("LEGS ada") == [
      "OK 3",
      "1970-01-01T00:30:00.000Z 1970-01-01T00:30:59.000Z no_weight=too_short",
      "1970-01-01T00:15:00.000Z 1970-01-01T00:19:59.000Z no_weight=too_steady",
      "1970-01-01T00:00:00.000Z 1970-01-01T00:09:59.000Z gross_kg=29779 load_kg=20779 margin_kg=1226",
    ]
    expect ask("LEGS bo") == ["OK 0"]
    expect ask("LEGS eve") == ["ERR unknown_truck"]
    expect ask("TRUCKS") == [
      "OK 3",
      "ada empty_kg=9000 moved=1970-01-01T00:30:59.000Z",
      "bo empty_kg=7000",
      "cy empty_kg=12000",
    ]
  })
}

test "older legs come on the next page" {
  with_server(() => {
    upload_all(List.filled_by(101, i => cruising(i * 120_000)))
    page = ask("LEGS ada")
    expect page[0] == "OK 100"
    expect ask("LEGS ada {page[100].cut(' ').0}")
      == ["OK 1", "1970-01-01T00:00:00.000Z 1970-01-01T00:00:00.000Z no_weight=too_short"]
  })
}

test "a leg started before a time, even if by less than a millisecond" {
  with_server(() => {
    upload_all([cruising(1_000)])
    expect ask("LEGS ada 1970-01-01T00:00:01.000000Z")[0] == "OK 0"
    expect ask("LEGS ada 1970-01-01T00:00:01.000001Z")[0] == "OK 1"
  })
}

test "each truck is weighed with its own drag area and empty weight" {
  with_server(() => {
    // Both weigh 20 tonnes. Rounding each stretch to whole newtons and mm/s² adds a little.
    (truck, drag_area, weight) =
      each(("ada", 5.5, "gross_kg=20014 load_kg=11014"), ("cy", 8.0, "gross_kg=20010 load_kg=8010"))
    trip = Trip { start_ms: midnight(days_ago: 0), minutes: 4, drag_area }
    upload_all(drive_exactly(trip), truck)
    expect ask("RESISTANCE {truck}") == ["OK 1", "2027-03-01 newtons_per_tonne=70 legs=1"]
    expect ask("LEGS {truck}")[1].ends_with(" {weight} margin_kg=601")
  })
}

// **Cargo stops.**

// Two trips with different loads, and one stray reading at the dock between them.
pub fn trips_with_twitch(speed: Speed) -> List<Reading> {
  twitch = Reading { at: yesterday_at("09:01:45"), force: 0, speed, slope: 0, is_braking: true }
  hills(24, "08:00:00", "09:00:00") + [twitch] + hills(16, "09:03:30", "09:08:30")
}

test "a stray reading under 2 m/s doesn't hide a cargo stop" {
  expect_lines(trips_with_twitch(each(600, 1_999)), [
    "09:03:30 09:08:29 gross_kg=16000 load_kg=7000 margin_kg=480",
    "08:00:00 08:59:59 gross_kg=24000 load_kg=15000 margin_kg=720",
    "2027-02-28 newtons_per_tonne=70 legs=2",
  ])
}

test "inching forward under a loader doesn't hide a cargo stop" {
  inching = flat(0, "09:00:00", "09:15:00")
    .map(one => Reading { ..one, speed: if one.at % 60_000 >= 55_000 { 1_000 } else { 0 } })
  expect_lines(hills(9, "08:00:00", "09:00:00") + inching + hills(30, "09:15:00", "09:20:00"), [
    "09:15:00 09:19:59 gross_kg=30000 load_kg=21000 margin_kg=900",
    "08:00:00 08:59:59 gross_kg=9000 load_kg=0 margin_kg=270",
    "2027-02-28 newtons_per_tonne=70 legs=2",
  ])
}

// **The best quarter hour.**

test "a leg keeps its weight when it goes on along a flat road" {
  town = hills(20, "08:00:00", "08:10:00")
  (highway, end) =
    each((List<Reading>(), "08:09:59"), (flat(20, "08:10:00", "09:10:00"), "09:09:59"))
  expect_lines(town + highway, [
    "08:00:00 {end} gross_kg=20000 load_kg=11000 margin_kg=600",
    "2027-02-28 newtons_per_tonne=70 legs=1",
  ])
}

test "a quarter hour that two legs share weighs a flat leg by its own driving" {
  log = hills(24, "07:50:00", "08:03:00")
    + hills(16, "08:06:00", "08:15:00")
    + flat(16, "08:15:00", "10:00:00")
  expect_lines(log, [
    "08:06:00 09:59:59 gross_kg=16000 load_kg=7000 margin_kg=480",
    "07:50:00 08:02:59 gross_kg=24000 load_kg=15000 margin_kg=720",
    "2027-02-28 newtons_per_tonne=70 legs=2",
  ])
}

test "a flat leg takes the weight of the quarter hour with the smallest margin" {
  log = hills(21, "08:00:00", "08:05:00")
    + flat(20, "08:05:00", "10:00:00")
    + hills(20, "10:00:00", "10:05:00")
  expect_lines(log, [
    "08:00:00 10:04:59 gross_kg=20000 load_kg=11000 margin_kg=600",
    "2027-02-28 newtons_per_tonne=70 legs=1",
  ])
}

test "a flat leg has no weight if none of its quarter hours has enough change" {
  middle = each(flat(20, "08:14:00", "08:16:00"), hills(20, "08:14:00", "08:16:00"))
  log = flat(20, "08:00:00", "08:14:00") + middle + flat(20, "08:16:00", "10:00:00")
  expect_lines(log, ["08:00:00 09:59:59 no_weight=too_steady"])
}

test "of two quarter hours with the same margin, the earlier gives the weight" {
  (early_force, late_force, weight) =
    each((7_280, 7_274, "20000 load_kg=11000"), (7_274, 7_280, "19990 load_kg=10990"))
  log = by_turns((300, early_force), (-300, -4_480), "08:00:00", "08:05:00")
    + flat(20, "08:05:00", "10:00:00")
    + by_turns((300, late_force), (-300, -4_480), "10:00:00", "10:05:00")
    + flat(20, "10:05:00", "10:15:00")
  expect_lines(log, [
    "08:00:00 10:14:59 gross_kg={weight} margin_kg=600",
    "2027-02-28 newtons_per_tonne=70 legs=1",
  ])
}

test "a leg weighed by a quarter hour counts by all its stretches, toward the day that it started" {
  today = days_earlier(-1, hills(20, "00:00:00", "00:05:00"))
  log = harder_by(800, hills(20, "08:00:00", "08:15:00")) + flat(20, "22:00:00", "23:59:59") + today

  // There are 90 stretches at 110 N a tonne, and 750 at 70.
  expect_lines(log, [
    "22:00:00 2027-03-01T00:04:59 gross_kg=20000 load_kg=11000 margin_kg=600",
    "08:00:00 08:14:59 gross_kg=20000 load_kg=11000 margin_kg=600",
    "2027-02-28 newtons_per_tonne=74 legs=2",
  ])
}

test "a flat leg whose only lively quarter hour is a poor fit is still too steady" {
  log = hills(10, "08:00:00", "08:02:00")
    + hills(40, "08:02:00", "08:04:00")
    + flat(20, "08:04:00", "10:00:00")
  expect_lines(log, ["08:00:00 09:59:59 no_weight=too_steady"])
}

test "a leg that's a poor fit isn't weighed by a quarter hour" {
  log = hills(9, "08:00:00", "08:15:00") + hills(40, "08:15:00", "08:30:00")
  expect_lines(log, ["08:00:00 08:29:59 no_weight=poor_fit"])
}

test "when late braking spoils the best quarter hour, the next best gives the weight" {
  // The flat road counts toward the resistance, and 1,400 N is 67 for each of 21 tonnes.
  (early, late, resistance) = each((20, 21, 67), (21, 20, 70))
  log = hills(early, "08:00:00", "08:05:00")
    + flat(early, "08:05:00", "10:00:00")
    + hills(late, "10:00:00", "10:05:00")
  taps = log
    .filter(one => one.force == 364 * 20 or one.force == -224 * 20)
    .map(one => Reading { ..one, at: one.at + 500, is_braking: true, speed: 0 })
  expect_lines(log + taps, [
    "08:00:00 10:04:59 gross_kg=21000 load_kg=12000 margin_kg=630",
    "2027-02-28 newtons_per_tonne={resistance} legs=1",
  ])
}

// Hills from 08:00, and then four seconds of motion in each minute until 08:33.
fn trip_then_queue(queue_from: Str) -> List<Reading> {
  inching = flat(20, queue_from, "08:33:00").filter(one => one.at % 60_000 < 4_000)
  hills(20, "08:00:00", queue_from) + at_speed(2_500, inching)
}

test "a leg keeps its weight when it goes on in a queue" {
  weight = "gross_kg=20000 load_kg=11000 margin_kg=600"
  with_dragless_truck(() => {
    upload_all(trip_then_queue("08:10:00"))
    expect lasting_lines("LEGS ada") == ["08:00:00 08:32:03 {weight}"]
    expect lasting_lines("RESISTANCE ada") == ["2027-02-28 newtons_per_tonne=70 legs=1"]
    expect_truck_line("empty_kg=9000 moved=08:32:03 {weight}")
  })
}

test "a leg is still too short if none of its quarter hours has a weight" {
  expect_lines(trip_then_queue("08:03:00"), ["08:00:00 08:32:03 no_weight=too_short"])
}

// **Drag isn't weight.**

// Twenty tonnes, at 70 N a tonne on the way up and 170 on the way down.
fn hill_with_brake_stuck_at_the_top() -> List<Reading> {
  by_turns((500, 11_200), (100, 3_360), "08:00:00", "08:10:00")
    + by_turns((-100, 1_440), (-500, -6_400), "08:10:00", "08:20:00")
}

test "a brake that sticks partway through a leg shows in its resistance, and not in its weight" {
  expect_lines(hill_with_brake_stuck_at_the_top(), [
    "08:00:00 08:19:59 gross_kg=20000 load_kg=11000 margin_kg=600",
    "2027-02-28 newtons_per_tonne=120 legs=1",
  ])
}

test "a true slip on a leg where a brake stuck doesn't skew later weights" {
  with_dragless_truck(() => {
    upload_all(hill_with_brake_stuck_at_the_top() + trip_of(30, 10))
    enter([("08:05:00", 20_000)])
    expect lasting_lines("LEGS ada")[0]
      == "10:00:00 10:09:59 gross_kg=30000 load_kg=21000 margin_kg=900 fitted_kg=30000"
  })
}

test "a slope that changes only between parts gives no weight, whether or not a brake binds on it" {
  climb = (300, each(9_480, 7_280))
  log = flat(20, "08:00:00", "08:10:00") + by_turns(climb, climb, "08:10:00", "08:20:00")
  expect_lines(log, ["08:00:00 08:19:59 no_weight=too_steady"])
}
