// Cases that the server is known to get wrong, and that the owner has accepted. If a change
// improves on one, change README.md too. Those that take data from an earlier version are with the
// state's tests, which can write such data.
import math { tau }
import random
import server/scenarios { checkpoint, wait }
import ./accuracy { covered_after, expect_margins_in_gusts }
import ./clients {
  ask, enter, expect_truck_line, lines_of, midnight, slip_statuses, unscale, upload, upload_all,
  upload_leg,
}
import ./driving { Trip, drive, whole }
import ./logs {
  at_speed, by_turns, cruising, days_earlier, flat, harder_by, hills, starting_at, trip_of,
}
import ./main { with_dragless_truck, with_server }
import ./readings { Reading }
import ./scenes/legs { expect_lines, trips_with_twitch }
import ./state { only_leg, recorded }
import ./trend { Resistance, judge }
import ./weather { Conditions, flagged, months, scatter }

// **Weights outside their margins.**

// An hour at about 20 m/s, on a road that rises and falls every six minutes.
data Haul {
  start_ms: Int = 0,
  mass_kg: Int = 20_000,
  steepest: F64,            // in radians
  slowing: F64 = 0.0,       // the m/s that it loses on a climb, and gains on a descent
  headwind: F64 = 0.0,      // in m/s
  speed_noise: F64 = 0.05,  // the standard deviation of each reading's error, in m/s
  slope_noise: F64 = 0.002,
}

fn readings_of(haul: Haul, seed: Int = 1) -> List<Reading> {
  var rng = random.new(seed)
  List.filled_by(3_600, second => {
    phase = tau * F64(second) / 360.0
    (angle, speed) = (haul.steepest * phase.sin(), 20.0 - haul.slowing * phase.sin())
    acceleration = -haul.slowing * phase.cos() * tau / 360.0
    force = F64(haul.mass_kg) * (acceleration + 9.81 * angle.sin() + 0.07)
      + 0.6125 * 5.5 * (speed + haul.headwind).powi(2)
    Reading {
      at: haul.start_ms + second * 1_000,
      force: whole(force + 200.0 * rng.normal()),
      speed: whole(1_000.0 * (speed + haul.speed_noise * rng.normal())),
      slope: whole(10_000.0 * (angle.tan() + haul.slope_noise * rng.normal())),
      is_braking: false,
    }
  })
}

// Of twenty hauls, how many percent too light they are on average, and how many margins are wrong.
fn shortfall(haul: Haul) -> (Int, Int) {
  found = List.filled_by(20, seed => only_leg(recorded(readings_of(haul, seed))).weigh())
  percent = 100.0 - F64(found.sum(one => Int(one.mass_kg))) * 5.0 / F64(haul.mass_kg)
  (whole(percent), found.count(one => (one.mass_kg - haul.mass_kg).abs() > one.margin_kg))
}

test "known limit: on a gentle road, noisy sensors make a truck lighter than its margin allows" {
  gentle = Haul { steepest: 0.017 }
  expect shortfall(gentle) == (1, 0)
  expect shortfall(Haul { ..gentle, speed_noise: 0.2 }) == (8, 20)
  expect shortfall(Haul { ..gentle, slope_noise: 0.01 }) == (8, 20)
}

test "known limit: so does a headwind, if a light truck slows on the climbs" {
  hilly = Haul { mass_kg: 7_500, steepest: 0.03, slowing: 4.0 }
  expect shortfall(hilly) == (0, 0)
  expect shortfall(Haul { ..hilly, headwind: 6.0 }) == (7, 20)
  expect shortfall(Haul { ..hilly, headwind: 6.0, mass_kg: 40_000 }) == (2, 0)
}

test "known limit: one reading at 2 m/s hides a stop, and the margin may not show it" {
  loaded = drive(Trip { mass_kg: 24_000, minutes: 60 })
  twitch = Reading { at: 3_705_000, force: 0, speed: 2_000, slope: 0, is_braking: true }
  lightened = drive(Trip { mass_kg: 16_000, minutes: 5, start_ms: 3_810_000 }, seed: 2)
  found = only_leg(recorded(loaded + [twitch] + lightened)).weigh()
  expect found.mass_kg - found.margin_kg > 20_000
}

test "known limit: a stray reading at 2 m/s hides a cargo stop" with scenarios {
  expect_lines(trips_with_twitch(2_000), [
    "08:00:00 09:08:29 gross_kg=23390 load_kg=14390 margin_kg=1472",
    "2027-02-28 newtons_per_tonne=70 legs=1",
  ])
}

test "known limit: resistance that changes with the slope inside parts passes for weight"
    with scenarios {
  // Twenty tonnes, at 170 N a tonne on each climb and 70 on each descent.
  expect_lines(by_turns((300, 9_280), (-300, -4_480), "08:00:00", "08:10:00"), [
    "08:00:00 08:09:59 gross_kg=23401 load_kg=14401 margin_kg=703",
    "2027-02-28 newtons_per_tonne=103 legs=1",
  ])
}

test "known limit: in gusts, margins on very light, short legs fall a little short of 95%" {
  set_time_limit(120s)
  expect_margins_in_gusts(mass_kg: 4_000, minutes: 8, least_weighed: 90, most_missed: 7)
}

test "known limit: one slip from a short, light leg passes on its error, and five average it out" {
  set_time_limit(120s)
  light = Trip { mass_kg: 7_500, minutes: 8, wind: 3.0 }
  expect [0, 1, 5].map(count => covered_after(List.filled(count, light), 100)) == [40, 33, 39]
}

test "known limit: a mistyped slip undoes a good one on its leg until withdrawn" with scenarios {
  corrected = "10:00:00 10:09:59 gross_kg=30000 load_kg=21000 margin_kg=900 fitted_kg=33000"
  with_dragless_truck(() => {
    upload_all(trip_of(22, 8) + trip_of(33, 10))
    enter([("08:05:00", 20_000)])
    expect lines_of("LEGS ada")[0] == corrected

    enter([("08:06:00", 2_000)])
    expect slip_statuses() == ["suspect", "superseded"]
    expect lines_of("LEGS ada")[0] == "10:00:00 10:09:59 gross_kg=33000 load_kg=24000 margin_kg=990"

    expect unscale("08:06:00") == ["OK 0"]
    expect lines_of("LEGS ada")[0] == corrected
  })
}

// **Legs with no weight.**

test "known limit: two minutes of crawling start a new leg" with scenarios {
  crawl = at_speed(1_999, flat(20, "08:10:00", "08:12:00"))
  expect_lines(hills(20, "08:00:00", "08:10:00") + crawl + flat(20, "08:12:00", "08:30:00"), [
    "08:12:00 08:29:59 no_weight=too_steady",
    "08:00:00 08:09:59 gross_kg=20000 load_kg=11000 margin_kg=600",
    "2027-02-28 newtons_per_tonne=70 legs=1",
  ])
}

test "known limit: ten minutes in town don't always weigh a leg that then has an hour on the flat" {
  set_time_limit(120s)
  var weighed = 0, covered = 0
  for seed in 0..100 {
    town = drive(Trip { minutes: 10 }, seed)
    highway = drive(Trip { start_ms: 600_000, minutes: 60, is_steady: true }, seed)
    estimate = only_leg(recorded(town + highway)).weigh() catch _ { continue }
    weighed += 1
    if (estimate.mass_kg - 20_000).abs() <= estimate.margin_kg { covered += 1 }
  }

  // In the rest, the quarter hour is too steady as well, since a third of it is on the flat.
  expect weighed == 69
  expect covered * 100 >= weighed * 95
}

// **What mechanics are told.**

test "known limit: on one-way days, a lasting wind flags about half of healthy 12-tonne trucks" {
  set_time_limit(120s)
  trucks = months(Conditions { daily_wind: 3.0 })
  expect 20.0 <= scatter(trucks) <= 26.0
  expect 3 <= flagged(trucks) <= 7
}

// Of a thousand healthy trucks, how many are listed in midwinter. Their figures scatter by 5.
fn listed_in_winter(above_summer: F64) -> Int {
  var rng = random.new(1)
  List
    .filled_by(1_000, _ => {
      year: List<Resistance> = List.filled_by(365, day => {
        whole(70.0 + above_summer / 2.0 * (tau * F64(day) / 365.0).cos() + 5.0 * rng.normal())
      })

      judge(year)
    })
    .count(verdict => verdict.is_dragging)
}

test "known limit: a winter that's 20 above the summer lists a quarter of healthy trucks" {
  expect listed_in_winter(15.0) <= 30
  expect 220 <= listed_in_winter(20.0) <= 320
}

test "known limit: one bad shift that runs past midnight counts as two bad days" with scenarios {
  with_server(() => {
    for day in 0..5 {
      for hour in [20, 22, 24, 26] {
        upload_leg(midnight(days_ago: 5 - day) + hour * 3_600_000, if day < 4 { 70 } else { 130 })
      }
    }

    expect ask("DRAGGING") == ["OK 1", "ada raised newtons_per_tonne=70,70,70,70,100,130"]
  })
}

test "known limit: a truck that's dragging from its first day isn't listed" with scenarios {
  with_dragless_truck(() => {
    for days in 0..12 {
      upload_all(days_earlier(days, harder_by(2_000, trip_of(20, 8))))
    }

    expect lines_of("RESISTANCE ada")
      == List.filled_by(12, day => "2027-02-{17 + day} newtons_per_tonne=170 legs=1")
    expect lines_of("DRAGGING") == []
  })
}

// **Wrong clocks.**

test "known limit: a clock that restarts at 1970 has its trips filed there" with scenarios {
  weight = "gross_kg=20000 load_kg=11000 margin_kg=600"
  with_dragless_truck(() => {
    upload_all(trip_of(20, 8) + starting_at(0, trip_of(30, 8)))
    expect lines_of("LEGS ada") == [
      "08:00:00 08:09:59 {weight}",
      "1970-01-01T00:00:00 1970-01-01T00:09:59 gross_kg=30000 load_kg=21000 margin_kg=900",
    ]
    expect_truck_line("empty_kg=9000 moved=08:09:59 {weight}")
    expect lines_of("RESISTANCE ada") == ["2027-02-28 newtons_per_tonne=70 legs=1"]
    expect upload(starting_at(0, trip_of(25, 8))[..60]) == :clashed
  })
}

test "known limit: a report that was too far ahead is accepted later" with scenarios {
  with_dragless_truck(() => {
    report = at_speed(10_000, [cruising(checkpoint().at + 302_000)])
    expect upload(report) == :in_the_future
    expect lines_of("LEGS ada") == []

    wait(3s)
    expect upload(report) == :saved
    expect lines_of("LEGS ada") is [leg] and leg.ends_with(" no_weight=too_short")
  })
}
