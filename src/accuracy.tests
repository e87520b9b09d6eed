// Compares the estimates with the truth, on simulated trips.
import random
import ./correction
import ./driving { Trip, drive, drive_exactly }
import ./readings { Reading }
import ./slips { Slip }
import ./state { State, only_leg, recorded }

test "in still air, ten trips average within 2% of the mass and 4 N a tonne of the resistance" {
  (mass_kg, newtons_per_tonne) = (each(7_500, 18_000, 40_000), each(60.0, 120.0))
  trip = Trip { mass_kg, newtons_per_tonne, wind: 0.0 }
  trips = List.filled_by(10, seed => only_leg(recorded(drive(trip, seed))))
  estimates = trips.filter_map(leg => some(leg.weigh() catch :too_steady { return none }))

  // The heaviest truck needs its brakes to slow down, which leaves one trip too little change.
  count = estimates.size
  expect count == if mass_kg == 40_000 { 9 } else { 10 }
  expect (estimates.sum(found => Int(found.mass_kg)) / count - mass_kg).abs() <= mass_kg * 2 / 100
  expect (estimates.sum(found => found.resistance) / F64(count) - newtons_per_tonne).abs() <= 4.0
}

// Of a hundred trips in strong gusts, some short ones are too steady, or too gusty, to be weighed.
pub fn expect_margins_in_gusts(mass_kg: Int, minutes: Int, least_weighed: Int, most_missed: Int) {
  trip = Trip { mass_kg, minutes, wind: 3.0 }
  var weighed = 0, covered = 0, margins = 0
  for seed in 0..100 {
    estimate = only_leg(recorded(drive(trip, seed))).weigh() catch _ { continue }
    weighed += 1
    margins += estimate.margin_kg
    if (estimate.mass_kg - trip.mass_kg).abs() <= estimate.margin_kg { covered += 1 }
  }

  expect weighed >= least_weighed and weighed - covered <= most_missed

  // Gusts push with some 300 N, which on a short trip can pass for 500 kg. The rest is calibration.
  expect margins / weighed <= 500 + trip.mass_kg * 3 / 100
}

test "in gusts, about 95 margins in 100 hold the true mass, and they aren't needlessly wide" {
  set_time_limit(120s)
  (mass_kg, minutes, least_weighed, most_missed) =
    each((30_000, 8, 75, 3), (4_000, 40, 100, 5), (30_000, 40, 100, 5))
  expect_margins_in_gusts(mass_kg, minutes, least_weighed, most_missed)
}

test "the sensors' noise doesn't get a steady trip a weight" {
  log = drive(Trip { is_steady: true, minutes: 60 }, seed: each(0..5))
  expect only_leg(recorded(log)).weigh() fails :too_steady
}

test "after a cargo stop, the leg is as if nothing had come before" {
  loaded = drive(Trip { mass_kg: 36_000 })
  emptied = drive(Trip { mass_kg: 12_000, start_ms: 22 * 60_000 })
  expect recorded(loaded + emptied).legs_since("ada", 0)
    == recorded(loaded).legs_since("ada", 0) + recorded(emptied).legs_since("ada", 0)
}

test "a load that changes unseen, halfway through a leg, shows in the margin" {
  before = drive(Trip { mass_kg: 24_000 })
  after = drive(Trip { mass_kg: 16_000, start_ms: 21 * 60_000 })
  expect only_leg(recorded(before + after)).weigh().margin_kg > 2_000
}

// Makes each part of a one-leg log harder to drive, by up to 200 N a tonne at 20 t.
fn with_drag_in_each_part(edit rng: random.Rng, log: [Reading]) -> List<Reading> {
  var part_ms = 60_000
  while log[log.size - 1].at / part_ms - log[0].at / part_ms >= 16 { part_ms *= 2 }

  newtons = List.filled_by(16, _ => rng.below(4_000))
  log.map(one => Reading { ..one, force: one.force + newtons[one.at / part_ms % 16] })
}

test "drag that differs only from part to part changes no weight, even a quarter hour's" {
  set_time_limit(120s)
  var rng = random.new(each(0..40))
  town = Trip { start_ms: rng.below(1 << 30) * 1_000, minutes: 5 + rng.below(30) }
  highway = Trip {
    start_ms: town.start_ms + town.minutes * 60_000,
    minutes: each(0, 120),
    is_steady: true,
  }

  log = drive(town, seed: rng.below(1 << 30)) + drive(highway)
  dragged = only_leg(recorded(with_drag_in_each_part(edit rng, log)))
  expected = only_leg(recorded(log)).weigh() catch reason {
    expect dragged.weigh() fails given and given == reason
    return
  }

  found = dragged.weigh()
  expect (found.mass_kg, found.margin_kg) == (expected.mass_kg, expected.margin_kg)
}

test "wherever in a leg a brake drags, the leg's resistance is the true average" {
  var rng = random.new(each(0..40)), log = List<Reading>(), newtons_per_tonne = List<F64>()

  // Each spell is a whole number of parts, and has a resistance of its own.
  spells = 1 + rng.below(8)
  lively = rng.below(spells)
  for spell in 0..spells {
    newtons_per_tonne.push(70.0 + F64(rng.below(200)))
    log.append(drive_exactly(Trip {
      start_ms: spell * 32 * 60_000,
      minutes: 32,
      newtons_per_tonne: newtons_per_tonne[spell],
      is_steady: spell != lively,
    }))
  }

  estimate = only_leg(recorded(log)).weigh()
  expect (estimate.resistance - newtons_per_tonne.sum() / F64(spells)).abs() < 0.5
  expect estimate.stretches == log.size / 10
}

test "no amount of inching, braking or flat road takes away a quarter hour's weight" {
  var rng = random.new(each(0..40))
  trip = Trip { start_ms: rng.below(1_000) * 900_000, minutes: 4 + rng.below(12) }
  idle = drive_exactly(Trip {
    start_ms: trip.start_ms + trip.minutes * 60_000,
    minutes: rng.below(300),
    is_steady: true,
  })

  after = each(
    idle.filter(one => one.at % 60_000 < 4_000),
    idle.map(one => Reading { ..one, is_braking: true }),
    idle,
  )
  leg = only_leg(recorded(drive_exactly(trip) + after))
  expect (leg.weigh().mass_kg - trip.mass_kg).abs() <= 20
}

// Forty trucks each drive `scaled` with a true slip for each trip, and then twenty minutes at 20 t.
// Returns how many have the truth within that last leg's margin.
pub fn covered_after(scaled: [Trip], sensor_percent: Int) -> Int {
  var covered = 0
  for truck in 0..40 {
    var saved = State()
    for hour, trip in scaled + [Trip {}] {
      start_ms = hour * 3_600_000
      log = drive(Trip { ..trip, start_ms }, seed: truck * 10 + scaled.size - hour)
      saved.record("ada", 5.5, log.map(one => Reading {
        ..one,
        force: one.force * sensor_percent / 100,
      }))

      if hour < scaled.size {
        saved.add_slip("ada", Slip { at: start_ms, kg: trip.mass_kg, by: "dana" })
      }
    }

    last = saved.scaled_legs_before("ada", Int.max_value(), 1)[0]
    weight = correction.apply(last.factor, last.leg.weigh())
    if (weight.gross_kg - 20_000).abs() <= weight.margin_kg { covered += 1 }
  }

  covered
}

test "slips put right a force sensor that reads 6% high" {
  set_time_limit(120s)
  expect [0, 1, 5].map(count => covered_after(List.filled(count, Trip {}), 106)) == [8, 36, 39]
}
