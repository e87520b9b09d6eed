// Compares the server's weights with those of a plain model, which sees a whole trip at once. It's
// written from README.md and NOTES.md, and has to stay apart from the code that it checks.
import random
import ./driving { Trip, drive }
import ./fit { NoWeight }
import ./readings { Reading }
import ./state { State }

fn is_clean(reading: Reading) -> Bool { not reading.is_braking and reading.speed >= 2_000 }

fn continues(earlier: Reading, later: Reading) -> Bool {
  gap_ms = later.at - earlier.at
  is_clean(earlier)
    and earlier.at / 10_000 == later.at / 10_000
    and gap_ms <= 1_500
    and (later.speed - earlier.speed).abs() <= 3 * gap_ms + 500
}

fn clean_stretches(log: [Reading]) -> List<List<Reading>> {
  var runs = List<List<Reading>>()
  for i, reading in log {
    if not is_clean(reading) { continue }
    if i == 0 or not continues(log[i - 1], reading) { runs.push([]) }
    runs[runs.size - 1].push(reading)
  }

  runs.filter(run => run[run.size - 1].at - run[0].at >= 5_000)
}

// In m/s² and newtons, rounded to the units that the server keeps.
data Effort { at: Int, acceleration: F64, force: F64 }

fn effort(run: [Reading], drag_area: F64) -> Effort {
  (first, last) = (run[0], run[run.size - 1])
  duration_ms = F64(last.at - first.at)
  var acceleration = F64(last.speed - first.speed) / duration_ms, force = 0.0
  for i, reading in run {
    // A reading stands for the time that's nearer to it than to any other.
    share = F64(run[min(i + 1, run.size - 1)].at - run[max(i - 1, 0)].at) / 2.0 / duration_ms
    drag = 1.225 / 2.0 * drag_area * (F64(reading.speed) / 1_000.0).powi(2)
    acceleration += share * 9.81 * (F64(reading.slope) / 10_000.0).atan().sin()
    force += share * (F64(reading.force) - drag)
  }

  Effort {
    at: first.at,
    acceleration: (acceleration * 1_000.0).round() / 1_000.0,
    force: force.round(),
  }
}

fn mean(efforts: [Effort], value: fn(Effort) -> F64) -> F64 {
  efforts.sum(value) / F64(efforts.size)
}

// Measures each effort from its own part's averages.
fn within_parts(efforts: [Effort], part_ms: Int) -> List<Effort> {
  efforts.chunks_by(one => one.at / part_ms).flat_map(part => {
    (acceleration, force) = (mean(part, one => one.acceleration), mean(part, one => one.force))
    part.map(one => Effort {
      at: one.at,
      acceleration: one.acceleration - acceleration,
      force: one.force - force,
    })
  })
}

// Returns the mass in kilograms.
fn least_squares(changes: [Effort]) -> F64 {
  changes.sum(one => one.acceleration * one.force) / changes.sum(one => one.acceleration.powi(2))
}

fn deviation(changes: [Effort]) -> F64 { mean(changes, one => one.acceleration.powi(2)).sqrt() }

// In newtons a tonne.
fn resistance_of(efforts: [Effort], mass: F64) -> F64 {
  1_000.0 * (mean(efforts, one => one.force) / mass - mean(efforts, one => one.acceleration))
}

// With t = √freedom × tan(angle), Student's density is in proportion to cos(angle)^(freedom - 1).
fn student_area(freedom: Int, t: F64) -> F64 {
  step = (t / F64(freedom).sqrt()).atan() / 1_000.0
  List.filled_by(1_000, i => step * ((F64(i) + 0.5) * step).cos().powi(freedom - 1)).sum()
}

// Student's t for 95%, to two places.
pub fn student_factor(freedom: Int) -> F64 {
  wanted = 0.95 * student_area(freedom, F64.infinity())
  var hundredths = 200
  while student_area(freedom, (F64(hundredths) + 0.5) / 100.0) < wanted { hundredths += 1 }

  F64(hundredths) / 100.0
}

data Weight { mass: F64, margin: F64 }

fn weigh(efforts: [Effort], part_ms: Int) -> Weight fails NoWeight {
  parts = Set.of(efforts.map(one => one.at / part_ms)).keys()
  if efforts.size < 18 or parts.size < 4 { fail :too_short }

  changes = within_parts(efforts, part_ms)
  remainders = parts.map(part => changes.filter(one => one.at / part_ms != part))
  if deviation(changes) < 0.1 or remainders.any(rest => deviation(rest) < 0.1) { fail :too_steady }

  mass = least_squares(changes)
  squares = remainders.sum(rest => (least_squares(rest) - mass).powi(2))
  error = (squares * F64(parts.size - 1) / F64(parts.size)).sqrt()
  margin = (student_factor(parts.size - 1) * error).hypot(0.03 * mass).ceil()
  if not 500.0 <= mass.round() <= 200_000.0 or margin > mass.round() / 4.0 { fail :poor_fit }
  Weight { mass: mass.round(), margin }
}

// The log has to be of one leg.
fn weigh_leg(log: [Reading], drag_area: F64) -> Weight fails NoWeight {
  var part_ms = 60_000
  while log[log.size - 1].at / part_ms - log[0].at / part_ms >= 16 { part_ms *= 2 }

  efforts = clean_stretches(log).map(run => effort(run, drag_area))
  weigh(efforts, part_ms) catch reason {
    if reason is :poor_fit { fail reason }
    quarters = efforts.chunks_by(one => one.at / 900_000)
    weights = quarters.filter_map(quarter => some(weigh(quarter, 60_000) catch _ { return none }))
    weights.sorted_by(weight => weight.margin).first() else fail reason
  }
}

// Each leg's readings, from its first motion to its last.
fn split_into_legs(log: [Reading]) -> List<List<Reading>> {
  var spans = List<(Int, Int)>()
  for i, reading in log {
    if reading.speed < 2_000 { continue }
    if edit spans.last() is some(span) and reading.at - log[span.1].at < 120_000 {
      span.1 = i
    } else {
      spans.push((i, i))
    }
  }

  spans.map(((first, last)) => copy log[first..last + 1])
}

// A trip whose readings are unevenly timed, and some of which are lost.
fn ragged_trip(edit rng: random.Rng, drag_area: F64) -> List<Reading> {
  trip = Trip {
    start_ms: rng.below(1 << 40),
    minutes: 3 + rng.below(40),
    mass_kg: 3_000 + rng.below(37_000),
    drag_area,
  }

  var log = List<Reading>()
  for reading in drive(trip, seed: rng.below(1 << 30)) {
    if rng.chance(0.95) {
      log.push(Reading { ..reading, at: reading.at + rng.below(700) })
    }
  }

  log
}

// Legs that are mostly highway, with short spells in town. Some share a quarter hour, and the load
// differs from spell to spell, so a weight that's from the wrong driving shows.
fn highway_day(edit rng: random.Rng, drag_area: F64) -> List<Reading> {
  var log = List<Reading>(), start_ms = rng.below(1 << 40)
  for spell in 0..7 {
    is_steady = spell % 3 == 1
    minutes = if is_steady { 40 + rng.below(40) } else { 3 + rng.below(8) }
    trip = Trip { start_ms, minutes, is_steady, mass_kg: 15_000 + rng.below(3_000), drag_area }
    log.append(drive(trip, seed: rng.below(1 << 30)))
    start_ms += minutes * 60_000 + [0, 0, 0, 110_000, 119_000][rng.below(5)]
  }

  // A tap of the brakes that arrives late takes back a stretch that had counted.
  taps = rng.sample(log, 40).map(one => Reading { ..one, at: one.at + 500, is_braking: true })
  (log + taps).sorted_by(reading => reading.at)
}

// A short trip, and then a queue in which the truck moves for a few seconds of each minute.
fn trip_into_queue(edit rng: random.Rng, drag_area: F64) -> List<Reading> {
  trip = Trip { start_ms: rng.below(1 << 40), minutes: 10 + rng.below(80), drag_area }
  queue_from = trip.start_ms + 120_000 + rng.below(900_000)
  drive(trip, seed: rng.below(1 << 30))
    .filter(one => one.at < queue_from or one.at % 60_000 < 4_000)
}

// The server gets the readings shuffled, and some of them twice.
fn compare_with_model(edit rng: random.Rng, log: [Reading], drag_area: F64) {
  var saved = State(), arrivals = log + rng.sample(log, 100)
  rng.shuffle(edit arrivals)
  for batch in arrivals.chunks(66) { saved.record("ada", drag_area, batch) }

  found = saved.legs_since("ada", 0)
  leg_logs = split_into_legs(log)
  expect found.size == leg_logs.size

  for i, leg_log in leg_logs {
    expect found[i].first == leg_log[0].at and found[i].last == leg_log[leg_log.size - 1].at

    expected = weigh_leg(leg_log, drag_area) catch reason {
      expect found[i].weigh() fails given and given == reason
      continue
    }

    estimate = found[i].weigh()
    expect F64(estimate.mass_kg) == expected.mass and F64(estimate.margin_kg) == expected.margin

    efforts = clean_stretches(leg_log).map(run => effort(run, drag_area))
    expect estimate.stretches == efforts.size
    expect (estimate.resistance - resistance_of(efforts, expected.mass)).abs() < 0.000_001
  }
}

fn compare_drawn(seed: Int, draw: fn(edit random.Rng, F64) -> List<Reading>) {
  var rng = random.new(seed)
  drag_area = 3.0 + 6.0 * rng.float()
  log = draw(edit rng, drag_area)
  compare_with_model(edit rng, log, drag_area)
}

test "a ragged trip that arrives in any order gets the plain model's answer" (seed: u32) {
  compare_drawn(seed, ragged_trip)
}

test "so do the same two hundred trips on every run" {
  set_time_limit(120s)
  for seed in 0..200 { compare_drawn(seed, ragged_trip) }
}

test "so do a hundred days of town and highway" {
  set_time_limit(120s)
  for seed in 0..100 { compare_drawn(seed, highway_day) }
}

test "so do a hundred trips that end in a queue" {
  set_time_limit(120s)
  for seed in 0..100 { compare_drawn(seed, trip_into_queue) }
}
