// Picks the clean stretches out of a truck's readings, and reduces each to one point for the fit.
//
// With the brakes off, the motor's force goes into three things:
//
//     force = mass * (acceleration + g * sin(slope)) + rolling resistance + air drag
//
// That holds for averages too. Averaging over a stretch takes the acceleration from speeds that are
// seconds apart, where neighboring ones would give mostly noise, and so too low a mass.
import ./fleet { DragArea }
import ./readings { Reading }

const gravity = 9.81       // m/s²
const air_density = 1.225  // kg/m³

const min_duration_ms = 5_000
const max_gap_ms = 1_500

// A speed that changes by more than this is a slipping wheel or a faulty sensor.
const max_acceleration = 3  // m/s²
const speed_jitter = 500    // mm/s

// The fit sees readings only through this type.
pub type Stretch { pub readonly readings: [Reading] }
  // **Brakes.** No reading in a stretch was taken while the friction brakes were on.
  claim every reading in @readings { not reading.is_braking }
  claim @readings.size >= 2

  // **Clean driving.** It's five seconds or more at 2 m/s or more, with no gap of over 1.5 s and no
  // jump in speed.
  claim @readings[@readings.size - 1].at - @readings[0].at >= 5_000
  claim every reading in @readings { reading.speed >= 2_000 }
  claim every i in 1..@readings.size { follows_closely(@readings[i - 1], @readings[i]) }

spec fn follows_closely(earlier: Reading, later: Reading) -> Bool {
  gap_ms = later.at - earlier.at
  gap_ms <= 1_500 and (later.speed - earlier.speed).abs() <= 3 * gap_ms + 500
}

// A stretch's average acceleration, with gravity's share, in mm/s², and its average force, less the
// air's drag, in newtons. They're whole numbers so that their sums are exact in any order.
pub data Point { acceleration: Average, force: Average }

const max_average = 1_000_000
pub type Average = Int where -max_average <= it <= max_average

// The readings have to be in order of time.
pub fn find(sorted: [Reading]) -> List<Stretch> {
  claim every stretch in result {
    every reading in stretch.readings { sorted.has(reading) }
  }

  split_at_jumps(sorted.split_where(is_unusable))
}

fn is_unusable(reading: Reading) -> Bool { reading.is_braking or not reading.is_moving() }

fn split_at_jumps(runs: [[Reading]]) -> List<Stretch> {
  proved require every run in runs {
    every reading in run { not reading.is_braking and reading.speed >= 2_000 }
  }

  claim every stretch in result {
    any run in runs {
      every reading in stretch.readings { run.has(reading) }
    }
  }

  var found = List<Stretch>()
  for clean in runs {
    var first = 0
    for last in 0..clean.size {
      if clean.get(last + 1) is some(next) and is_smooth(clean[last], next) { continue }
      if clean[last].at - clean[first].at >= min_duration_ms {
        found.push(Stretch { readings: clean[first..last + 1] })
      }

      first = last + 1
    }
  }

  found
}

// A gap ends a stretch, since the truck may have braked in a reading that hasn't arrived.
fn is_smooth(earlier: Reading, later: Reading) -> Bool {
  gap_ms = later.at - earlier.at
  gap_ms <= max_gap_ms
    and (later.speed - earlier.speed).abs() <= max_acceleration * gap_ms + speed_jitter
}

pub fn Stretch.point(self, drag_area: DragArea) -> Point {
  speed_gain = @readings[@readings.size - 1].speed - @readings[0].speed
  acceleration = F64(speed_gain) / @duration_ms() + @average(reading => pull_of_slope(reading))
  force = @average(reading => F64(reading.force) - air_drag(reading, drag_area))
  Point { acceleration: nearest(acceleration * 1_000.0), force: nearest(force) }
}

fn Stretch.duration_ms(self) -> F64 { F64(@readings[@readings.size - 1].at - @readings[0].at) }

// Averages over time by the trapezoid rule, so the readings needn't be evenly spaced.
fn Stretch.average(self, value: fn(Reading) -> F64) -> F64 {
  var area = 0.0
  for i in 1..@readings.size {
    (earlier, later) = (@readings[i - 1], @readings[i])
    area += (value(earlier) + value(later)) / 2.0 * F64(later.at - earlier.at)
  }

  area / @duration_ms()
}

fn pull_of_slope(reading: Reading) -> F64 {
  grade = F64(reading.slope) / 10_000.0
  gravity * grade / (1.0 + grade * grade).sqrt()
}

fn air_drag(reading: Reading, drag_area: DragArea) -> F64 {
  speed = F64(reading.speed) / 1_000.0
  0.5 * air_density * drag_area * speed * speed
}

fn nearest(value: F64) -> Average {
  value.round().to_int(-max_average, max_average) else panic("a reading's values are bounded")
}

// Whether two logs are the same, but for what was measured while the brakes were on.
pub spec fn differ_only_in_braking(one: [Reading], other: [Reading]) -> Bool {
  one.size == other.size and every i in 0..one.size {
    one[i] == other[i] or (one[i].is_braking and other[i].is_braking)
  }
}

pub proof fn braking_changes_no_stretch(one: [Reading], other: [Reading]) {
  require differ_only_in_braking(one, other)

  claim if find(one) returns found and find(other) returns again { identical(found, again) }

  braking_changes_no_run(one, other)
}

proof fn braking_changes_no_run(one: [Reading], other: [Reading]) {
  require differ_only_in_braking(one, other)

  claim identical(one.split_where(is_unusable), other.split_where(is_unusable))

  prove one.map(is_unusable) == other.map(is_unusable)

  if one.find_where(is_unusable) is some(end) {
    braking_changes_no_run(one[end + 1..], other[end + 1..])
  }
}
