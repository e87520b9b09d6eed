// Fits a line to force against acceleration, by least squares. Its slope is the truck's mass, and
// the force that's left at no acceleration is the rolling resistance.
//
// Only change within a part of the leg counts toward the mass. From one part to the next, more drag
// can't be told from more weight.
part proofs/steady_driving

import ./fleet { DragArea, Kilograms }
import ./readings { Reading }
import ./stretches { Point }

const min_stretches = 18
const min_parts = 4
pub const max_parts = 16

// The least root mean square of the stretches' acceleration about their parts' averages, in mm/s².
// A slope of 1% is worth 98. Much below this, the sensors' noise would pass for change, and make
// the truck seem lighter.
const min_deviation = 100

// The fit can't see a force sensor that's always a little off, or the inertia of the wheels.
const calibration_error = 0.03

// Student's t for 95%, for each number of parts from `min_parts` to `max_parts`.
const student_t = [3.18, 2.78, 2.57, 2.45, 2.36, 2.31, 2.26, 2.23, 2.20, 2.18, 2.16, 2.14, 2.13]

// All that least squares needs to know of some points, where x is acceleration and y is force.
pub data Sums { count: Int = 0, x: Int = 0, y: Int = 0, xx: Int = 0, xy: Int = 0 }

// This lets one claim cover all five sums.
pub type Term = count | x | y | xx | xy

pub spec fn Sums.get(self, term: Term) -> Int {
  match term {
    :count => @count
    :x => @x
    :y => @y
    :xx => @xx
    :xy => @xy
  }
}

pub fn Sums.of(points: [Point]) -> Sums {
  Sums {
    count: points.size,
    x: points.sum(point => point.acceleration),
    y: points.sum(point => point.force),
    xx: points.sum(point => point.acceleration * point.acceleration),
    xy: points.sum(point => point.acceleration * point.force),
  }
}

pub fn Sums.of_readings(sorted: [Reading], drag_area: DragArea) -> Sums {
  claim result == Sums {}
    or any reading in sorted { not reading.is_braking and reading.speed >= 2_000 }

  found = stretches.find(sorted)
  Sums.of(found.map(stretch => stretch.point(drag_area)))
}

// **Brakes.** Nothing that's measured while the friction brakes are on makes a difference to the
// sums.
pub proof fn braking_is_left_out(one: [Reading], other: [Reading], drag_area: DragArea) {
  require stretches.differ_only_in_braking(one, other)

  claim if Sums.of_readings(one, drag_area) returns sums
      and Sums.of_readings(other, drag_area) returns again {
    sums == again
  }

  stretches.braking_changes_no_stretch(one, other)
}

pub fn Sums.plus(self, other: Sums) -> Sums {
  Sums {
    count: @count + other.count,
    x: @x + other.x,
    y: @y + other.y,
    xx: @xx + other.xx,
    xy: @xy + other.xy,
  }
}

pub fn Sums.minus(self, other: Sums) -> Sums {
  @plus(Sums { count: -other.count, x: -other.x, y: -other.y, xx: -other.xx, xy: -other.xy })
}

pub fn total(parts: [Sums]) -> Sums {
  var sums = Sums {}
  for part in parts { sums = sums.plus(part) }

  sums
}

// How much some points vary about their own parts' averages, as sums of squares and products.
// They're in whole trillionths, so that parts can be added and taken away exactly.
data Variation { count: Int = 0, xx: i128 = 0, xy: i128 = 0 }

const trillion = 1_000_000_000_000

fn Sums.variation(self) -> Variation {
  claim result.count == max(@count, 0) and result.xx == @squares()

  if @count <= 0 { return Variation {} }
  Variation {
    count: @count,
    xx: trillionths(i128(@count) * @xx - i128(@x) * @x, @count),
    xy: trillionths(i128(@count) * @xy - i128(@x) * @y, @count),
  }
}

// This rounds up, so that a leg with exactly enough change is weighed.
fn trillionths(dividend: i128, divisor: Int) -> i128 { -(-dividend * trillion).floor_div(divisor) }

fn Variation.of_all(parts: [Variation]) -> Variation {
  Variation {
    count: parts.sum(part => part.count),
    xx: parts.sum(part => part.xx),
    xy: parts.sum(part => part.xy),
  }
}

fn Variation.minus(self, part: Variation) -> Variation {
  Variation { count: @count - part.count, xx: @xx - part.xx, xy: @xy - part.xy }
}

fn Variation.is_enough(self) -> Bool {
  @xx >= i128(@count) * min_deviation * min_deviation * trillion
}

// In kilograms. It's rounded to a milligram, or a float's last bit could round a margin of exactly
// 600 up to 601.
fn Variation.mass(self) -> F64 { (1e9 * F64(@xy) / F64(@xx)).round() / 1e6 }

// In newtons for each tonne, so that legs with different loads can be compared.
pub fn Sums.resistance(self, mass_kg: Kilograms) -> F64 {
  (1_000.0 * F64(@y) / F64(mass_kg) - F64(@x)) / F64(@count)
}

pub data Fit { mass_kg: Kilograms, margin_kg: Int }
pub type NoWeight = too_short | too_steady | poor_fit

// Weighs a leg from the sums of its consecutive parts, or a quarter hour from those of its minutes.
pub fn weigh(parts: [Sums]) -> Fit fails NoWeight {
  require parts.size <= max_parts

  // **Enough change.** A weight takes 18 stretches, whose accelerations have a root mean square of
  // at least 0.1 m/s² about their own parts' averages.
  spec count = parts.sum(part => max(part.count, 0))

  claim if succeeds {
    count >= 18 and parts.sum(part => part.squares()) >= count * 100 * 100 * trillion
  }

  mass_and_margin(parts.map(part => part.variation()))
}

// The sum of the squares of the accelerations' distances from their average, in trillionths.
spec fn Sums.squares(self) -> Int {
  if @count > 0 { @xx * trillion - @x * @x * trillion / @count } else { 0 }
}

fn mass_and_margin(parts: [Variation]) -> Fit fails NoWeight {
  spec count = parts.sum(part => part.count)
  claim if succeeds {
    count >= 18 and parts.sum(part => part.xx) >= count * 100 * 100 * trillion
  }

  whole = Variation.of_all(parts)
  driven = parts.filter(part => part.count > 0)
  if whole.count < min_stretches or driven.size < min_parts { fail :too_short }

  // There has to be enough change without any one part, or a single glitch could set the weight.
  remainders = driven.map(part => whole.minus(part))
  if not whole.is_enough() or not remainders.all(rest => rest.is_enough()) { fail :too_steady }

  mass = whole.mass()
  mass_kg = Kilograms.of(mass.round().to_int() else fail :poor_fit) else fail :poor_fit
  margin_kg = margin(mass, remainders.map(rest => rest.mass())).ceil()
  Fit { mass_kg, margin_kg: margin_kg.to_int(1, mass_kg / 4) else fail :poor_fit }
}

// The jackknife's margin, from how far the mass moves when each part is left out. The textbook's
// formula would be too narrow, since it takes each stretch's error to be independent, and a wind or
// a rough road lasts for many.
fn margin(mass: F64, masses_without_a_part: [F64]) -> F64 {
  parts = masses_without_a_part.size
  squares = masses_without_a_part.sum(other => (other - mass).powi(2))
  scatter = student_t[parts - min_parts] * (squares * F64(parts - 1) / F64(parts)).sqrt()
  scatter.hypot(calibration_error * mass)
}

// **Drag isn't weight.** However much harder each part is to drive, the weight and the margin are
// the same, and so is the reason if there's none.
pub proof fn drag_between_parts_is_not_weight(parts: [Sums], dragged: [Sums], newtons: [Int]) {
  require parts.size <= max_parts and dragged.size == parts.size and newtons.size == parts.size
  require every i in 0..parts.size { dragged[i].is_harder_by(newtons[i], parts[i]) }

  claim if weigh(parts) returns one and weigh(dragged) returns other {
    one.mass_kg == other.mass_kg and one.margin_kg == other.margin_kg
  }

  claim if weigh(parts) fails reason and weigh(dragged) fails again { reason == again }
  claim not (weigh(parts) returns _ and weigh(dragged) fails _)

  prove if parts.map(part => part.variation()) returns one
      and dragged.map(part => part.variation()) returns other {
    identical(one, other)
  }
}

// What becomes of some points' sums if each of them takes so many more newtons.
spec fn Sums.is_harder_by(self, newtons: Int, was: Sums) -> Bool {
  @count == was.count
    and @x == was.x
    and @xx == was.xx
    and @y == was.y + newtons * was.count
    and @xy == was.xy + newtons * was.x
}

// **Steady driving.** However long a truck drives, and whatever its motor does, it gets no weight
// if each part's stretches are within 0.1 m/s² of one acceleration, or about 1% of one slope.
pub proof fn steady_driving_is_not_enough(parts: [Sums], points: [List<Point>], usual: [Int]) {
  require parts.size <= max_parts and points.size == parts.size and usual.size == parts.size
  require every i in 0..parts.size { parts[i].is_steady(points[i], usual[i]) }

  claim not weigh(parts) returns _

  prove every i in 0..parts.size { parts[i].squares() <= parts[i].count * 99 * 99 * trillion } by {
    steady_part_has_small_squares(parts[i], points[i], usual[i])
  }

  squares_add_up(parts)
}

spec fn Sums.is_steady(self, points: [Point], usual: Int) -> Bool {
  Sums.of(points) returns _
    and Sums.of(points) == self
    and every point in points { usual - 100 < point.acceleration < usual + 100 }
}
