// Compares the server's use of slips with a plain model's, which sees all of a truck's legs and
// slips at once. It's written from README.md, and has to stay apart from the code that it checks.
import random
import ./correction
import ./driving { Trip, drive_exactly }
import ./legs { Leg }
import ./readings { Reading }
import ./slips { Slip, Status }
import ./state { ScaledLeg, State }

// Both are oldest first.
data Model { legs: List<Leg>, slips: List<Slip> }

fn fitted(leg: Leg) -> Int? {
  (leg.weigh() catch _ { return none }).mass_kg
}

fn Model.leg_of(self, slip: Slip) -> Int? {
  if @legs.find_where(leg => leg.first <= slip.at <= leg.last) is some(index) { return index }
  next = try @legs.find_where(leg => leg.first > slip.at)
  if @legs[next].first - slip.at <= 5 * 60_000 { next } else { none }
}

fn Model.status(self, slip: Slip) -> Status {
  index = @leg_of(slip) else return :no_leg
  if @slips.any(other => other.at > slip.at and @leg_of(other) == index) { return :superseded }
  kg = fitted(@legs[index]) else return :no_weight
  if kg * 85 <= slip.kg * 100 <= kg * 115 { :used } else { :suspect }
}

fn Model.check_leg(self, index: Int, used: [Slip], found: ScaledLeg) {
  expect found.leg == @legs[index]
  expect found.scale_kg == @slips.last_where(slip => @leg_of(slip) == index)?.kg

  estimate = @legs[index].weigh() catch _ { return }
  var count = 0, scale_kg = 0, fitted_kg = 0
  for slip in reverse used {
    own = @leg_of(slip) else panic("a used slip has a leg")
    if own <= index and count < 5 {
      count += 1
      scale_kg += slip.kg
      fitted_kg += fitted(@legs[own]) else panic("a used slip's leg has a weight")
    }
  }

  expect (found.factor is none) == (count == 0)
  (times, over) = if count == 0 { (1.0, 1.0) } else { (F64(scale_kg), F64(fitted_kg)) }
  weight = correction.apply(found.factor, estimate)
  expect F64(weight.gross_kg) == (F64(estimate.mass_kg) * times / over).round()
  expect F64(weight.margin_kg) == (F64(estimate.margin_kg) * times / over).ceil()
}

// Pages are small and end anywhere, so that their lines depend on slips from outside them.
fn Model.check_pages(self, saved: State, end: Int, limit: Size) {
  listed = @slips.filter(slip => slip.at < end).last_items(limit).reversed()
  expect saved.slips_before("ada", end, limit) == listed.map(slip => (slip, @status(slip)))

  used = @slips.filter(slip => @status(slip) is :used)
  count = @legs.count(leg => leg.first < end)
  page = saved.scaled_legs_before("ada", end, limit)
  expect page.size == min(count, limit)
  for i, found in page { @check_leg(count - 1 - i, used, found) }
}

// A truck's load is the top of its first page, which `check_pages` compares with the model.
fn check_last_load(saved: State) {
  newest = saved.scaled_legs_before("ada", Int.max_value(), 100)[0]
  load = saved.last_load("ada") else panic("the truck has moved")
  expect load.moved == newest.leg.last
  expect (load.weight is none) == (fitted(newest.leg) is none)
  if load.weight is some(weight) {
    expect weight == correction.apply(newest.factor, newest.leg.weigh())
  }
}

// Some are too short to weigh, and some join their neighbors.
fn draw_trips(edit rng: random.Rng) -> List<List<Reading>> {
  var trips = List<List<Reading>>(), start_ms = 600_000
  for _ in 0..20 {
    minutes = [1, 4, 4, 4][rng.below(4)]
    trips.push(drive_exactly(Trip { start_ms, minutes, mass_kg: 18_000 + rng.below(4_000) }))
    start_ms += minutes * 60_000 + [0, 119_000, 119_000, 299_000, 900_000][rng.below(5)]
  }

  trips
}

// A time in the trip or shortly before it, which is often within a millisecond of a boundary.
fn draw_time(edit rng: random.Rng, trip: [Reading]) -> Int {
  (first, last) = (Int(trip[0].at), Int(trip[trip.size - 1].at))
  [first - 300_000, first, last, last - rng.below(600_000)][rng.below(4)] + rng.below(3) - 1
}

test "slips and readings that come in any order get the plain model's answers" {
  set_time_limit(120s)
  var rng = random.new(each(0..60)), saved = State(), unscaled = State()
  var trips = draw_trips(edit rng), standing = Map<Int, Slip>()
  rng.shuffle(edit trips)
  for trip in trips {
    saved.record("ada", 5.5, trip)
    unscaled.record("ada", 5.5, trip)
    saved.record(["ad", "ada2"][rng.below(2)], 5.5, trips[rng.below(20)])

    for truck in ["ad", "ada", "ada", "ada2"] {
      at = draw_time(edit rng, trips[rng.below(20)])
      slip = Slip { at, kg: 16_000 + rng.below(8_000), by: "dana" }
      saved.add_slip(truck, slip) catch _ {}
      if truck == "ada" { _ = standing.get_or_insert(at, slip) }
    }

    if rng.chance(0.4) {
      at = standing.keys()[rng.below(standing.size)]
      saved.remove_slip("ada", at)
      _ = standing.swap_remove(at)
    }

    model = Model {
      legs: unscaled.legs_since("ada", 0),
      slips: standing.values().sorted_by(slip => slip.at),
    }

    model.check_pages(saved, Int.max_value(), 100)
    model.check_pages(saved, Int.max_value(), 1)
    check_last_load(saved)
    model.check_pages(saved, draw_time(edit rng, trips[rng.below(20)]), 1 + rng.below(5))
  }
}
