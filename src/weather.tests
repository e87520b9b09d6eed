// Measures what wind does to the daily figures, over simulated months of 20-minute legs. The test
// of false alarms in trend.tests relies on these numbers, and limits.tests has the case that goes
// wrong.
import random
import ./driving { Trip, drive }
import ./state { recorded }
import ./trend { History, Resistance, judge }

pub type Route = one_way | out_and_back

pub data Conditions {
  mass_kg: Int = 12_000,
  route: Route = :one_way,
  daily_wind: F64 = 0.0,  // the standard deviation of a wind that lasts all day, besides the gusts
  daily_leak: F64 = 0.0,  // in newtons a tonne
}

fn daily_figure(out: Trip, route: Route, seed: Int) -> Resistance? {
  var saved = recorded(drive(out, seed))
  if route is :out_and_back {
    back = Trip { ..out, start_ms: 3_600_000, headwind: -out.headwind }
    saved.record("ada", 5.5, drive(back, seed + 1))
  }

  History.of(saved.legs_since("ada", 0)).measured.first()?.resistance
}

// Returns 30 days' figures for each of ten trucks.
pub fn months(conditions: Conditions) -> List<List<Resistance>> {
  var rng = random.new(1)
  List.filled_by(10, _ => {
    var figures = List<Resistance>()
    for day in 0..30 {
      trip = Trip {
        mass_kg: conditions.mass_kg,
        headwind: conditions.daily_wind * rng.normal(),
        newtons_per_tonne: 70.0 + conditions.daily_leak * F64(day),
      }

      if daily_figure(trip, conditions.route, rng.below(1 << 30)) is some(figure) {
        figures.push(figure)
      }
    }

    figures
  })
}

// How far healthy trucks' figures are from the true 70, as a root mean square.
pub fn scatter(trucks: [List<Resistance>]) -> F64 {
  squares = trucks.sum(days => days.sum(figure => (figure - 70).pow(2)))
  (F64(squares) / F64(trucks.sum(days => days.size))).sqrt()
}

pub fn flagged(trucks: [List<Resistance>]) -> Int { trucks.count(days => judge(days).is_dragging) }

test "gusts move a 12-tonne truck's figure by about 5, and flag no healthy one" {
  set_time_limit(120s)
  trucks = months(Conditions {})
  expect scatter(trucks) <= 5.5
  expect flagged(trucks) == 0
}

test "a wind that lasts all day cancels out on the way back" {
  set_time_limit(120s)
  trucks = months(Conditions { route: :out_and_back, daily_wind: 3.0 })
  expect scatter(trucks) <= 7.0
  expect flagged(trucks) == 0
}

test "the same wind moves a 40-tonne truck's figure by about 7" {
  set_time_limit(120s)
  trucks = months(Conditions { mass_kg: 40_000, daily_wind: 3.0 })
  expect scatter(trucks) <= 8.0
  expect flagged(trucks) <= 1
}

test "wind doesn't hide a month's leak" {
  set_time_limit(120s)
  expect flagged(months(Conditions { daily_wind: 3.0, daily_leak: 3.0 })) == 10
}
