// Keeps the sums of each quarter hour, and each leg's best one, up to date as readings arrive.
part of state

fn add_to_quarter(edit saved: Quarters, truck: Str, at: Instant, gain: Sums) {
  claim is_minute_update(old saved, saved, truck, at, gain)

  var quarter = saved.get((truck, quarter_start(at))) else Quarter {}
  quarter.add(at, gain)
  saved.put((truck, quarter_start(at)), quarter)
}

// Returns the best quarter of a leg that was joined from those `near` a change in one quarter. Only
// that quarter can weigh differently, so the others are read only if it was the best and got worse.
fn best_after_change(
  saved: Quarters,
  truck: Str,
  leg: Leg,
  near: [Leg],
  start: Int,
) -> QuarterWeight? {
  claim if are_on_the_clock(saved)
      and touches_quarter(leg, start)
      and has_weights_of(saved, truck, leg, near, start) {
    is_best(saved, truck, leg, result)
  }

  var best: QuarterWeight? = none
  for done, other in near {
    invariant best is none or any seen in near[..done] { identical(seen.best_quarter, best) }
    invariant every seen in near[..done] { not quarters.beats(seen.best_quarter, best) }

    best = quarters.better(best, other.best_quarter)
  }

  changed = saved.get((truck, start))?.weigh(start, leg.first, leg.last)
  if not quarters.beats(best, changed) { return changed }
  if best?.start != start { return best }
  find_best_quarter(saved, truck, leg)
}

fn find_best_quarter(saved: Quarters, truck: Str, leg: Leg) -> QuarterWeight? {
  claim if are_on_the_clock(saved) { is_best(saved, truck, leg, result) }

  var best: QuarterWeight? = none
  first = quarter_start(leg.first)
  for row in saved.all().under(truck).from((truck, first)).through((truck, leg.last)) {
    invariant if are_on_the_clock(saved) and best is some(weight) {
      is_weight_of(saved, truck, leg, weight)
    }

    invariant every weight: QuarterWeight {
      if is_weight_of(saved, truck, leg, weight) {
        _rest.rows_left().has((truck, weight.start)) or not quarters.beats(weight, best)
      }
    }

    start = row.key().1
    quarter = row.value()

    // These keep the proof quick.
    prove row.key().0 == truck and first <= start <= leg.last
    prove identical(saved.row(row.key()), some(quarter))
    prove identical(quarter_at(saved, truck, start), quarter)
    prove if are_on_the_clock(saved) { touches_quarter(leg, start) }
    best = quarters.better(best, quarter.weigh(start, leg.first, leg.last))
  }

  best
}
