// Why recording one window's readings keeps the quarters right, and each leg's best one.
part of state

// One minute has gained some sums, and the others are as they were.
spec fn is_minute_update(
  before: Quarters,
  after: Quarters,
  truck: Str,
  at: Instant,
  gain: Sums,
) -> Bool {
  after.differs_only_at(before, (truck, quarter_start(at)))
    and after.row((truck, quarter_start(at))) is some(quarter)
    and quarter.has_gained(quarter_at(before, truck, quarter_start(at)), at, gain)
}

// Outside the quarter at `start`, the leg has the weights that the `near` ones were chosen among.
spec fn has_weights_of(saved: Quarters, truck: Str, leg: Leg, near: [Leg], start: Int) -> Bool {
  (every other in near {
    if other.best_quarter is some(best) and best.start != start {
      is_weight_of(saved, truck, leg, best)
    }
  })
    and every weight: QuarterWeight {
      if weight.start != start and is_weight_of(saved, truck, leg, weight) {
        any other in near { not quarters.beats(weight, other.best_quarter) }
      }
    }
}

proof fn standing_keeps_quarters_right(before: State, after: State, truck: Str, start: Instant) {
  require before.is_valid() and is_window_update(before, after, truck, start)
  require after.has_windows_fitted()
  require identical(after.legs, before.legs) and identical(after.quarters, before.quarters)
  require every reading in after.readings_in((truck, start)) { reading.speed < 2_000 }

  claim after.has_right_quarters()

  prove every name: Text, from: Int, term: Term {
    after.fitted_between(name, from, from + 60_000, term)
      == before.fitted_between(name, from, from + 60_000, term)
  } by {
    sums_need_motion(before, truck, start, term)
    sums_need_motion(after, truck, start, term)
    total_follows_window(before, after, truck, start, name, from, from + 60_000, term)
  }
}

proof fn joining_keeps_quarters_right(
  before: State,
  after: State,
  truck: Str,
  start: Instant,
  gain: Sums,
  piece: Leg,
  near: [Leg],
  joined: Leg,
) {
  require before.has_right_quarters() and is_window_update(before, after, truck, start)
  require has_gained(before, after, truck, start, gain) and window_start(piece.first) == start
  require is_quarter_join(before, after, truck, gain, piece, near, joined)
  require not joined.is_outdated
  require if are_on_the_clock(after.quarters)
      and has_weights_of(after.quarters, truck, joined, near, quarter_start(start)) {
    is_best(after.quarters, truck, joined, joined.best_quarter)
  }

  claim after.has_right_quarters()

  joining_keeps_minutes_right(before, after, truck, start, gain)
  joining_keeps_minutes_in_legs(before, after, truck, gain, piece, near, joined)
  join_has_weights_of_near(before, after, truck, gain, piece, near, joined)
  prove every key: RowKey {
    if after.legs.row(key) is some(leg) and key != (truck, joined.first) {
      is_best(after.quarters, key.0, leg, leg.best_quarter)
    }
  } by {
    if after.legs.row(key) is some(leg) {
      other_best_is_unaffected(before.quarters, after.quarters, truck, start, gain, key.0, leg)
    }
  }
}

proof fn joining_keeps_minutes_right(
  before: State,
  after: State,
  truck: Str,
  start: Instant,
  gain: Sums,
) {
  require before.has_minutes_of_windows() and is_window_update(before, after, truck, start)
  require start % 10_000 == 0
  require is_minute_update(before.quarters, after.quarters, truck, start, gain)
  require has_gained(before, after, truck, start, gain)

  claim after.has_minutes_of_windows()

  prove every name: Text, at: Instant, term: Term { after.minute_is_right(name, at, term) } by {
    total_follows_window(
      before,
      after,
      truck,
      start,
      name,
      at - at % 60_000,
      at - at % 60_000 + 60_000,
      term,
    )
  }
}

// The legs have been joined, and the piece's minute is the only one that has changed.
spec fn is_quarter_join(
  before: State,
  after: State,
  truck: Str,
  gain: Sums,
  piece: Leg,
  near: [Leg],
  joined: Leg,
) -> Bool {
  is_join(before.legs, after.legs, truck, piece, near, joined)
    and are_apart(after.legs)
    and window_start(piece.first) == window_start(piece.last)
    and is_minute_update(before.quarters, after.quarters, truck, window_start(piece.first), gain)
}

proof fn joining_keeps_minutes_in_legs(
  before: State,
  after: State,
  truck: Str,
  gain: Sums,
  piece: Leg,
  near: [Leg],
  joined: Leg,
) {
  require before.has_minutes_in_legs()
  require is_quarter_join(before, after, truck, gain, piece, near, joined)

  claim after.has_minutes_in_legs()
}

proof fn join_has_weights_of_near(
  before: State,
  after: State,
  truck: Str,
  gain: Sums,
  piece: Leg,
  near: [Leg],
  joined: Leg,
) {
  require before.has_minutes_in_legs() and before.has_best_quarters()
  require is_quarter_join(before, after, truck, gain, piece, near, joined)

  claim has_weights_of(after.quarters, truck, joined, near, quarter_start(piece.first))

  prove every leg in near {
    every weight: QuarterWeight {
      if touches_quarter(leg, weight.start) and weight.start != quarter_start(piece.first) {
        is_weight_of(after.quarters, truck, joined, weight)
          == is_weight_of(before.quarters, truck, leg, weight)
      }
    }
  } by {
    // Outside the piece's quarter, a leg that was joined has all of the join's minutes, or none.
    spec quarter = quarter_at(before.quarters, truck, weight.start)
    prove if touches_quarter(leg, weight.start) and weight.start != quarter_start(piece.first) {
      identical(
        quarter.own_minutes(weight.start, joined.first, joined.last),
        quarter.own_minutes(weight.start, leg.first, leg.last),
      )
    }
  }

  prove every start: Int {
    if touches_quarter(joined, start) and start != quarter_start(piece.first) {
      any leg in near { touches_quarter(leg, start) }
    }
  }

  prove every leg in near { is_best(before.quarters, truck, leg, leg.best_quarter) }
  prove every leg in near {
    if leg.best_quarter is some(best) and best.start != quarter_start(piece.first) {
      is_weight_of(after.quarters, truck, joined, best)
    }
  }
}

// A leg that's apart from the minute that changed has the weights that it had.
proof fn other_best_is_unaffected(
  before: Quarters,
  after: Quarters,
  truck: Str,
  at: Instant,
  gain: Sums,
  name: Str,
  leg: Leg,
) {
  require is_minute_update(before, after, truck, at, gain)
  require name != truck or not touches_minute(leg, at / 60_000)
  require is_best(before, name, leg, leg.best_quarter)

  claim is_best(after, name, leg, leg.best_quarter)

  prove every weight: QuarterWeight {
    is_weight_of(after, name, leg, weight) == is_weight_of(before, name, leg, weight)
  } by {
    if name == truck
        and weight.start == quarter_start(at)
        and after.row((name, weight.start)) is some(now) {
      was = quarter_at(before, name, weight.start)
      prove identical(
        now.own_minutes(weight.start, leg.first, leg.last),
        was.own_minutes(weight.start, leg.first, leg.last),
      )
    }
  }
}
