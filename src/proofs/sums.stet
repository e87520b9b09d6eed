// Why recording one window's readings keeps each leg's sums equal to those of its windows.
part of state

proof fn standing_keeps_sums_right(before: State, after: State, truck: Str, start: Instant) {
  require before.is_valid() and is_window_update(before, after, truck, start)
  require after.has_windows_fitted() and identical(after.legs, before.legs)
  require every reading in after.readings_in((truck, start)) { reading.speed < 2_000 }

  claim after.has_right_legs() and after.has_right_sums()

  standing_keeps_legs_right(before, after, truck, start)
  prove every key: RowKey {
    if before.legs.row(key) is some(leg) { after.accounts_for(key.0, leg) }
  } by {
    prove every term: Term {
      after.fitted_at(truck, start, term) == before.fitted_at(truck, start, term)
    } by {
      sums_need_motion(before, truck, start, term)
    }

    if before.legs.row(key) is some(leg) {
      other_leg_is_unaffected(before, after, truck, start, key.0, leg)
    }
  }
}

proof fn joining_keeps_sums_right(
  before: State,
  after: State,
  truck: Str,
  start: Instant,
  gain: Sums,
  piece: Leg,
  near: [Leg],
  joined: Leg,
) {
  require before.is_valid() and is_window_update(before, after, truck, start)
  require after.has_windows_fitted() and has_gained(before, after, truck, start, gain)
  require piece.spans_motion_in(after.readings_in((truck, start))) and piece.has_only(gain)
  require is_join(before.legs, after.legs, truck, piece, near, joined)
    and joined.is_sum_of(piece, near)

  claim after.has_right_legs() and after.has_right_sums()

  joining_keeps_legs_right(before, after, truck, start, piece, near, joined)
  prove window_start(piece.first) == start
  prove every mark: Int, term: Term {
    if joined.has_mark(mark) {
      joined.sum_before(mark, term) == after.fitted_in(truck, joined, mark, term)
    }
  } by {
    legs.one_window_is_on_one_side(piece, gain, mark, term)
    near_legs_hold_everything(before, truck, piece, near, joined, mark, term)
    total_follows_window(
      before,
      after,
      truck,
      start,
      truck,
      joined.first - 9_999,
      min(mark, joined.last + 1),
      term,
    )
  }

  prove every key: RowKey {
    if before.legs.row(key) is some(leg) and not (key.0 == truck and has_start(near, key.1)) {
      after.accounts_for(key.0, leg)
    }
  } by {
    if before.legs.row(key) is some(leg) {
      other_leg_is_unaffected(before, after, truck, start, key.0, leg)
    }
  }
}

spec fn has_gained(before: State, after: State, truck: Str, start: Instant, gain: Sums) -> Bool {
  every term: Term {
    after.fitted_at(truck, start, term) == before.fitted_at(truck, start, term) + gain.get(term)
  }
}

spec fn touches(leg: Leg, start: Int) -> Bool { leg.first - 9_999 <= start <= leg.last }

proof fn other_leg_is_unaffected(
  before: State,
  after: State,
  truck: Str,
  start: Instant,
  name: Str,
  leg: Leg,
) {
  require is_window_update(before, after, truck, start) and before.accounts_for(name, leg)
  require name != truck
    or not touches(leg, start)
    or has_gained(before, after, truck, start, Sums {})

  claim after.accounts_for(name, leg)

  prove every mark: Int, term: Term {
    after.fitted_in(name, leg, mark, term) == before.fitted_in(name, leg, mark, term)
  } by {
    total_follows_window(
      before,
      after,
      truck,
      start,
      name,
      leg.first - 9_999,
      min(mark, leg.last + 1),
      term,
    )
  }
}

proof fn total_follows_window(
  before: State,
  after: State,
  truck: Str,
  start: Instant,
  name: Str,
  from: Int,
  to: Int,
  term: Term,
) {
  require is_window_update(before, after, truck, start)
  decreases max(to - from, 0)

  claim after.fitted_between(name, from, to, term) - before.fitted_between(name, from, to, term)
    == if name == truck and from <= start < to {
      after.fitted_at(truck, start, term) - before.fitted_at(truck, start, term)
    } else {
      0
    }

  if from < to {
    total_follows_window(before, after, truck, start, name, from, to - 1, term)
  }
}

proof fn sums_need_motion(state: State, truck: Str, start: Int, term: Term) {
  require state.has_windows_fitted()

  claim if state.fitted_at(truck, start, term) != 0 {
    any reading in state.readings_in((truck, start)) { reading.speed >= 2_000 }
  }
}

proof fn sums_are_in_a_leg(state: State, truck: Str, start: Int, term: Term) {
  require state.has_right_legs() and state.has_windows_fitted()
  require state.fitted_at(truck, start, term) != 0

  claim any key: RowKey {
    key.0 == truck and state.legs.row(key) is some(leg) and touches(leg, start)
  }

  // The window has a reading in motion, and every such reading is in a leg.
  sums_need_motion(state, truck, start, term)
}

proof fn near_legs_hold_everything(
  state: State,
  truck: Str,
  piece: Leg,
  near: [Leg],
  joined: Leg,
  mark: Int,
  term: Term,
) {
  require state.is_valid() and are_just_the_near(state.legs, truck, piece, near)
  require joined.just_covers(piece, near)
  require mark <= Int.max_value() and every leg in near { leg.has_mark(mark) }

  claim near.sum(leg => leg.sum_before(mark, term)) == state.fitted_in(truck, joined, mark, term)

  prove every start in joined.first - 9_999..joined.last + 1 {
    if state.fitted_at(truck, start, term) != 0 {
      any leg in near { touches(leg, start) }
    }
  } by {
    sums_are_in_a_leg(state, truck, start, term)
  }

  prove every leg in near {
    leg.sum_before(mark, term) == state.fitted_in(truck, leg, mark, term)
  }

  legs_add_up(state, truck, near, joined.first - 9_999, joined.last + 1, mark, term)
}

// If some legs, newest first, touch every window in `from..to` that has sums, they hold its total.
proof fn legs_add_up(
  state: State,
  truck: Str,
  near: [Leg],
  from: Int,
  to: Int,
  mark: Int,
  term: Term,
) {
  require every leg in near { from <= leg.first - 9_999 and leg.last < to }
  require every i in 0..near.size {
    every j in 0..i { near[i].last + 10_000 <= near[j].first }
  }

  require every leg in near {
    leg.sum_before(mark, term) == state.fitted_in(truck, leg, mark, term)
  }

  require every start in from..to {
    if state.fitted_at(truck, start, term) != 0 {
      any leg in near { touches(leg, start) }
    }
  }

  claim near.sum(leg => leg.sum_before(mark, term))
    == state.fitted_between(truck, from, min(mark, to), term)

  if near.last() is some(oldest) {
    gap_adds_nothing(state, truck, from, min(mark, oldest.first - 9_999), term)
    legs_add_up(state, truck, near[..near.size - 1], oldest.last + 1, to, mark, term)
  }
}

proof fn gap_adds_nothing(state: State, truck: Str, from: Int, to: Int, term: Term) {
  require every start in from..to { state.fitted_at(truck, start, term) == 0 }
  decreases max(to - from, 0)

  claim state.fitted_between(truck, from, to, term) == 0

  if from < to { gap_adds_nothing(state, truck, from, to - 1, term) }
}
