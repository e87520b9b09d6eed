// What's always true of the stored data. A new server starts out valid, and `State.rules` has every
// change prove that it stays so. None of this runs.
part of state

spec fn State.is_valid(self) -> Bool {
  @has_right_legs() and @has_right_sums() and @has_right_quarters() and @has_slips_in_place()
}

spec fn State.has_right_legs(self) -> Bool {
  @has_readings_in_place()
    and are_apart(@legs)
    and @has_all_motion_in_legs()
    and @has_no_stop_in_a_leg()
}

// **Counted once.** A window's sums are those of its readings, and a leg's are those of its
// windows.
spec fn State.has_right_sums(self) -> Bool {
  @has_windows_fitted() and every key: RowKey {
    if @legs.row(key) is some(leg) { @accounts_for(key.0, leg) }
  }
}

spec fn State.has_right_quarters(self) -> Bool {
  are_on_the_clock(@quarters)
    and @has_minutes_of_windows()
    and @has_minutes_in_legs()
    and @has_best_quarters()
}

pub proof fn new_state_is_valid() { claim State {}.is_valid() }

// **One leg each.** No instant is in two of a truck's legs, and nor is any ten-second window.
pub proof fn no_reading_is_in_two_legs(
  state: State,
  truck: Text,
  one: Leg,
  other: Leg,
  at: Instant,
) {
  require state.is_valid()
  require is_stored(state.legs, truck, one) and is_stored(state.legs, truck, other)
  require every leg in [one, other] { leg.first - 10_000 < at < leg.last + 10_000 }

  claim identical(one, other)
}

// **Last moved.** The truck was moving at the end of its latest leg, and has no motion after it.
pub proof fn the_latest_leg_ends_with_the_last_motion(
  state: State,
  truck: Text,
  leg: Leg,
  at: Instant,
) {
  require state.is_valid() and state.is_latest_leg(truck, leg)

  claim state.was_moving(truck, leg.last)
  claim if state.was_moving(truck, at) { at <= leg.last }
}

// **Starting afresh.** A leg's sums are those of the windows that it touches, and no others.
pub proof fn a_leg_has_just_its_own_driving(state: State, truck: Text, leg: Leg, term: Term) {
  require state.is_valid() and is_stored(state.legs, truck, leg)

  claim leg.total(term) == state.fitted_between(truck, leg.first - 9_999, leg.last + 1, term)

  legs.all_parts_are_before_the_end(leg, term)
}

// **Starting afresh.** A quarter is weighed by the minutes that a leg touches, and all that's in
// those is from the leg's own windows.
pub proof fn a_minute_has_just_its_legs_driving(
  state: State,
  truck: Text,
  leg: Leg,
  start: Instant,
  term: Term,
) {
  require state.is_valid() and is_stored(state.legs, truck, leg)
  require touches_minute(leg, start / 60_000) and state.fitted_at(truck, start, term) != 0

  claim touches(leg, start)

  sums_are_in_a_leg(state, truck, start, term)
}

// Each reading is in the window for its time, and so in no other.
spec fn State.has_readings_in_place(self) -> Bool {
  every key: RowKey {
    every reading in @readings_in(key) { window_start(reading.at) == key.1 }
  }
}

// Each leg is stored under its start, and ends two minutes or more before its truck's next begins.
spec fn are_apart(saved: Legs) -> Bool {
  (every key: RowKey {
    if saved.row(key) is some(leg) { leg.first == key.1 }
  })
    and every key: RowKey, later: RowKey {
      if key.0 == later.0
          and key.1 < later.1
          and saved.row(key) is some(leg)
          and saved.row(later) is not none {
        leg.last + 120_000 <= later.1
      }
    }
}

spec fn State.has_all_motion_in_legs(self) -> Bool {
  every truck: Text, at: Instant {
    if @was_moving(truck, at) { is_in_a_leg(@legs, truck, at) }
  }
}

// **Starting afresh.** No leg reaches across a stop at which the cargo may have changed.
spec fn State.has_no_stop_in_a_leg(self) -> Bool {
  every key: RowKey {
    if @legs.row(key) is some(leg) { @kept_moving(key.0, leg) }
  }
}

// The truck moved at both ends of the leg, and between them it always moved again in under two
// minutes.
spec fn State.kept_moving(self, truck: Str, leg: Leg) -> Bool {
  @was_moving(truck, leg.first)
    and @was_moving(truck, leg.last)
    and every at in leg.first..leg.last { @moved_soon_after(truck, at) }
}

spec fn State.moved_soon_after(self, truck: Str, at: Int) -> Bool {
  any next: Instant { at < next < at + 120_000 and @was_moving(truck, next) }
}

// The drag area isn't stored, and the fleet's file may have changed since.
spec fn State.has_windows_fitted(self) -> Bool {
  every key: RowKey {
    if @windows.row(key) is some(row) {
      any drag_area: DragArea { row.is_fitted_with(drag_area) }
    }
  }
}

spec fn FittedWindow.is_fitted_with(self, drag_area: DragArea) -> Bool {
  Sums.of_readings(@window.readings, drag_area) returns _
    and Sums.of_readings(@window.readings, drag_area) == @fitted
}

// Up to each boundary between its parts, the leg holds just what the windows that it touches do.
spec fn State.accounts_for(self, truck: Str, leg: Leg) -> Bool {
  every mark: Int, term: Term {
    if leg.has_mark(mark) {
      leg.sum_before(mark, term) == @fitted_in(truck, leg, mark, term)
    }
  }
}

// The total of the windows that touch a leg, and start before `mark`.
spec fn State.fitted_in(self, truck: Str, leg: Leg, mark: Int, term: Term) -> Int {
  @fitted_between(truck, leg.first - 9_999, min(mark, leg.last + 1), term)
}

// The total of the truck's windows that start in `from..to`.
spec fn State.fitted_between(self, truck: Str, from: Int, to: Int, term: Term) -> Int {
  @fitted_before(truck, max(from, to), term) - @fitted_before(truck, from, term)
}

spec fn State.fitted_before(self, truck: Str, end: Int, term: Term) -> Int {
  opaque
  if end <= 0 {
    0
  } else {
    @fitted_before(truck, end - 1, term) + @fitted_at(truck, end - 1, term)
  }
}

spec fn State.fitted_at(self, truck: Str, start: Int, term: Term) -> Int {
  if 0 <= start <= Int.max_value() and @windows.row((truck, start)) is some(row) {
    row.fitted.get(term)
  } else {
    0
  }
}

// **Counted once.** A minute's sums are those of its windows.
spec fn State.has_minutes_of_windows(self) -> Bool {
  every truck: Text, at: Instant, term: Term { @minute_is_right(truck, at, term) }
}

spec fn State.minute_is_right(self, truck: Str, at: Instant, term: Term) -> Bool {
  quarter = quarter_at(@quarters, truck, quarter_start(at))
  start = at - at % 60_000
  quarter.minutes[at / 60_000 % 15].get(term) == @fitted_between(truck, start, start + 60_000, term)
}

spec fn are_on_the_clock(saved: Quarters) -> Bool {
  every key: RowKey { saved.row(key) is none or key.1 % 900_000 == 0 }
}

// A minute that no leg touches has nothing in it.
spec fn State.has_minutes_in_legs(self) -> Bool {
  every key: RowKey {
    if @quarters.row(key) is some(quarter) {
      every index, sums in quarter.minutes {
        sums == Sums {} or has_leg_in_minute(@legs, key.0, key.1 / 60_000 + index)
      }
    }
  }
}

spec fn has_leg_in_minute(saved: Legs, truck: Str, minute: Int) -> Bool {
  any key: RowKey {
    key.0 == truck and saved.row(key) is some(leg) and touches_minute(leg, minute)
  }
}

spec fn touches_minute(leg: Leg, minute: Int) -> Bool {
  leg.first / 60_000 <= minute <= leg.last / 60_000
}

spec fn touches_quarter(leg: Leg, start: Int) -> Bool {
  start % 900_000 == 0 and leg.first - 900_000 < start <= leg.last
}

spec fn State.has_best_quarters(self) -> Bool {
  every key: RowKey {
    if @legs.row(key) is some(leg) {
      not leg.is_outdated and is_best(@quarters, key.0, leg, leg.best_quarter)
    }
  }
}

// **The best quarter.** It's one of the leg's own, and none of those beats it.
spec fn is_best(saved: Quarters, truck: Str, leg: Leg, best: QuarterWeight?) -> Bool {
  (if best is some(weight) { is_weight_of(saved, truck, leg, weight) })
    and every weight: QuarterWeight {
      if is_weight_of(saved, truck, leg, weight) { not quarters.beats(weight, best) }
    }
}

spec fn is_weight_of(saved: Quarters, truck: Str, leg: Leg, weight: QuarterWeight) -> Bool {
  touches_quarter(leg, weight.start)
    and quarter_at(saved, truck, weight.start).has_weight(weight, leg.first, leg.last)
}

spec fn quarter_at(saved: Quarters, truck: Str, start: Int) -> Quarter {
  saved.row((truck, start)) else Quarter {}
}

spec fn is_in_a_leg(saved: Legs, truck: Str, at: Int) -> Bool {
  any key: RowKey {
    key.0 == truck and saved.row(key) is some(leg) and leg.first <= at <= leg.last
  }
}

spec fn is_stored(saved: Legs, truck: Str, leg: Leg) -> Bool {
  identical(saved.row((truck, leg.first)), some(leg))
}

spec fn State.has_no_legs(self, truck: Str) -> Bool {
  every key: RowKey { key.0 != truck or @legs.row(key) is none }
}

spec fn State.is_latest_leg(self, truck: Str, leg: Leg) -> Bool {
  is_stored(@legs, truck, leg) and every key: RowKey {
    if key.0 == truck and @legs.row(key) is some(other) { other.last <= leg.last }
  }
}

spec fn State.readings_in(self, key: RowKey) -> [Reading] {
  if @windows.row(key) is some(row) { row.window.readings } else { [] }
}

spec fn State.was_moving(self, truck: Str, at: Instant) -> Bool {
  legs.has_motion_at(@readings_in((truck, window_start(at))), at)
}

spec fn State.has_instant(self, truck: Str, at: Instant) -> Bool {
  any reading in @readings_in((truck, window_start(at))) { reading.at == at }
}

spec fn State.has_all_readings_of(self, before: State) -> Bool {
  every key: RowKey {
    every reading in before.readings_in(key) { @readings_in(key).has(reading) }
  }
}

// Whether each reading that's new since `before` is this truck's, and from this batch.
spec fn State.adds_only(self, before: State, truck: Str, batch: [Reading]) -> Bool {
  every key: RowKey {
    every reading in @readings_in(key) {
      before.readings_in(key).has(reading) or (key.0 == truck and batch.has(reading))
    }
  }
}

spec fn State.refits_only_with(self, before: State, drag_area: DragArea) -> Bool {
  every key: RowKey {
    if @windows.row(key) is some(row) {
      identical(before.windows.row(key), some(row)) or row.is_fitted_with(drag_area)
    }
  }
}

spec fn State.has_slips_in_place(self) -> Bool {
  every key: RowKey {
    if @slips.row(key) is some(slip) { slip.at == key.1 }
  }
}

spec fn State.differs_only_in_slip(self, before: State, key: RowKey) -> Bool {
  identical(self, State { ..before, slips: @slips }) and @slips.differs_only_at(before.slips, key)
}
