// What's always true of the stored data. A new server starts out valid, and `State.rules` has every
// change prove that it stays so. None of this runs.
part of state

spec fn State.is_valid(self) -> Bool { @has_right_legs() and @has_right_sums() }

spec fn State.has_right_legs(self) -> Bool {
  @has_readings_in_place()
    and are_apart(@legs)
    and @has_all_motion_in_legs()
    and @has_no_stop_in_a_leg()
}

// **Counted once.** A window's sums are those of its readings, and a leg's are those of its
// windows.
spec fn State.has_right_sums(self) -> Bool {
  @has_windows_fitted() and every key: RowKey {
    if @legs.row(key) is some(leg) { @accounts_for(key.0, leg) }
  }
}

pub proof fn new_state_is_valid() { claim State {}.is_valid() }

// **One leg each.** No instant is in two of a truck's legs, and nor is any ten-second window.
pub proof fn no_reading_is_in_two_legs(
  state: State,
  truck: Text,
  one: Leg,
  other: Leg,
  at: Instant,
) {
  require state.is_valid()
  require is_stored(state.legs, truck, one) and is_stored(state.legs, truck, other)
  require every leg in [one, other] { leg.first - 10_000 < at < leg.last + 10_000 }

  claim identical(one, other)
}

// **Starting afresh.** A leg's sums are those of the windows that it touches, and no others.
pub proof fn a_leg_has_just_its_own_driving(state: State, truck: Text, leg: Leg, term: Term) {
  require state.is_valid() and is_stored(state.legs, truck, leg)

  claim leg.total(term) == state.fitted_between(truck, leg.first - 9_999, leg.last + 1, term)

  legs.all_parts_are_before_the_end(leg, term)
}

// Each reading is in the window for its time, and so in no other.
spec fn State.has_readings_in_place(self) -> Bool {
  every key: RowKey {
    every reading in @readings_in(key) { window_start(reading.at) == key.1 }
  }
}

// Each leg is stored under its start, and ends two minutes or more before its truck's next begins.
spec fn are_apart(saved: Legs) -> Bool {
  (every key: RowKey {
    if saved.row(key) is some(leg) { leg.first == key.1 }
  })
    and every key: RowKey, later: RowKey {
      if key.0 == later.0
          and key.1 < later.1
          and saved.row(key) is some(leg)
          and saved.row(later) is not none {
        leg.last + 120_000 <= later.1
      }
    }
}

spec fn State.has_all_motion_in_legs(self) -> Bool {
  every truck: Text, at: Instant {
    if @was_moving(truck, at) { is_in_a_leg(@legs, truck, at) }
  }
}

// **Starting afresh.** No leg reaches across a stop at which the cargo may have changed.
spec fn State.has_no_stop_in_a_leg(self) -> Bool {
  every key: RowKey {
    if @legs.row(key) is some(leg) { @kept_moving(key.0, leg) }
  }
}

// The truck moved at both ends of the leg, and between them it always moved again in under two
// minutes.
spec fn State.kept_moving(self, truck: Str, leg: Leg) -> Bool {
  @was_moving(truck, leg.first)
    and @was_moving(truck, leg.last)
    and every at in leg.first..leg.last { @moved_soon_after(truck, at) }
}

spec fn State.moved_soon_after(self, truck: Str, at: Int) -> Bool {
  any next: Instant { at < next < at + 120_000 and @was_moving(truck, next) }
}

// The drag area isn't stored, and the fleet's file may have changed since.
spec fn State.has_windows_fitted(self) -> Bool {
  every key: RowKey {
    if @windows.row(key) is some(row) {
      any drag_area: DragArea { row.is_fitted_with(drag_area) }
    }
  }
}

spec fn FittedWindow.is_fitted_with(self, drag_area: DragArea) -> Bool {
  Sums.of_readings(@window.readings, drag_area) returns _
    and Sums.of_readings(@window.readings, drag_area) == @fitted
}

// Up to each boundary between its parts, the leg holds just what the windows that it touches do.
spec fn State.accounts_for(self, truck: Str, leg: Leg) -> Bool {
  every mark: Int, term: Term {
    if leg.has_mark(mark) {
      leg.sum_before(mark, term) == @fitted_in(truck, leg, mark, term)
    }
  }
}

// The total of the windows that touch a leg, and start before `mark`.
spec fn State.fitted_in(self, truck: Str, leg: Leg, mark: Int, term: Term) -> Int {
  @fitted_between(truck, leg.first - 9_999, min(mark, leg.last + 1), term)
}

// The total of the truck's windows that start in `from..to`.
spec fn State.fitted_between(self, truck: Str, from: Int, to: Int, term: Term) -> Int {
  @fitted_before(truck, max(from, to), term) - @fitted_before(truck, from, term)
}

spec fn State.fitted_before(self, truck: Str, end: Int, term: Term) -> Int {
  opaque
  if end <= 0 {
    0
  } else {
    @fitted_before(truck, end - 1, term) + @fitted_at(truck, end - 1, term)
  }
}

spec fn State.fitted_at(self, truck: Str, start: Int, term: Term) -> Int {
  if 0 <= start <= Int.max_value() and @windows.row((truck, start)) is some(row) {
    row.fitted.get(term)
  } else {
    0
  }
}

spec fn is_in_a_leg(saved: Legs, truck: Str, at: Int) -> Bool {
  any key: RowKey {
    key.0 == truck and saved.row(key) is some(leg) and leg.first <= at <= leg.last
  }
}

spec fn is_stored(saved: Legs, truck: Str, leg: Leg) -> Bool {
  identical(saved.row((truck, leg.first)), some(leg))
}

spec fn State.readings_in(self, key: RowKey) -> [Reading] {
  if @windows.row(key) is some(row) { row.window.readings } else { [] }
}

spec fn State.was_moving(self, truck: Str, at: Instant) -> Bool {
  legs.has_motion_at(@readings_in((truck, window_start(at))), at)
}

spec fn State.has_instant(self, truck: Str, at: Instant) -> Bool {
  any reading in @readings_in((truck, window_start(at))) { reading.at == at }
}

spec fn State.has_all_readings_of(self, before: State) -> Bool {
  every key: RowKey {
    every reading in before.readings_in(key) { @readings_in(key).has(reading) }
  }
}

// Whether each reading that's new since `before` is this truck's, and from this batch.
spec fn State.adds_only(self, before: State, truck: Str, batch: [Reading]) -> Bool {
  every key: RowKey {
    every reading in @readings_in(key) {
      before.readings_in(key).has(reading) or (key.0 == truck and batch.has(reading))
    }
  }
}

spec fn State.refits_only_with(self, before: State, drag_area: DragArea) -> Bool {
  every key: RowKey {
    if @windows.row(key) is some(row) {
      identical(before.windows.row(key), some(row)) or row.is_fitted_with(drag_area)
    }
  }
}
