// What's always true of the stored data. A new server starts out valid, and `State.rules` has every
// change prove that it stays so. None of this runs.
part of state

spec fn State.is_valid(self) -> Bool {
  @has_readings_in_place()
    and are_apart(@legs)
    and @has_all_motion_in_legs()
    and @has_no_stop_in_a_leg()
}

pub proof fn new_state_is_valid() { claim State {}.is_valid() }

// **One leg each.** No instant is in two of a truck's legs, and nor is any ten-second window.
pub proof fn no_reading_is_in_two_legs(
  state: State,
  truck: Text,
  one: Leg,
  other: Leg,
  at: Instant,
) {
  require state.is_valid()
  require is_stored(state.legs, truck, one) and is_stored(state.legs, truck, other)
  require every leg in [one, other] { leg.first - 10_000 < at < leg.last + 10_000 }

  claim identical(one, other)
}

// Each reading is in the window for its time, and so in no other.
spec fn State.has_readings_in_place(self) -> Bool {
  every key: RowKey {
    every reading in @readings_in(key) { window_start(reading.at) == key.1 }
  }
}

// Each leg is stored under its start, and ends two minutes or more before its truck's next begins.
spec fn are_apart(saved: Legs) -> Bool {
  (every key: RowKey {
    if saved.row(key) is some(leg) { leg.first == key.1 }
  })
    and every key: RowKey, later: RowKey {
      if key.0 == later.0
          and key.1 < later.1
          and saved.row(key) is some(leg)
          and saved.row(later) is not none {
        leg.last + 120_000 <= later.1
      }
    }
}

spec fn State.has_all_motion_in_legs(self) -> Bool {
  every truck: Text, at: Instant {
    if @was_moving(truck, at) { is_in_a_leg(@legs, truck, at) }
  }
}

// **Starting afresh.** No leg reaches across a stop at which the cargo may have changed.
spec fn State.has_no_stop_in_a_leg(self) -> Bool {
  every key: RowKey {
    if @legs.row(key) is some(leg) { @kept_moving(key.0, leg) }
  }
}

// The truck moved at both ends of the leg, and between them it always moved again in under two
// minutes.
spec fn State.kept_moving(self, truck: Str, leg: Leg) -> Bool {
  @was_moving(truck, leg.first)
    and @was_moving(truck, leg.last)
    and every at in leg.first..leg.last { @moved_soon_after(truck, at) }
}

spec fn State.moved_soon_after(self, truck: Str, at: Int) -> Bool {
  any next: Instant { at < next < at + 120_000 and @was_moving(truck, next) }
}

spec fn is_in_a_leg(saved: Legs, truck: Str, at: Int) -> Bool {
  any key: RowKey {
    key.0 == truck and saved.row(key) is some(leg) and leg.first <= at <= leg.last
  }
}

spec fn is_stored(saved: Legs, truck: Str, leg: Leg) -> Bool {
  identical(saved.row((truck, leg.first)), some(leg))
}

spec fn State.readings_in(self, key: RowKey) -> [Reading] {
  if @windows.row(key) is some(row) { row.window.readings } else { [] }
}

spec fn State.was_moving(self, truck: Str, at: Instant) -> Bool {
  legs.has_motion_at(@readings_in((truck, window_start(at))), at)
}

spec fn State.has_instant(self, truck: Str, at: Instant) -> Bool {
  any reading in @readings_in((truck, window_start(at))) { reading.at == at }
}

spec fn State.has_all_readings_of(self, before: State) -> Bool {
  every key: RowKey {
    every reading in before.readings_in(key) { @readings_in(key).has(reading) }
  }
}

// Whether each reading that's new since `before` is this truck's, and from this batch.
spec fn State.adds_only(self, before: State, truck: Str, batch: [Reading]) -> Bool {
  every key: RowKey {
    every reading in @readings_in(key) {
      before.readings_in(key).has(reading) or (key.0 == truck and batch.has(reading))
    }
  }
}
