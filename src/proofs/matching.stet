// Why a walk finds the leg that a slip belongs to.
part of state

// No other leg of the truck's ends from `at` on and starts before this one.
spec fn is_first_to_end(saved: Legs, truck: Str, at: Int, leg: Leg) -> Bool {
  at <= leg.last and every key: RowKey {
    if key.0 == truck and key.1 < leg.first and saved.row(key) is some(other) { other.last < at }
  }
}

proof fn belongs_to_first_to_end(saved: Legs, truck: Str, at: Int, leg: Leg) {
  require are_apart(saved)

  claim belongs_to(saved, truck, at, leg)
    == (is_stored(saved, truck, leg)
      and leg.first - at <= 300_000
      and is_first_to_end(saved, truck, at, leg))
}

// If a time belongs to a leg, a later one does just until the leg ends.
proof fn later_times_belong(saved: Legs, truck: Str, at: Instant, leg: Leg) {
  claim every later: Instant {
    if are_apart(saved) and belongs_to(saved, truck, at, leg) and later > at {
      belongs_to(saved, truck, later, leg) == (later <= leg.last)
    }
  }
}
