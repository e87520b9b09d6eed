// Looks up a truck's legs, and the windows that they're made from.
part of state

// Returns the truck's legs that no cargo stop separates from this one, newest first.
fn legs_near(saved: Legs, truck: Str, leg: Leg) -> List<Leg> {
  claim if are_apart(saved) { are_just_the_near(saved, truck, leg, result) }

  var near = List<Leg>()
  end = leg.last + legs.cargo_stop_ms
  for row in saved.all().under(truck).before((truck, end)).reversed() {
    invariant every other in near { not other.is_apart_from(leg) }
    invariant if are_apart(saved) { are_stored_newest_first(saved, truck, near) }
    invariant if are_apart(saved) {
      every key: RowKey {
        if key.0 == truck and key.1 < end and saved.row(key) is not none {
          has_start(near, key.1) or _rest.rows_left().has(key)
        }
      }
    }

    invariant if are_apart(saved) {
      every key: RowKey {
        if _rest.rows_left().has(key) {
          key.0 == truck and every other in near { key.1 < other.first }
        }
      }
    }

    other = row.value()
    prove row.key().0 == truck and row.key().1 < end
    prove identical(saved.row(row.key()), some(other))
    if other.is_apart_from(leg) { break }
    near.push(other)
  }

  near
}

// Returns the leg that has any of the window at `start`. No window is in two.
fn State.leg_touching(self, truck: Str, start: Int) -> Leg? {
  leg = try @legs_before(truck, start + readings.window_ms, 1).first()
  if leg.last >= start { leg } else { none }
}

// Walks the windows that a leg touches, oldest first.
fn windows_of(
  saved: Windows,
  truck: Str,
  leg: Leg,
) -> store.Iter<RowKey, FittedWindow, store.OnDisk> {
  saved.all().under(truck).from((truck, window_start(leg.first))).through((truck, leg.last))
}

fn State.latest_leg(self, truck: Str) -> Leg? {
  claim if are_apart(@legs) {
    if result is some(leg) { @is_latest_leg(truck, leg) } else { @has_no_legs(truck) }
  }

  for row in @legs.all().under(truck).reversed() {
    invariant every key: RowKey {
      _rest.rows_left().has(key) == (key.0 == truck and @legs.row(key) is not none)
    }

    leg = row.value()
    prove row.key().0 == truck and identical(@legs.row(row.key()), some(leg))

    return leg
  }

  none
}

// Returns the truck's latest legs that started before a time, newest first.
pub fn State.legs_before(self, truck: Str, end: Int, limit: Size) -> List<Leg> {
  claim if are_apart(@legs) {
    every leg in result { is_stored(@legs, truck, leg) }
  }

  @legs.all().under(truck).before((truck, end)).reversed().limit(limit).values()
}

// Returns the truck's legs that started at or after a time, oldest first.
pub fn State.legs_since(self, truck: Str, start: Int) -> List<Leg> {
  @legs.all().under(truck).from((truck, start)).values()
}
