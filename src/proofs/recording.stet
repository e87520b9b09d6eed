// Why recording one window's readings keeps the legs where they should be.
part of state

// One window has gained readings, and the others are as they were.
spec fn is_window_update(before: State, after: State, truck: Str, start: Instant) -> Bool {
  (every key: RowKey {
    key == (truck, start) or identical(after.windows.row(key), before.windows.row(key))
  })
    and after.has_all_readings_of(before)
    and after.has_readings_in_place()
}

spec fn has_start(found: [Leg], start: Int) -> Bool {
  any leg in found { leg.first == start }
}

spec fn are_stored_newest_first(saved: Legs, truck: Str, found: [Leg]) -> Bool {
  (every leg in found { is_stored(saved, truck, leg) }) and every i in 0..found.size {
    every j in 0..i { found[i].first < found[j].first }
  }
}

spec fn are_just_the_near(saved: Legs, truck: Str, piece: Leg, near: [Leg]) -> Bool {
  are_stored_newest_first(saved, truck, near)
    and (every leg in near { not leg.is_apart_from(piece) })
    and every key: RowKey {
      if key.0 == truck and saved.row(key) is some(leg) {
        leg.is_apart_from(piece) or has_start(near, key.1)
      }
    }
}

spec fn is_replacement(before: Legs, after: Legs, truck: Str, gone: [Leg], joined: Leg) -> Bool {
  is_stored(after, truck, joined) and every key: RowKey {
    if key.0 == truck and key.1 == joined.first {
      identical(after.row(key), some(joined))
    } else if key.0 == truck and has_start(gone, key.1) {
      after.row(key) is none
    } else {
      identical(after.row(key), before.row(key))
    }
  }
}

proof fn standing_keeps_legs_right(before: State, after: State, truck: Str, start: Instant) {
  require before.has_right_legs() and is_window_update(before, after, truck, start)
  require identical(after.legs, before.legs)
  require every reading in after.readings_in((truck, start)) { reading.speed < 2_000 }

  claim after.has_right_legs()

  motion_is_kept(before, after)
}

proof fn motion_is_kept(before: State, after: State) {
  require after.has_all_readings_of(before) and before.has_no_stop_in_a_leg()

  claim every key: RowKey {
    if before.legs.row(key) is some(leg) { after.kept_moving(key.0, leg) }
  }

  prove every truck: Text, at: Instant {
    if before.was_moving(truck, at) { after.was_moving(truck, at) }
  }
}

proof fn join_has_no_stop(state: State, truck: Str, piece: Leg, near: [Leg], joined: Leg) {
  require state.was_moving(truck, piece.first) and state.was_moving(truck, piece.last)
  require piece.last - piece.first < 10_000
  require every leg in near {
    state.kept_moving(truck, leg) and not leg.is_apart_from(piece)
  }

  require joined.just_covers(piece, near)

  claim state.kept_moving(truck, joined)
}

proof fn joining_keeps_legs_right(
  before: State,
  after: State,
  truck: Str,
  start: Instant,
  piece: Leg,
  near: [Leg],
  joined: Leg,
) {
  require before.has_right_legs() and is_window_update(before, after, truck, start)
  require piece.spans_motion_in(after.readings_in((truck, start)))
  require is_join(before.legs, after.legs, truck, piece, near, joined)

  claim after.has_right_legs()

  motion_is_kept(before, after)
  prove window_start(piece.first) == start and window_start(piece.last) == start
  join_has_no_stop(after, truck, piece, near, joined)
  prove after.has_no_stop_in_a_leg()

  joining_keeps_apart(before.legs, after.legs, truck, piece, near, joined)
  prove every name: Text, at: Instant {
    if after.was_moving(name, at) { is_in_a_leg(after.legs, name, at) }
  } by {
    prove before.was_moving(name, at) or (name == truck and piece.first <= at <= piece.last)
    joining_covers(before.legs, after.legs, truck, piece, near, joined, name, at)
  }
}

// The legs near `piece` have given way to one that covers them and it.
spec fn is_join(
  before: Legs,
  after: Legs,
  truck: Str,
  piece: Leg,
  near: [Leg],
  joined: Leg,
) -> Bool {
  are_apart(before)
    and are_just_the_near(before, truck, piece, near)
    and joined.just_covers(piece, near)
    and is_replacement(before, after, truck, near, joined)
}

proof fn joining_keeps_apart(
  before: Legs,
  after: Legs,
  truck: Str,
  piece: Leg,
  near: [Leg],
  joined: Leg,
) {
  require is_join(before, after, truck, piece, near, joined)

  claim are_apart(after)
}

proof fn joining_covers(
  before: Legs,
  after: Legs,
  truck: Str,
  piece: Leg,
  near: [Leg],
  joined: Leg,
  name: Str,
  at: Int,
) {
  require is_join(before, after, truck, piece, near, joined)
  require is_in_a_leg(before, name, at) or (name == truck and piece.first <= at <= piece.last)

  claim is_in_a_leg(after, name, at)
}
