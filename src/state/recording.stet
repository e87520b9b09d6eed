// Adds readings to their windows, and the windows' driving to their legs.
part of state

// Adds a truck's readings, which may be in any order, and may repeat earlier ones.
pub fn State.record(edit self, truck: Str, drag_area: DragArea, batch: [Reading]) {
  claim if (old self).is_valid() { @is_valid() }
  claim @refits_only_with(old self, drag_area)
  claim identical(@slips, old @slips)

  // **Readings.** None is lost, each instant in the batch gets one, and nothing else is added.
  claim @has_all_readings_of(old self)
  claim every reading in batch { @has_instant(truck, reading.at) }
  claim @adds_only(old self, truck, batch)

  groups = batch.group_by(reading => window_start(reading.at))
  for start, arrivals in groups {
    invariant every reading in batch {
      _rest.has(window_start(reading.at)) or @has_instant(truck, reading.at)
    }

    @record_window(truck, drag_area, start, arrivals)
  }
}

// Whether each of these readings is stored for the truck, exactly as it is here.
pub fn State.has_all(self, truck: Str, batch: [Reading]) -> Bool {
  claim result
    == every reading in batch { @readings_in((truck, window_start(reading.at))).has(reading) }

  // Each window is read once, since it may have 10,000 readings.
  groups = batch.group_by(reading => window_start(reading.at))
  for start, sent in groups {
    invariant every reading in batch {
      _rest.has(window_start(reading.at))
        or @readings_in((truck, window_start(reading.at))).has(reading)
    }

    known = @windows.get((truck, start)) else FittedWindow {}
    for reading in sent {
      if not known.window.has(reading) { return false }
    }
  }

  true
}

fn State.record_window(
  edit self,
  truck: Str,
  drag_area: DragArea,
  start: Instant,
  arrivals: [Reading],
) {
  proved require every reading in arrivals { window_start(reading.at) == start }

  claim if (old self).is_valid() { @is_valid() }
  claim @refits_only_with(old self, drag_area)
  claim @has_all_readings_of(old self)
  claim every reading in arrivals { @has_instant(truck, reading.at) }
  claim @adds_only(old self, truck, arrivals)

  known = @windows.get((truck, start)) else FittedWindow {}
  var window = known.window
  window.add_all(arrivals)
  if window == known.window { return }

  fitted = Sums.of_readings(window.readings, drag_area)
  gain = fitted.minus(known.fitted)
  motion = legs.of_window(window.readings, gain)
  near = if motion is some(piece) { @current_legs_near(truck, piece) } else { [] }
  @windows.put((truck, start), FittedWindow { window, fitted })
  prove if (old self).is_valid() { is_window_update(old self, self, truck, start) }
  prove @windows.row((truck, start)) is some(row) and row.is_fitted_with(drag_area)
  prove if (old self).is_valid() { @has_windows_fitted() }

  if motion is some(piece) {
    add_to_quarter(edit @quarters, truck, start, gain)
    var joined = piece.join_all(near)
    joined.best_quarter = best_after_change(@quarters, truck, joined, near, quarter_start(start))
    spec stored = joined
    replace_legs(edit @legs, truck, near, joined)
    prove if (old self).is_valid() { @is_valid() } by {
      joining_keeps_sums_right(old self, self, truck, start, gain, piece, near, stored)
      joining_keeps_quarters_right(old self, self, truck, start, gain, piece, near, stored)
    }
  } else {
    prove if (old self).is_valid() { @is_valid() } by {
      standing_keeps_sums_right(old self, self, truck, start)
      standing_keeps_quarters_right(old self, self, truck, start)
    }
  }
}

fn replace_legs(edit saved: Legs, truck: Str, gone: [Leg], take joined: Leg) {
  claim is_replacement(old saved, saved, truck, gone, old joined)

  for done, leg in gone {
    invariant every key: RowKey {
      if key.0 == truck and has_start(gone[..done], key.1) {
        saved.row(key) is none
      } else {
        identical(saved.row(key), (old saved).row(key))
      }
    }

    saved.remove((truck, leg.first))
  }

  saved.insert((truck, joined.first), joined)
}
