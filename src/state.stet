// The stored data, and the rules that every change to it has to follow.
part slip_rules
part stored_slips
part validity
part proofs/best_quarter
part proofs/matching
part proofs/recording
part proofs/slip_history
part proofs/slip_reach
part proofs/sums

import server/saved_state
import server/store
import ./correction { Factor, UsedSlip, Weight }
import ./fit { Sums, Term }
import ./fleet { DragArea, Kilograms }
import ./legs { Leg }
import ./quarters { Quarter, QuarterWeight, quarter_start }
import ./readings { Instant, Reading, Window, window_start }
import ./slips { Slip }

// Rows are keyed by their truck's name and their start.
type RowKey = (Text, Int)

// `fitted` is what this window has added to its leg, so that a late reading can take it back.
data FittedWindow { window: Window = Window(), fitted: Sums = Sums {} }

type Legs = store.Table<RowKey, Leg, store.OnDisk>
type Quarters = store.Table<RowKey, Quarter, store.OnDisk>

pub type State {
  // Readings are kept for good, since one may arrive late, or again, at any time.
  windows: store.Table<RowKey, FittedWindow, store.OnDisk> = store.Table(),
  legs: store.Table<RowKey, Leg, store.OnDisk> = store.Table(),
  quarters: store.Table<RowKey, Quarter, store.OnDisk> = store.Table(),
  slips: store.Table<RowKey, Slip, store.OnDisk> = store.Table(),
}

pub State is store.Tables

pub const database = saved_state.Database<State>.new()

pub fn State.new() -> State { State {} }

pub State is saved_state.Stored {
  // This runs after every change, and nothing is saved if a rule is broken.
  fn rules(before: State, after: State, edit tx: saved_state.Tx) {
    stay_apart = after.legs.all_changes(before.legs, ((truck, _), _, changed) => {
      if changed is some(leg) { legs_near(after.legs, truck, leg).size == 1 } else { true }
    })

    tx.guard_rule("a truck's legs are a cargo stop apart, so no reading is in two", stay_apart)
    tx.guard_rule("a leg's sums move only with those of its own windows", sums_agree(before, after))

    // These are proved of every change, and never run. Only tests skip the proof.
    if not tx.skips_proof {
      proved require if before.is_valid() { after.is_valid() }
      proved require after.has_all_readings_of(before)
    }
  }
}

// Sums that belong in the truck's leg that touches the window at `start`.
data Share { truck: Text, start: Int, sums: Sums }

// Whether each leg that a change touched holds just the legs that it replaced, and what its own
// windows gained.
fn sums_agree(before: State, after: State) -> Bool {
  var shares = List<Share>(), touched = List<(Text, Leg)>()
  _ = after.legs.all_changes(before.legs, ((truck, _), was, now) => {
    if was is some(leg) { shares.append(before.shares_of(truck, leg)) }
    if now is some(leg) { touched.push((truck, leg)) }
    true
  })

  _ = after.windows.all_changes(before.windows, ((truck, start), was, now) => {
    gain = (now?.fitted else Sums {}).minus(was?.fitted else Sums {})
    if gain == Sums {} { return true }

    // Gains that cancel out leave their leg as it was, so it isn't among the changes above.
    share = Share { truck, start, sums: gain }
    if not share.belongs_in_any(touched) and after.leg_for(truck, start) is some(leg) {
      shares.append(before.shares_of(truck, leg))
      touched.push((truck, leg))
    }

    shares.push(share)
    true
  })

  shares.all(share => share.belongs_in_any(touched)) and touched.all(((truck, leg)) => {
    own = shares.filter(share => share.belongs_in(truck, leg))
    leg.sums() == fit.total(own.map(share => share.sums))
  })
}

// An outdated leg may be split as it's rebuilt, so each of its windows has a share.
fn State.shares_of(self, truck: Str, leg: Leg) -> List<Share> {
  first = window_start(leg.first)
  if not leg.is_outdated { return [Share { truck, start: first, sums: leg.sums() }] }

  var shares = List<Share>()
  for row in @windows.all().under(truck).from((truck, first)).through((truck, leg.last)) {
    sums = row.value().fitted
    if sums != Sums {} { shares.push(Share { truck, start: row.key().1, sums }) }
  }

  shares
}

fn Share.belongs_in(self, truck: Str, leg: Leg) -> Bool {
  @truck == truck and window_start(leg.first) <= @start <= leg.last
}

fn Share.belongs_in_any(self, touched: [(Text, Leg)]) -> Bool {
  touched.any(((truck, leg)) => @belongs_in(truck, leg))
}

// Adds a truck's readings, which may be in any order, and may repeat earlier ones.
pub fn State.record(edit self, truck: Str, drag_area: DragArea, batch: [Reading]) {
  claim if (old self).is_valid() { @is_valid() }
  claim @refits_only_with(old self, drag_area)
  claim identical(@slips, old @slips)

  // **Readings.** None is lost, each instant in the batch gets one, and nothing else is added.
  claim @has_all_readings_of(old self)
  claim every reading in batch { @has_instant(truck, reading.at) }
  claim @adds_only(old self, truck, batch)

  groups = batch.group_by(reading => window_start(reading.at))
  for start, arrivals in groups {
    invariant every reading in batch {
      _rest.has(window_start(reading.at)) or @has_instant(truck, reading.at)
    }

    @record_window(truck, drag_area, start, arrivals)
  }
}

// Whether each of these readings is stored for the truck, exactly as it is here.
pub fn State.has_all(self, truck: Str, batch: [Reading]) -> Bool {
  claim result
    == every reading in batch { @readings_in((truck, window_start(reading.at))).has(reading) }

  // Each window is read once, since it may have 10,000 readings.
  groups = batch.group_by(reading => window_start(reading.at))
  for start, sent in groups {
    invariant every reading in batch {
      _rest.has(window_start(reading.at))
        or @readings_in((truck, window_start(reading.at))).has(reading)
    }

    known = @windows.get((truck, start)) else FittedWindow {}
    for reading in sent {
      if not known.window.has(reading) { return false }
    }
  }

  true
}

fn State.record_window(
  edit self,
  truck: Str,
  drag_area: DragArea,
  start: Instant,
  arrivals: [Reading],
) {
  proved require every reading in arrivals { window_start(reading.at) == start }

  claim if (old self).is_valid() { @is_valid() }
  claim @refits_only_with(old self, drag_area)
  claim @has_all_readings_of(old self)
  claim every reading in arrivals { @has_instant(truck, reading.at) }
  claim @adds_only(old self, truck, arrivals)

  known = @windows.get((truck, start)) else FittedWindow {}
  var window = known.window
  window.add_all(arrivals)
  if window == known.window { return }

  fitted = Sums.of_readings(window.readings, drag_area)
  gain = fitted.minus(known.fitted)
  motion = legs.of_window(window.readings, gain)
  near = if motion is some(piece) { @current_legs_near(truck, piece) } else { [] }
  @windows.put((truck, start), FittedWindow { window, fitted })
  prove if (old self).is_valid() { is_window_update(old self, self, truck, start) }
  prove @windows.row((truck, start)) is some(row) and row.is_fitted_with(drag_area)
  prove if (old self).is_valid() { @has_windows_fitted() }

  if motion is some(piece) {
    add_to_quarter(edit @quarters, truck, start, gain)
    var joined = piece.join_all(near)
    joined.best_quarter = best_after_change(@quarters, truck, joined, near, quarter_start(start))
    spec stored = joined
    replace_legs(edit @legs, truck, near, joined)
    prove if (old self).is_valid() { @is_valid() } by {
      joining_keeps_sums_right(old self, self, truck, start, gain, piece, near, stored)
      joining_keeps_quarters_right(old self, self, truck, start, gain, piece, near, stored)
    }
  } else {
    prove if (old self).is_valid() { @is_valid() } by {
      standing_keeps_sums_right(old self, self, truck, start)
      standing_keeps_quarters_right(old self, self, truck, start)
    }
  }
}

// Returns the legs near a piece, once any that are outdated have been rebuilt. As they were, they'd
// lack their quarters, and a creep at their ends could join them across a cargo stop.
fn State.current_legs_near(edit self, truck: Str, piece: Leg) -> List<Leg> {
  claim identical(@windows, old @windows)
  claim if (old self).is_valid() {
    identical(self, old self) and are_just_the_near(@legs, truck, piece, result)
  }

  near = legs_near(@legs, truck, piece)
  if not near.any(leg => leg.is_outdated) { return near }

  for leg in near {
    if leg.is_outdated { @rebuild(truck, leg) }
  }

  legs_near(@legs, truck, piece)
}

// Replaces a leg with those that its windows make today, of which there may be none or several.
fn State.rebuild(edit self, truck: Str, outdated: Leg) {
  claim identical(@windows, old @windows)

  var rebuilt = List<Leg>()
  first = window_start(outdated.first)
  for row in @windows.all().under(truck).from((truck, first)).through((truck, outdated.last)) {
    known = row.value()
    piece = legs.of_window(known.window.readings, known.fitted) else continue
    add_to_quarter(edit @quarters, truck, piece.first, known.fitted)
    if edit rebuilt.last() is some(leg) and not leg.is_apart_from(piece) {
      leg = leg.join(piece)
    } else {
      rebuilt.push(piece)
    }
  }

  @legs.remove((truck, outdated.first))
  for edit leg in rebuilt {
    leg.best_quarter = find_best_quarter(@quarters, truck, leg)
    @legs.insert((truck, leg.first), leg)
  }
}

fn add_to_quarter(edit saved: Quarters, truck: Str, at: Instant, gain: Sums) {
  claim is_minute_update(old saved, saved, truck, at, gain)

  var quarter = saved.get((truck, quarter_start(at))) else Quarter {}
  quarter.add(at, gain)
  saved.put((truck, quarter_start(at)), quarter)
}

// Returns the best quarter of a leg that was joined from those `near` a change in one quarter. Only
// that quarter can weigh differently, so the others are read only if it was the best and got worse.
fn best_after_change(
  saved: Quarters,
  truck: Str,
  leg: Leg,
  near: [Leg],
  start: Int,
) -> QuarterWeight? {
  claim if are_on_the_clock(saved)
      and touches_quarter(leg, start)
      and has_weights_of(saved, truck, leg, near, start) {
    is_best(saved, truck, leg, result)
  }

  var best: QuarterWeight? = none
  for done, other in near {
    invariant best is none or any seen in near[..done] { identical(seen.best_quarter, best) }
    invariant every seen in near[..done] { not quarters.beats(seen.best_quarter, best) }

    best = quarters.better(best, other.best_quarter)
  }

  changed = saved.get((truck, start))?.weigh(start, leg.first, leg.last)
  if not quarters.beats(best, changed) { return changed }
  if best?.start != start { return best }
  find_best_quarter(saved, truck, leg)
}

fn find_best_quarter(saved: Quarters, truck: Str, leg: Leg) -> QuarterWeight? {
  claim if are_on_the_clock(saved) { is_best(saved, truck, leg, result) }

  var best: QuarterWeight? = none
  first = quarter_start(leg.first)
  for row in saved.all().under(truck).from((truck, first)).through((truck, leg.last)) {
    invariant if are_on_the_clock(saved) and best is some(weight) {
      is_weight_of(saved, truck, leg, weight)
    }

    invariant every weight: QuarterWeight {
      if is_weight_of(saved, truck, leg, weight) {
        _rest.rows_left().has((truck, weight.start)) or not quarters.beats(weight, best)
      }
    }

    start = row.key().1
    quarter = row.value()

    // These keep the proof quick.
    prove row.key().0 == truck and first <= start <= leg.last
    prove identical(saved.row(row.key()), some(quarter))
    prove identical(quarter_at(saved, truck, start), quarter)
    prove if are_on_the_clock(saved) { touches_quarter(leg, start) }
    best = quarters.better(best, quarter.weigh(start, leg.first, leg.last))
  }

  best
}

fn replace_legs(edit saved: Legs, truck: Str, gone: [Leg], take joined: Leg) {
  claim is_replacement(old saved, saved, truck, gone, old joined)

  for done, leg in gone {
    invariant every key: RowKey {
      if key.0 == truck and has_start(gone[..done], key.1) {
        saved.row(key) is none
      } else {
        identical(saved.row(key), (old saved).row(key))
      }
    }

    saved.remove((truck, leg.first))
  }

  saved.insert((truck, joined.first), joined)
}

// Returns the truck's legs that no cargo stop separates from this one, newest first.
fn legs_near(saved: Legs, truck: Str, leg: Leg) -> List<Leg> {
  claim if are_apart(saved) { are_just_the_near(saved, truck, leg, result) }

  var near = List<Leg>()
  end = leg.last + legs.cargo_stop_ms
  for row in saved.all().under(truck).before((truck, end)).reversed() {
    invariant every other in near { not other.is_apart_from(leg) }
    invariant if are_apart(saved) { are_stored_newest_first(saved, truck, near) }
    invariant if are_apart(saved) {
      every key: RowKey {
        if key.0 == truck and key.1 < end and saved.row(key) is not none {
          has_start(near, key.1) or _rest.rows_left().has(key)
        }
      }
    }

    invariant if are_apart(saved) {
      every key: RowKey {
        if _rest.rows_left().has(key) {
          key.0 == truck and every other in near { key.1 < other.first }
        }
      }
    }

    other = row.value()
    prove row.key().0 == truck and row.key().1 < end
    prove identical(saved.row(row.key()), some(other))
    if other.is_apart_from(leg) { break }
    near.push(other)
  }

  near
}

fn State.latest_leg(self, truck: Str) -> Leg? {
  claim if are_apart(@legs) {
    if result is some(leg) { @is_latest_leg(truck, leg) } else { @has_no_legs(truck) }
  }

  for row in @legs.all().under(truck).reversed() {
    invariant every key: RowKey {
      _rest.rows_left().has(key) == (key.0 == truck and @legs.row(key) is not none)
    }

    leg = row.value()
    prove row.key().0 == truck and identical(@legs.row(row.key()), some(leg))

    return leg
  }

  none
}

// Returns the truck's latest legs that started before a time, newest first.
pub fn State.legs_before(self, truck: Str, end: Int, limit: Size) -> List<Leg> {
  claim if are_apart(@legs) {
    every leg in result { is_stored(@legs, truck, leg) }
  }

  @legs.all().under(truck).before((truck, end)).reversed().limit(limit).values()
}

// Returns the truck's legs that started at or after a time, oldest first.
pub fn State.legs_since(self, truck: Str, start: Int) -> List<Leg> {
  @legs.all().under(truck).from((truck, start)).values()
}
