// The stored data, and the rules that every change to it has to follow.
import server/saved_state
import server/store
import ./fit { Sums }
import ./fleet { DragArea }
import ./legs { Leg }
import ./readings { Reading, Window, window_start }
import ./stretches

// Rows are keyed by their truck's name and their start.
type RowKey = (Text, Int)

// `fitted` is what this window has added to its leg, so that a late reading can take it back.
data FittedWindow { window: Window = Window(), fitted: Sums = Sums {} }

pub type State {
  // Readings are kept for good, since one may arrive late, or again, at any time.
  windows: store.Table<RowKey, FittedWindow, store.OnDisk> = store.Table(),
  legs: store.Table<RowKey, Leg, store.OnDisk> = store.Table(),
}

pub State is store.Tables

pub const database = saved_state.Database<State>.new()

pub fn State.new() -> State { State {} }

pub State is saved_state.Stored {
  // This runs after every change, and nothing is saved if a rule is broken.
  fn rules(before: State, after: State, edit tx: saved_state.Tx) {
    are_apart = after.legs.all_changes(before.legs, ((truck, _), _, changed) => {
      if changed is some(leg) { after.legs_near(truck, leg).size == 1 } else { true }
    })

    tx.guard_rule("a truck's legs are a cargo stop apart, so no reading is in two", are_apart)
    tx.guard_rule("a leg's sums move only with those of its own windows", sums_agree(before, after))
  }
}

// Sums that belong in the truck's leg that touches the window at `start`.
data Share { truck: Text, start: Int, sums: Sums }

// Whether each changed leg holds just the legs that it replaced, and what its own windows gained.
fn sums_agree(before: State, after: State) -> Bool {
  var shares = List<Share>(), changed = List<(Text, Leg)>()
  _ = after.legs.all_changes(before.legs, ((truck, _), was, now) => {
    if was is some(leg) {
      shares.push(Share { truck, start: window_start(leg.first), sums: leg.sums() })
    }

    if now is some(leg) { changed.push((truck, leg)) }
    true
  })

  _ = after.windows.all_changes(before.windows, ((truck, start), was, now) => {
    gain = (now?.fitted else Sums {}).minus(was?.fitted else Sums {})
    if gain != Sums {} { shares.push(Share { truck, start, sums: gain }) }
    true
  })

  shares.all(share => changed.any(((truck, leg)) => share.belongs_in(truck, leg)))
    and changed.all(((truck, leg)) => {
      own = shares.filter(share => share.belongs_in(truck, leg))
      leg.sums() == fit.total(own.map(share => share.sums))
    })
}

fn Share.belongs_in(self, truck: Str, leg: Leg) -> Bool {
  @truck == truck and window_start(leg.first) <= @start <= leg.last
}

// Adds a truck's readings, which may be in any order, and may repeat earlier ones.
pub fn State.record(edit self, truck: Str, drag_area: DragArea, batch: [Reading]) {
  for start, arrivals in batch.group_by(reading => window_start(reading.at)) {
    known = @windows.get((truck, start)) else FittedWindow {}
    var window = known.window
    for reading in arrivals { window.add(reading) }
    if window == known.window { continue }

    fitted = Sums.of(stretches.find(window.readings).map(stretch => stretch.point(drag_area)))
    if legs.of_window(window.readings, fitted.minus(known.fitted)) is some(piece) {
      @add_to_legs(truck, piece)
    }

    @windows.put((truck, start), FittedWindow { window, fitted })
  }
}

fn State.add_to_legs(edit self, truck: Str, piece: Leg) {
  var joined = piece
  for leg in @legs_near(truck, piece) {
    @legs.remove((truck, leg.first))
    joined = joined.join(leg)
  }

  @legs.insert((truck, joined.first), joined)
}

// Returns the truck's legs that no cargo stop separates from this one.
fn State.legs_near(self, truck: Str, leg: Leg) -> List<Leg> {
  var near = List<Leg>()
  for row in @legs.all().under(truck).before((truck, leg.last + legs.cargo_stop_ms)).reversed() {
    other = row.value()
    if other.is_apart_from(leg) { break }
    near.push(other)
  }

  near
}

// Returns the truck's latest legs that started before a time, newest first.
pub fn State.legs_before(self, truck: Str, end: Int, limit: Size) -> List<Leg> {
  @legs.all().under(truck).before((truck, end)).reversed().limit(limit).values()
}

// Returns the truck's legs that started at or after a time, oldest first.
pub fn State.legs_since(self, truck: Str, start: Int) -> List<Leg> {
  @legs.all().under(truck).from((truck, start)).values()
}
