// The stored data, and the rules that every change to it has to follow.
import server/saved_state
import server/store
import ./readings { Instant, Reading, Window, window_start }

// Rows are keyed by their truck's name and their start.
type RowKey = (Text, Int)

pub type State {
  // Readings are kept for good, since one may arrive late, or again, at any time.
  windows: store.Table<RowKey, Window, store.OnDisk> = store.Table(),
}

pub State is store.Tables

pub const database = saved_state.Database<State>.new()

pub State is saved_state.Stored {
  fn rules(_before: State, _after: State, edit _tx: saved_state.Tx) {}
}

// Adds a truck's readings, which may be in any order, and may repeat earlier ones.
pub fn State.record(edit self, truck: Str, batch: [Reading]) {
  for start, arrivals in batch.group_by(reading => window_start(reading.at)) {
    var window = @windows.get((truck, start)) else Window()
    for reading in arrivals { window.add(reading) }

    @windows.put((truck, start), window)
  }
}
