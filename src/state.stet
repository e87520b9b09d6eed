// The stored data, and the rules that every change to it has to follow.
part state/best_quarters
part state/outdated_legs
part state/recording
part state/slip_rules
part state/stored_legs
part state/stored_slips
part state/sums_check
part state/validity
part proofs/best_quarter
part proofs/matching
part proofs/recording
part proofs/slip_history
part proofs/slip_reach
part proofs/sums

import server/saved_state
import server/store
import ./correction { Factor, UsedSlip, Weight }
import ./fit { Sums, Term }
import ./fleet { DragArea, Kilograms }
import ./legs { Leg }
import ./quarters { Quarter, QuarterWeight, quarter_start }
import ./readings { Instant, Reading, Window, window_start }
import ./slips { Slip }

// Rows are keyed by their truck's name and their start.
type RowKey = (Text, Int)

// `fitted` is what this window has added to its leg, so that a late reading can take it back.
data FittedWindow { window: Window = Window(), fitted: Sums = Sums {} }

type Windows = store.Table<RowKey, FittedWindow, store.OnDisk>
type Legs = store.Table<RowKey, Leg, store.OnDisk>
type Quarters = store.Table<RowKey, Quarter, store.OnDisk>
type Slips = store.Table<RowKey, Slip, store.OnDisk>

pub type State {
  // Readings are kept for good, since one may arrive late, or again, at any time.
  windows: Windows = store.Table(),
  legs: Legs = store.Table(),
  quarters: Quarters = store.Table(),
  slips: Slips = store.Table(),
}

pub State is store.Tables

pub const database = saved_state.Database<State>.new()

pub fn State.new() -> State { State {} }

pub State is saved_state.Stored {
  // This runs after every change, and nothing is saved if a rule is broken.
  fn rules(before: State, after: State, edit tx: saved_state.Tx) {
    stay_apart = after.legs.all_changes(before.legs, ((truck, _), _, changed) => {
      if changed is some(leg) { legs_near(after.legs, truck, leg).size == 1 } else { true }
    })

    tx.guard_rule("a truck's legs are a cargo stop apart, so no reading is in two", stay_apart)
    tx.guard_rule("a leg's sums move only with those of its own windows", sums_agree(before, after))

    // These are proved of every change, and never run. Only tests skip the proof.
    if not tx.skips_proof {
      proved require if before.is_valid() { after.is_valid() }
      proved require after.has_all_readings_of(before)
    }
  }
}
