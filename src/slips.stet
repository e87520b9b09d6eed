// Slips from the fleet's scales.
import ./fleet { Kilograms }
import ./readings { Instant }

// A truck's gross weight at one time. `by` is the member of staff who recorded it.
pub data Slip { at: Instant, kg: Kilograms, by: Text }

pub type Refusal = out_of_range | conflict | unknown_slip

// How far a slip's time may be ahead of the server's clock.
const max_lead = 5m

pub fn Slip.checked(at_ms: Int, kg: Int, by: Str, now: Moment) -> Slip fails Refusal {
  if at_ms > (now + max_lead).ms() { fail :out_of_range }
  Slip {
    at: Instant.of(at_ms) else fail :out_of_range,
    kg: Kilograms.of(kg) else fail :out_of_range,
    by,
  }
}
