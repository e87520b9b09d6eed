// Slips from the fleet's scales.
import ./fleet { Kilograms }
import ./readings { Instant }

// A truck's gross weight at one time. `by` is the member of staff who recorded it.
pub data Slip { at: Instant, kg: Kilograms, by: Text }

pub type Refusal = out_of_range | conflict | unknown_slip

// How far a slip's time may be ahead of the server's clock.
const max_lead = 5m

pub fn Slip.checked(at_ms: Int, kg: Int, by: Str, now: Moment) -> Slip fails Refusal {
  claim if succeeds {
    result.at == at_ms and result.kg == kg and result.by == by and at_ms <= now.ms() + 300_000
  }

  if at_ms > (now + max_lead).ms() { fail :out_of_range }
  Slip {
    at: Instant.of(at_ms) else fail :out_of_range,
    kg: Kilograms.of(kg) else fail :out_of_range,
    by,
  }
}

// A slip that's in no leg's span belongs to the next leg, if that starts within this time.
pub const max_wait_ms = 300_000

// A slip that's further than this from the fitted weight is taken for a typing error.
const max_difference_percent = 15

pub type Status = no_leg | superseded | no_weight | suspect | used

// Returns the status of a leg's latest slip.
pub fn judge(scale_kg: Kilograms, fitted_kg: Kilograms?) -> Status {
  claim if fitted_kg is some(kg) {
    result == if 85 * kg <= 100 * scale_kg <= 115 * kg { Status.used } else { Status.suspect }
  } else {
    result is :no_weight
  }

  fitted = fitted_kg else return :no_weight
  if (scale_kg - fitted).abs() * 100 > fitted * max_difference_percent { :suspect } else { :used }
}
