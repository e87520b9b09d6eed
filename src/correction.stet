// The factor by which a truck's slips correct its fitted weights.
import ./fit { Estimate }
import ./fleet { Kilograms }
import ./readings { Instant }

const slips_per_factor = 5

// `fitted_kg` is that of the slip's leg.
pub data UsedSlip { at: Instant, scale_kg: Kilograms, fitted_kg: Kilograms }

// The factor is kept as a fraction, so that a weight is rounded only once.
pub data Factor { scale_kg: Int, fitted_kg: Int } where scale_kg > 0 and fitted_kg > 0

// Returns the factor for a leg that ends at `end`, from its truck's used slips, newest first.
pub fn factor_at(used: [UsedSlip], end: Instant) -> Factor? {
  newest = try used.find_where(slip => slip.at <= end)
  latest = used[newest..].first_items(slips_per_factor)
  Factor {
    scale_kg: latest.sum(slip => Int(slip.scale_kg)),
    fitted_kg: latest.sum(slip => Int(slip.fitted_kg)),
  }
}

// Whether no slip that's older than these, which are newest first, can change the factor at `end`.
pub fn has_enough(used: [UsedSlip], end: Instant) -> Bool {
  used.size >= slips_per_factor and used[used.size - slips_per_factor].at <= end
}

// A corrected weight may be outside the range of a fitted one.
pub data Weight { gross_kg: Int, margin_kg: Int }

pub fn apply(factor: Factor?, fitted: Estimate) -> Weight {
  ratio = factor else return Weight { gross_kg: fitted.mass_kg, margin_kg: fitted.margin_kg }
  Weight {
    gross_kg: (2 * fitted.mass_kg * ratio.scale_kg + ratio.fitted_kg) / (2 * ratio.fitted_kg),
    margin_kg: (fitted.margin_kg * ratio.scale_kg).ceil_div(ratio.fitted_kg),
  }
}
