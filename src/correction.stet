// The factor by which a truck's slips correct its fitted weights.
import ./fleet { Kilograms }
import ./legs { Estimate }
import ./readings { Instant }

const slips_per_factor = 5

// `fitted_kg` is that of the slip's leg.
pub data UsedSlip { at: Instant, scale_kg: Kilograms, fitted_kg: Kilograms }

// The factor is kept as a fraction, so that a weight is rounded only once.
pub data Factor { scale_kg: Int, fitted_kg: Int } where scale_kg > 0 and fitted_kg > 0

// Returns the factor for a leg that ends at `end`, from its truck's used slips, newest first.
pub fn factor_at(used: [UsedSlip], end: Instant) -> Factor? {
  claim is_factor_of(result, five_from(used, end))

  newest = try used.find_where(slip => slip.at <= end)
  latest = used[newest..].first_items(slips_per_factor)
  Factor {
    scale_kg: latest.sum(slip => Int(slip.scale_kg)),
    fitted_kg: latest.sum(slip => Int(slip.fitted_kg)),
  }
}

pub spec fn five_from(used: [UsedSlip], end: Instant) -> [UsedSlip] {
  start = used.find_where(slip => slip.at <= end) else used.size
  used[start..min(start + 5, used.size)]
}

pub spec fn is_factor_of(factor: Factor?, latest: [UsedSlip]) -> Bool {
  if factor is some(ratio) {
    ratio.scale_kg == latest.sum(slip => Int(slip.scale_kg))
      and ratio.fitted_kg == latest.sum(slip => Int(slip.fitted_kg))
  } else {
    latest.is_empty()
  }
}

// Whether no slip that's older than these, which are newest first, can change the factor at `end`.
pub fn has_enough(used: [UsedSlip], end: Instant) -> Bool {
  used.size >= slips_per_factor and used[used.size - slips_per_factor].at <= end
}

// A corrected weight may be outside the range of a fitted one.
pub data Weight { gross_kg: Int, margin_kg: Int }

pub fn apply(factor: Factor?, fitted: Estimate) -> Weight {
  // The weight is the nearest, with halves going up, and the margin is rounded up.
  claim if factor is some(by) {
    -by.fitted_kg
        < 2 * (result.gross_kg * by.fitted_kg - fitted.mass_kg * by.scale_kg)
        <= by.fitted_kg
      and 0 <= result.margin_kg * by.fitted_kg - fitted.margin_kg * by.scale_kg < by.fitted_kg
  } else {
    result.gross_kg == fitted.mass_kg and result.margin_kg == fitted.margin_kg
  }

  ratio = factor else return Weight { gross_kg: fitted.mass_kg, margin_kg: fitted.margin_kg }
  Weight {
    gross_kg: (2 * fitted.mass_kg * ratio.scale_kg + ratio.fitted_kg) / (2 * ratio.fitted_kg),
    margin_kg: (fitted.margin_kg * ratio.scale_kg).ceil_div(ratio.fitted_kg),
  }
}
