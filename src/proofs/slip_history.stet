// Why one walk back in time finds all the slips that bear on a page of legs.
part of state

spec fn State.can_walk_from(self, truck: Str, end: Instant) -> Bool {
  are_apart(@legs)
    and @has_slips_in_place()
    and any leg: Leg { is_stored(@legs, truck, leg) and leg.last == end }
}

// It has each used slip in `from..=end`, and none that's older.
spec fn State.has_used_from(self, truck: Str, used: [UsedSlip], from: Int, end: Instant) -> Bool {
  @are_used_newest_first(truck, used)
    and (every slip in used { from <= slip.at })
    and every slip: UsedSlip {
      if @is_used(truck, slip) and from <= slip.at <= end { used.has(slip) }
    }
}

// It has each leg that has a slip in `from..=end`, and no others.
spec fn State.has_legs_from(
  self,
  truck: Str,
  by_leg: Map<Instant, Kilograms>,
  from: Int,
  end: Instant,
) -> Bool {
  every leg: Leg {
    if is_stored(@legs, truck, leg) { @is_seen_from(truck, leg, by_leg.get(leg.first), from, end) }
  }
}

spec fn State.is_seen_from(
  self,
  truck: Str,
  leg: Leg,
  kg: Kilograms?,
  from: Int,
  end: Instant,
) -> Bool {
  if kg is none {
    every at: Instant {
      if from <= at <= end { not @has_slip_for(truck, at, leg) }
    }
  } else {
    any at: Instant {
      from <= at and @is_latest_slip(truck, at, leg) and @slips.row((truck, at))?.kg == kg
    }
  }
}

spec fn State.has_walked(self, truck: Str, history: SlipHistory, from: Int, end: Instant) -> Bool {
  opaque
  @has_used_from(truck, history.used, from, end)
    and @has_legs_from(truck, history.scale_kg_by_leg, from, end)
}

// The walk went back to the start of time, or to a slip that gave the oldest leg enough.
spec fn State.is_history(
  self,
  truck: Str,
  history: SlipHistory,
  from: Int,
  oldest_end: Instant,
  newest_end: Instant,
) -> Bool {
  @has_walked(truck, history, from, newest_end)
    and (from == 0
      or (history.used.size >= 5 and history.used[history.used.size - 5].at <= oldest_end))
}

spec fn State.has_no_slips_in(self, truck: Str, from: Int, to: Int) -> Bool {
  every at: Instant {
    if from <= at < to { @slips.row((truck, at)) is none }
  }
}

proof fn a_gap_adds_nothing(
  state: State,
  truck: Str,
  history: SlipHistory,
  from: Int,
  to: Int,
  end: Instant,
) {
  require state.has_no_slips_in(truck, from, to) and from <= to
  require state.has_walked(truck, history, to, end)

  claim state.has_walked(truck, history, from, end)
}

proof fn history_has_the_scale_kg(
  state: State,
  truck: Str,
  by_leg: Map<Instant, Kilograms>,
  from: Int,
  end: Instant,
  leg: Leg,
) {
  require are_apart(state.legs) and is_stored(state.legs, truck, leg) and leg.last <= end
  require state.has_legs_from(truck, by_leg, from, end)
  require from == 0 or any at: Instant {
    from <= at <= leg.last and state.slips.row((truck, at)) is not none
  }

  claim state.has_scale_kg(truck, leg, by_leg.get(leg.first))
}

proof fn history_has_the_latest_used(
  state: State,
  truck: Str,
  used: [UsedSlip],
  from: Int,
  end: Instant,
  at: Instant,
) {
  require state.has_used_from(truck, used, from, end) and at <= end
  require from == 0 or (used.size >= 5 and used[used.size - 5].at <= at)

  claim state.are_latest_used(truck, at, correction.five_from(used, at))
}

proof fn history_scales_right(
  state: State,
  truck: Str,
  history: SlipHistory,
  from: Int,
  oldest_end: Instant,
  newest_end: Instant,
  scaled: ScaledLeg,
) {
  require are_apart(state.legs) and state.is_history(truck, history, from, oldest_end, newest_end)
  require is_stored(state.legs, truck, scaled.leg) and oldest_end <= scaled.leg.last <= newest_end
  require scaled.scale_kg == history.scale_kg_by_leg.get(scaled.leg.first)
  require correction.is_factor_of(
    scaled.factor,
    correction.five_from(history.used, scaled.leg.last),
  )

  claim state.is_scaled_right(truck, scaled)

  history_has_the_scale_kg(state, truck, history.scale_kg_by_leg, from, newest_end, scaled.leg)
  history_has_the_latest_used(state, truck, history.used, from, newest_end, scaled.leg.last)
}
