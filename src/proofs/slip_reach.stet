// Why a leg's correction is settled by its own truck's slips up to its end.
part of state

proof fn same_slips_for_leg(one: State, other: State, truck: Str, leg: Leg) {
  require are_apart(one.legs) and agree_through(one, other, truck, leg.last)

  claim every at: Instant {
    one.has_slip_for(truck, at, leg) == other.has_slip_for(truck, at, leg)
  } by {
    belongs_to_first_to_end(one.legs, truck, at, leg)
  }
}

proof fn same_scale_kg(
  one: State,
  other: State,
  truck: Str,
  leg: Leg,
  kg: Kilograms?,
  again: Kilograms?,
) {
  require are_apart(one.legs) and agree_through(one, other, truck, leg.last)
  require one.has_scale_kg(truck, leg, kg) and other.has_scale_kg(truck, leg, again)

  claim kg == again

  same_slips_for_leg(one, other, truck, leg)
}

proof fn same_slip_is_used(one: State, other: State, truck: Str, leg: Leg, slip: UsedSlip) {
  require are_apart(one.legs) and agree_through(one, other, truck, leg.last)
  require is_stored(one.legs, truck, leg) and slip.at <= leg.last

  claim one.is_used(truck, slip) == other.is_used(truck, slip)

  prove every own: Leg {
    if belongs_to(one.legs, truck, slip.at, own) {
      one.is_latest_slip(truck, slip.at, own) == other.is_latest_slip(truck, slip.at, own)
    }
  } by {
    earlier_legs_have_the_earlier_slips(one.legs, truck, slip.at, own, leg)
    same_slips_for_leg(one, other, truck, own)
  }
}

proof fn latest_used_agree(
  state: State,
  truck: Str,
  end: Instant,
  ours: [UsedSlip],
  theirs: [UsedSlip],
  count: Size,
) {
  require state.are_latest_used(truck, end, ours) and state.are_latest_used(truck, end, theirs)

  claim every i in 0..count { ours.get(i) == theirs.get(i) }

  if count > 0 {
    latest_used_agree(state, truck, end, ours, theirs, count - 1)
    next_is_no_older(state, truck, end, ours, theirs, count - 1)
    next_is_no_older(state, truck, end, theirs, ours, count - 1)
  }
}

proof fn next_is_no_older(
  state: State,
  truck: Str,
  end: Instant,
  ours: [UsedSlip],
  theirs: [UsedSlip],
  next: Size,
) {
  require state.are_latest_used(truck, end, ours) and state.are_latest_used(truck, end, theirs)
  require every i in 0..next { ours.get(i) == theirs.get(i) }

  claim if next < ours.size {
    next < theirs.size and (ours[next] == theirs[next] or ours[next].at < theirs[next].at)
  }
}
