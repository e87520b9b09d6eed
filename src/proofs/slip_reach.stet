// Why a leg's correction is settled by its own truck's slips up to its end.
part of state

proof fn same_scale_kg(
  one: State,
  other: State,
  truck: Str,
  leg: Leg,
  kg: Kilograms?,
  again: Kilograms?,
) {
  require are_apart(one.legs) and agree_through(one, other, truck, leg.last)
  require one.has_scale_kg(truck, leg, kg) and other.has_scale_kg(truck, leg, again)

  claim kg == again
}

proof fn same_slip_is_used(one: State, other: State, truck: Str, leg: Leg, slip: UsedSlip) {
  require are_apart(one.legs) and agree_through(one, other, truck, leg.last)
  require is_stored(one.legs, truck, leg) and slip.at <= leg.last

  claim one.is_used(truck, slip) == other.is_used(truck, slip)

  prove every own: Leg {
    if belongs_to(one.legs, truck, slip.at, own) {
      one.is_latest_slip(truck, slip.at, own) == other.is_latest_slip(truck, slip.at, own)
    }
  }
}

proof fn latest_used_agree(
  state: State,
  truck: Str,
  end: Instant,
  ours: [UsedSlip],
  theirs: [UsedSlip],
  count: Size,
) {
  require state.are_latest_used(truck, end, ours) and state.are_latest_used(truck, end, theirs)

  claim every i in 0..count { ours.get(i) == theirs.get(i) }

  if count > 0 {
    latest_used_agree(state, truck, end, ours, theirs, count - 1)
  }
}
