// Keeps the trucks' slips.
part of state

// A repeat changes nothing, so a slip keeps the name of whoever recorded it first.
pub fn State.add_slip(edit self, truck: Str, slip: Slip) fails slips.Refusal {
  if @slips.get((truck, slip.at)) is some(known) {
    if known.kg != slip.kg { fail :conflict }
  } else {
    @slips.insert((truck, slip.at), slip)
  }
}

pub fn State.remove_slip(edit self, truck: Str, at_ms: Int) fails slips.Refusal {
  if not @slips.has((truck, at_ms)) { fail :unknown_slip }
  @slips.remove((truck, at_ms))
}
