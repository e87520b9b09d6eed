// Keeps the trucks' slips, and matches them with legs. The matches aren't stored, so neither a late
// reading nor a withdrawn slip can leave one stale.
part of state

// A repeat changes nothing, so a slip keeps the name of whoever recorded it first.
pub fn State.add_slip(edit self, truck: Str, slip: Slip) fails slips.Refusal {
  if @slips.get((truck, slip.at)) is some(known) {
    if known.kg != slip.kg { fail :conflict }
  } else {
    @slips.insert((truck, slip.at), slip)
  }
}

pub fn State.remove_slip(edit self, truck: Str, at_ms: Int) fails slips.Refusal {
  if not @slips.has((truck, at_ms)) { fail :unknown_slip }
  @slips.remove((truck, at_ms))
}

// Returns the leg that a slip with this time belongs to.
fn State.leg_for(self, truck: Str, at: Instant) -> Leg? {
  var found: Leg? = none
  for row in @legs.all().under(truck).through((truck, at + slips.max_wait_ms)).reversed() {
    leg = row.value()
    if leg.last < at { break }
    found = leg
  }

  found
}

fn State.status_of(self, truck: Str, slip: Slip) -> slips.Status {
  leg = @leg_for(truck, slip.at) else return :no_leg
  later = @slips.all().under(truck).after((truck, slip.at)).through((truck, leg.last))
  if later.limit(1).keys().is_empty() { slips.judge(slip.kg, leg.fitted_kg()) } else { :superseded }
}

// Returns the truck's latest slips from before a time, newest first.
pub fn State.slips_before(self, truck: Str, end: Int, limit: Size) -> List<(Slip, slips.Status)> {
  page = @slips.all().under(truck).before((truck, end)).reversed().limit(limit).values()
  page.map(slip => (slip, @status_of(truck, slip)))
}
