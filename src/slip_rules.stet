// README.md's rules for slips, as terms for claims. None of this runs.
part of state

// **Which leg.** It's the one whose span has the time, or else the next, within five minutes.
spec fn belongs_to(saved: Legs, truck: Str, at: Int, leg: Leg) -> Bool {
  opaque
  is_next = at < leg.first and every key: RowKey {
    if key.0 == truck and at < key.1 < leg.first { saved.row(key) is none }
  }

  is_stored(saved, truck, leg)
    and (leg.first <= at <= leg.last
      or (not is_in_a_leg(saved, truck, at) and is_next and leg.first - at <= 300_000))
}

spec fn State.has_slip_for(self, truck: Str, at: Instant, leg: Leg) -> Bool {
  @slips.row((truck, at)) is not none and belongs_to(@legs, truck, at, leg)
}

spec fn State.is_latest_slip(self, truck: Str, at: Instant, leg: Leg) -> Bool {
  @has_slip_for(truck, at, leg) and every later: Instant {
    if later > at { not @has_slip_for(truck, later, leg) }
  }
}

spec fn State.has_status(self, truck: Str, slip: Slip, status: slips.Status) -> Bool {
  (status is :no_leg or any leg: Leg { belongs_to(@legs, truck, slip.at, leg) })
    and every leg: Leg {
      if belongs_to(@legs, truck, slip.at, leg) {
        if @is_latest_slip(truck, slip.at, leg) {
          leg.fitted_kg() returns _ and status == slips.judge(slip.kg, leg.fitted_kg())
        } else {
          status is :superseded
        }
      }
    }
}
