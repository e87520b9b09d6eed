// README.md's rules for slips, as terms for claims. None of this runs.
part of state

// **Which leg.** It's the one whose span has the time, or else the next, within five minutes.
spec fn belongs_to(saved: Legs, truck: Str, at: Int, leg: Leg) -> Bool {
  opaque
  is_next = at < leg.first and every key: RowKey {
    if key.0 == truck and at < key.1 < leg.first { saved.row(key) is none }
  }

  is_stored(saved, truck, leg)
    and (leg.first <= at <= leg.last
      or (not is_in_a_leg(saved, truck, at) and is_next and leg.first - at <= 300_000))
}

spec fn State.has_slip_for(self, truck: Str, at: Instant, leg: Leg) -> Bool {
  @slips.row((truck, at)) is not none and belongs_to(@legs, truck, at, leg)
}

spec fn State.is_latest_slip(self, truck: Str, at: Instant, leg: Leg) -> Bool {
  @has_slip_for(truck, at, leg) and every later: Instant {
    if later > at { not @has_slip_for(truck, later, leg) }
  }
}

spec fn State.has_status(self, truck: Str, slip: Slip, status: slips.Status) -> Bool {
  (status is :no_leg or any leg: Leg { belongs_to(@legs, truck, slip.at, leg) })
    and every leg: Leg {
      if belongs_to(@legs, truck, slip.at, leg) {
        if @is_latest_slip(truck, slip.at, leg) {
          leg.fitted_kg() returns _ and status == slips.judge(slip.kg, leg.fitted_kg())
        } else {
          status is :superseded
        }
      }
    }
}

// Whether `kg` is the weight on the leg's latest slip, or is none for a leg that has no slip.
spec fn State.has_scale_kg(self, truck: Str, leg: Leg, kg: Kilograms?) -> Bool {
  if kg is none {
    every at: Instant { not @has_slip_for(truck, at, leg) }
  } else {
    any at: Instant {
      @is_latest_slip(truck, at, leg) and @slips.row((truck, at))?.kg == kg
    }
  }
}

spec fn State.is_used(self, truck: Str, slip: UsedSlip) -> Bool {
  opaque
  @slips.row((truck, slip.at))?.kg == slip.scale_kg
    and 85 * slip.fitted_kg <= 100 * slip.scale_kg <= 115 * slip.fitted_kg
    and any leg: Leg {
      @is_latest_slip(truck, slip.at, leg)
        and leg.fitted_kg() returns _
        and leg.fitted_kg() == slip.fitted_kg
    }
}

spec fn State.are_used_newest_first(self, truck: Str, used: [UsedSlip]) -> Bool {
  (every slip in used { @is_used(truck, slip) }) and every i in 0..used.size {
    every j in 0..i { used[i].at < used[j].at }
  }
}

// Whether these are the truck's latest five used slips up to `end`, or as many as there are.
spec fn State.are_latest_used(self, truck: Str, end: Instant, latest: [UsedSlip]) -> Bool {
  latest.size <= 5
    and @are_used_newest_first(truck, latest)
    and (every slip in latest { slip.at <= end })
    and every slip: UsedSlip {
      if @is_used(truck, slip) and slip.at <= end {
        latest.has(slip) or (latest.size == 5 and slip.at < latest[4].at)
      }
    }
}

// **The correction.** Nothing counts but the truck's own slips, and none from after the leg's end.
spec fn State.is_scaled_right(self, truck: Str, scaled: ScaledLeg) -> Bool {
  opaque
  is_stored(@legs, truck, scaled.leg)
    and @has_scale_kg(truck, scaled.leg, scaled.scale_kg)
    and any latest: List<UsedSlip> {
      @are_latest_used(truck, scaled.leg.last, latest)
        and correction.is_factor_of(scaled.factor, latest)
    }
}

// Whether it has the leg's end, and just the weight that LEGS gives that leg, if any.
spec fn State.is_load_of(self, truck: Str, leg: Leg, load: LastLoad) -> Bool {
  load.moved == leg.last
    and if leg.weigh() returns estimate {
      any scaled: ScaledLeg {
        identical(scaled.leg, leg)
          and @is_scaled_right(truck, scaled)
          and correction.apply(scaled.factor, estimate) returns _
          and load.weight == correction.apply(scaled.factor, estimate)
      }
    } else {
      load.weight is none
    }
}

// The slips up to a leg's end are just those that belong to it or to an earlier leg.
pub proof fn earlier_legs_have_the_earlier_slips(
  saved: Legs,
  truck: Str,
  at: Instant,
  own: Leg,
  leg: Leg,
) {
  claim if are_apart(saved) and belongs_to(saved, truck, at, own) and is_stored(saved, truck, leg) {
    is_stored(saved, truck, own) and (at <= leg.last) == (own.last <= leg.last)
  }
}

// **No reach.** Whatever is done to another truck's slips, or to those from after a leg's end, the
// leg is shown the same. Nor does it matter how the legs and slips came to stand.
pub proof fn other_slips_change_nothing(
  one: State,
  other: State,
  truck: Text,
  shown: ScaledLeg,
  again: ScaledLeg,
) {
  require one.is_valid() and agree_through(one, other, truck, shown.leg.last)
  require one.is_scaled_right(truck, shown) and other.is_scaled_right(truck, again)
  require identical(shown.leg, again.leg)

  claim shown.scale_kg == again.scale_kg and shown.factor == again.factor

  spec leg = shown.leg
  same_scale_kg(one, other, truck, leg, shown.scale_kg, again.scale_kg)
  prove every slip: UsedSlip {
    if slip.at <= leg.last { one.is_used(truck, slip) == other.is_used(truck, slip) }
  } by {
    same_slip_is_used(one, other, truck, leg, slip)
  }

  prove every ours: List<UsedSlip>, theirs: List<UsedSlip> {
    if one.are_latest_used(truck, leg.last, ours)
        and other.are_latest_used(truck, leg.last, theirs) {
      ours == theirs
    }
  } by {
    latest_used_agree(one, truck, leg.last, ours, theirs, 5)
  }
}

// They have the same legs, and this truck has the same slips up to `end`.
spec fn agree_through(one: State, other: State, truck: Str, end: Instant) -> Bool {
  identical(one.legs, other.legs) and every at: Instant {
    if at <= end { one.slips.row((truck, at)) == other.slips.row((truck, at)) }
  }
}
