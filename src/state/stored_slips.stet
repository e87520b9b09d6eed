// Keeps the trucks' slips, and matches them with legs. The matches aren't stored, so neither a late
// reading nor a withdrawn slip can leave one stale.
part of state

// A repeat changes nothing, so a slip keeps the name of whoever recorded it first.
pub fn State.add_slip(edit self, truck: Str, slip: Slip) fails slips.Refusal {
  claim @differs_only_in_slip(old self, (truck, slip.at))
  claim if (old @slips).row((truck, slip.at)) is some(known) {
    identical(self, old self) and succeeds == (known.kg == slip.kg)
  } else {
    succeeds and @slips.row((truck, slip.at)) == slip
  }

  if @slips.get((truck, slip.at)) is some(known) {
    if known.kg != slip.kg { fail :conflict }
  } else {
    @slips.insert((truck, slip.at), slip)
  }
}

pub fn State.remove_slip(edit self, truck: Str, at_ms: Int) fails slips.Refusal {
  claim @differs_only_in_slip(old self, (truck, at_ms)) and @slips.row((truck, at_ms)) is none
  claim fails == ((old @slips).row((truck, at_ms)) is none)

  if not @slips.has((truck, at_ms)) { fail :unknown_slip }
  @slips.remove((truck, at_ms))
}

// Returns the leg that a slip with this time belongs to.
fn State.leg_for(self, truck: Str, at: Instant) -> Leg? {
  claim if are_apart(@legs) {
    every leg: Leg {
      belongs_to(@legs, truck, at, leg) == identical(result, some(leg))
    }
  }

  var found: Leg? = none
  for row in @legs.all().under(truck).through((truck, at + slips.max_wait_ms)).reversed() {
    invariant if are_apart(@legs) and found is some(next) {
      is_stored(@legs, truck, next) and next.first - 300_000 <= at <= next.last
    }

    invariant if are_apart(@legs) {
      every key: RowKey {
        _rest.rows_left().has(key)
          == (key.0 == truck
            and @legs.row(key) is not none
            and key.1 <= at + 300_000
            and (if found is some(next) { key.1 < next.first }))
      }
    }

    leg = row.value()
    prove row.key().0 == truck and row.key().1 <= at + 300_000
    prove identical(@legs.row(row.key()), some(leg))
    if leg.last < at { break }
    found = leg
  }

  prove every leg: Leg {
    if are_apart(@legs) {
      belongs_to(@legs, truck, at, leg) == identical(found, some(leg))
    }
  } by {
    belongs_to_first_to_end(@legs, truck, at, leg)
  }

  found
}

fn State.status_of(self, truck: Str, slip: Slip) -> slips.Status {
  claim if are_apart(@legs) and @slips.row((truck, slip.at)) == slip {
    @has_status(truck, slip, result)
  }

  leg = @leg_for(truck, slip.at) else return :no_leg
  proof later_times_belong(@legs, truck, slip.at, leg)
  if @has_slip_after(truck, slip.at, leg.last) { return :superseded }
  slips.judge(slip.kg, leg.fitted_kg())
}

fn State.has_slip_after(self, truck: Str, at: Instant, end: Instant) -> Bool {
  claim result
    == any later: Instant { at < later <= end and @slips.row((truck, later)) is not none }

  for row in @slips.all().under(truck).after((truck, at)).through((truck, end)) {
    prove at < row.key().1 <= end and @slips.row((truck, row.key().1)) is not none
    return true
  }

  false
}

// Returns the truck's latest slips from before a time, newest first.
pub fn State.slips_before(self, truck: Str, end: Int, limit: Size) -> List<(Slip, slips.Status)> {
  claim if are_apart(@legs) and @has_slips_in_place() {
    every (slip, status) in result {
      @slips.row((truck, slip.at)) == slip and @has_status(truck, slip, status)
    }
  }

  page = @slips.all().under(truck).before((truck, end)).reversed().limit(limit).values()
  prove if @has_slips_in_place() {
    every slip in page { @slips.row((truck, slip.at)) == slip }
  }

  page.map(slip => (slip, @status_of(truck, slip)))
}

// A leg, with the weight on its latest slip, and the factor that corrects any weight that it has.
pub data ScaledLeg { leg: Leg, scale_kg: Kilograms?, factor: Factor? }

// Returns the truck's latest legs that started before a time, newest first.
pub fn State.scaled_legs_before(self, truck: Str, end: Int, limit: Size) -> List<ScaledLeg> {
  claim if are_apart(@legs) and @has_slips_in_place() {
    every scaled in result { @is_scaled_right(truck, scaled) }
  }

  page = @legs_before(truck, end, limit)
  oldest = page.min_by(leg => leg.last) else return []
  newest = page.max_by(leg => leg.last) else return []

  history = @slip_history(truck, oldest.last, newest.last)
  var listed = List<ScaledLeg>()
  for leg in page {
    scaled = ScaledLeg {
      leg,
      scale_kg: history.scale_kg_by_leg.get(leg.first),
      factor: correction.factor_at(history.used, leg.last),
    }

    prove every from: Int {
      if @can_walk_from(truck, newest.last)
          and @is_history(truck, history, from, oldest.last, newest.last) {
        @is_scaled_right(truck, scaled)
      }
    } by {
      history_scales_right(self, truck, history, from, oldest.last, newest.last, scaled)
    }

    listed.push(scaled)
  }

  listed
}

// When a truck last moved, and its corrected weight then.
pub data LastLoad { moved: Instant, weight: Weight? }

// Returns none if the truck has no legs.
pub fn State.last_load(self, truck: Str) -> LastLoad? {
  claim if are_apart(@legs) { (result is none) == @has_no_legs(truck) }

  // **The load.** It's what LEGS shows for the latest leg, so it's never from before a stop.
  claim if are_apart(@legs) and @has_slips_in_place() and result is some(load) {
    any leg: Leg { @is_latest_leg(truck, leg) and @is_load_of(truck, leg, load) }
  }

  leg = try @latest_leg(truck)

  // No earlier leg's weight stands in for a missing one, since the cargo may have changed.
  estimate = leg.weigh() catch _ { return LastLoad { moved: leg.last, weight: none } }
  history = @slip_history(truck, leg.last, leg.last)
  factor = correction.factor_at(history.used, leg.last)
  spec scaled = ScaledLeg { leg, scale_kg: history.scale_kg_by_leg.get(leg.first), factor }
  prove every from: Int {
    if @can_walk_from(truck, leg.last) and @is_history(truck, history, from, leg.last, leg.last) {
      @is_scaled_right(truck, scaled)
    }
  } by {
    history_scales_right(self, truck, history, from, leg.last, leg.last, scaled)
  }

  LastLoad { moved: leg.last, weight: correction.apply(factor, estimate) }
}

// The weight on each leg's latest slip, by the leg's start, and the used slips, newest first.
data SlipHistory { scale_kg_by_leg: Map<Instant, Kilograms> = Map(), used: List<UsedSlip> = [] }

// Reads the slips that bear on the legs that end from `oldest_end` to `newest_end`. That takes one
// walk back in time, which stops once the oldest of those legs has enough for its factor.
fn State.slip_history(self, truck: Str, oldest_end: Instant, newest_end: Instant) -> SlipHistory {
  claim if @can_walk_from(truck, newest_end) {
    any from: Int { @is_history(truck, result, from, oldest_end, newest_end) }
  }

  var history = SlipHistory {}
  spec var reached = newest_end + 1
  for row in @slips.all().under(truck).through((truck, newest_end)).reversed() {
    invariant reached <= newest_end + 1 and if @has_slips_in_place() { reached >= 0 }
    invariant every key: RowKey {
      _rest.rows_left().has(key)
        == (key.0 == truck and key.1 < reached and @slips.row(key) is not none)
    }

    invariant if @can_walk_from(truck, newest_end) {
      @has_walked(truck, history, reached, newest_end)
    }

    slip = row.value()
    prove row.key().0 == truck and row.key().1 < reached and @slips.row(row.key()) == slip
    prove if @can_walk_from(truck, newest_end) {
      @has_walked(truck, history, slip.at + 1, newest_end)
    } by {
      a_gap_adds_nothing(self, truck, history, slip.at + 1, reached, newest_end)
    }

    @add_to_history(edit history, truck, slip)
    spec reached = row.key().1
    if correction.has_enough(history.used, oldest_end) {
      prove if @can_walk_from(truck, newest_end) {
        @is_history(truck, history, reached, oldest_end, newest_end)
      }

      return history
    }
  }

  prove if @can_walk_from(truck, newest_end) {
    @is_history(truck, history, 0, oldest_end, newest_end)
  } by {
    a_gap_adds_nothing(self, truck, history, 0, reached, newest_end)
  }

  history
}

// Slips have to be added newest first.
fn State.add_to_history(self, edit history: SlipHistory, truck: Str, slip: Slip) {
  claim every end: Instant {
    if @can_walk_from(truck, end)
        and slip.at <= end
        and @slips.row((truck, slip.at)) == slip
        and @has_walked(truck, old history, slip.at + 1, end) {
      @has_walked(truck, history, slip.at, end)
    }
  }

  leg = @leg_for(truck, slip.at) else return
  if history.scale_kg_by_leg.has(leg.first) { return }  // It's superseded.

  prove every last: Leg {
    if are_apart(@legs) and is_stored(@legs, truck, last) and slip.at <= last.last {
      is_stored(@legs, truck, leg) and leg.last <= last.last
    }
  } by {
    earlier_legs_have_the_earlier_slips(@legs, truck, slip.at, leg, last)
  }

  proof later_times_belong(@legs, truck, slip.at, leg)
  history.scale_kg_by_leg[leg.first] = slip.kg
  if leg.fitted_kg() is some(fitted_kg) and slips.judge(slip.kg, fitted_kg) is :used {
    history.used.push(UsedSlip { at: slip.at, scale_kg: slip.kg, fitted_kg })
  }
}
