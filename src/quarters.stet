// Quarter hours of the clock, by which a leg is weighed if it's too short or too steady as a whole.
import server/store
import ./fit { Sums, Term }
import ./fleet { Kilograms }
import ./readings { Instant }

const minute_ms = 60_000
const quarter_ms = 900_000

pub fn quarter_start(at: Instant) -> Instant {
  claim result % 900_000 == 0 and result <= at < result + 900_000

  at - at % quarter_ms
}

// The sums of a truck's stretches, for each minute of one quarter. Several legs may share a
// quarter, but they're two minutes apart, so they never share a minute.
pub data Quarter { minutes: [Sums; 15] = [Sums {}; 15] }

pub fn Quarter.add(edit self, at: Instant, gain: Sums) {
  claim @has_gained(old self, at, gain)

  index = at % quarter_ms / minute_ms
  @minutes[index] = @minutes[index].plus(gain)
}

pub spec fn Quarter.has_gained(self, was: Quarter, at: Instant, gain: Sums) -> Bool {
  every index in 0..15 {
    if index == at / 60_000 % 15 {
      every term: Term {
        @minutes[index].get(term) == was.minutes[index].get(term) + gain.get(term)
      }
    } else {
      @minutes[index] == was.minutes[index]
    }
  }
}

// Returns its minutes, with nothing in those that don't touch `first..=last`.
pub fn Quarter.own_minutes(self, start: Int, first: Instant, last: Instant) -> List<Sums> {
  claim never panics
  claim result.size == 15 and every index in 0..15 {
    is_own = first / 60_000 <= start / 60_000 + index <= last / 60_000
    result[index] == if is_own { @minutes[index] } else { Sums {} }
  }

  List.filled_by(@minutes.size, index => {
    is_own = first / minute_ms <= start / minute_ms + index <= last / minute_ms
    if is_own { @minutes[index] } else { Sums {} }
  })
}

// What one leg's driving weighs, in the quarter that begins at `start`.
pub data QuarterWeight { start: Int, fitted: QuarterFit }

pub QuarterWeight is store.Row { fitted as "estimate" }

// Nothing reads the last two, which are the quarter's and not its leg's. They're still filled in
// because they're part of each saved leg, and earlier versions need them to open the folder.
pub data QuarterFit {
  mass_kg: Kilograms,
  margin_kg: Int,
  unused_resistance: F64,
  unused_stretches: Int,
}

pub QuarterFit is store.Row {
  unused_resistance as "resistance", unused_stretches as "stretches"
}

// Whether its minutes that touch `first..=last` have this weight, by the rules for a leg's parts.
pub spec fn Quarter.has_weight(self, weight: QuarterWeight, first: Instant, last: Instant) -> Bool {
  claim if result { self != Quarter {} }

  own = @own_minutes(weight.start, first, last)
  weigh_minutes(own) returns _ and identical(weigh_minutes(own), some(weight.fitted))
}

// Weighs the quarter that begins at `start` by just its minutes that touch `first..=last`.
pub fn Quarter.weigh(self, start: Int, first: Instant, last: Instant) -> QuarterWeight? {
  claim if result is some(weight) { weight.start == start and @has_weight(weight, first, last) }
  claim every weight: QuarterWeight {
    if weight.start == start and @has_weight(weight, first, last) {
      identical(result, some(weight))
    }
  }

  QuarterWeight { start, fitted: try weigh_minutes(@own_minutes(start, first, last)) }
}

fn weigh_minutes(minutes: [Sums]) -> QuarterFit? {
  claim if fit.weigh(minutes) returns found {
    result is some(kept) and kept.mass_kg == found.mass_kg and kept.margin_kg == found.margin_kg
  } else {
    result is none
  }

  found = fit.weigh(minutes) catch _ { return none }
  sums = fit.total(minutes)
  QuarterFit {
    mass_kg: found.mass_kg,
    margin_kg: found.margin_kg,
    unused_resistance: sums.resistance(found.mass_kg),
    unused_stretches: sums.count,
  }
}

// The smaller margin wins, and the earlier quarter on a tie. Any weight beats none.
pub fn beats(one: QuarterWeight?, other: QuarterWeight?) -> Bool {
  claim if one is some(a) and other is some(b) {
    result
      == (a.fitted.margin_kg < b.fitted.margin_kg
        or (a.fitted.margin_kg == b.fitted.margin_kg and a.start < b.start))
  } else {
    result == (one is not none)
  }

  challenger = one else return false
  holder = other else return true
  (challenger.fitted.margin_kg, challenger.start) < (holder.fitted.margin_kg, holder.start)
}

// Returns the first, unless the second beats it.
pub fn better(one: QuarterWeight?, other: QuarterWeight?) -> QuarterWeight? {
  if beats(other, one) { other } else { one }
}
