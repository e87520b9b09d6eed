// A leg is the driving between two stops at which the cargo may have changed.
//
// Such a stop is a long enough time in which the truck isn't known to have moved, whether it stood
// or was silent. So a late reading can start a leg, lengthen one or join two, but never split one,
// and the legs come out the same in whatever order the readings arrive.
part proofs/parts

import server/store
import ./fit { Fit, NoWeight, Sums, Term, max_parts }
import ./quarters { QuarterWeight }
import ./readings { Instant, Reading }
import ./fleet { Kilograms }

pub const cargo_stop_ms = 120_000

// This is a whole number of windows, so that no window is in two parts.
const shortest_part_ms = 60_000

// `first` and `last` are the times of its first and last readings in motion. `parts` has the sums
// of its stretches, for each period of `part_ms` that it touches, which its margin is found from.
pub type Leg {
  pub readonly first: Instant,
  pub readonly last: Instant,
  parts: List<Sums>,

  // This is kept up to date as readings arrive, so that a query reads nothing but legs.
  pub best_quarter: QuarterWeight? = none,

  // The first version saved legs without this. It took 0.5 m/s for motion, and kept no quarters.
  pub is_outdated: Bool = true,
} where first <= last and parts.size == part_count(first, last)

pub Leg is store.Row

// Returns a leg for the motion in one window's readings, or none if the truck didn't move.
pub fn of_window(sorted: [Reading], sums: Sums) -> Leg? {
  proved require every i in 1..sorted.size { sorted[i - 1].at < sorted[i].at }

  claim if result is some(leg) {
    leg.spans_motion_in(sorted)
  } else {
    every reading in sorted { reading.speed < 2_000 }
  }

  claim if result is some(leg) { leg.has_only(sums) and not leg.is_outdated }

  first = try sorted.first_where(reading => reading.is_moving())
  last = try sorted.last_where(reading => reading.is_moving())
  Leg { first: first.at, last: last.at, parts: [sums], is_outdated: false }
}

// Whether it runs from the first of these readings that's in motion to the last.
pub spec fn Leg.spans_motion_in(self, log: [Reading]) -> Bool {
  has_motion_at(log, @first) and has_motion_at(log, @last) and every reading in log {
    if reading.speed >= 2_000 { @first <= reading.at <= @last }
  }
}

pub spec fn has_motion_at(log: [Reading], at: Int) -> Bool {
  any reading in log { reading.at == at and reading.speed >= 2_000 }
}

// Whether the cargo may have changed between the two.
pub fn Leg.is_apart_from(self, other: Leg) -> Bool {
  claim result == (max(@first, other.first) - min(@last, other.last) >= 120_000)

  other.first - @last >= cargo_stop_ms or @first - other.last >= cargo_stop_ms
}

// Parts are fixed to the clock, and double in length as a leg grows. So each part of a leg lies
// within one part of any leg that it's joined into.
fn part_ms(first: Instant, last: Instant) -> Int {
  claim result == doubled_to_fit(first, last, 60_000)

  var length = shortest_part_ms
  while last / length - first / length >= max_parts { length *= 2 }

  length
}

fn part_count(first: Instant, last: Instant) -> Int {
  length = part_ms(first, last)
  last / length - first / length + 1
}

pub spec fn Leg.part_length(self) -> Int { doubled_to_fit(@first, @last, 60_000) }

// A mark is a time at which one of the leg's parts could begin.
pub spec fn Leg.has_mark(self, mark: Int) -> Bool { mark >= 0 and mark % @part_length() == 0 }

spec fn Leg.parts_before(self, mark: Int) -> Int {
  min(max(mark / @part_length() - @first / @part_length(), 0), @parts.size)
}

pub spec fn Leg.sum_before(self, mark: Int, term: Term) -> Int {
  sum_of_first(@parts, @parts_before(mark), term)
}

pub spec fn Leg.has_only(self, sums: Sums) -> Bool { @parts == [sums] }

pub fn Leg.join(self, other: Leg) -> Leg {
  require not @is_apart_from(other)

  claim result.first == min(@first, other.first) and result.last == max(@last, other.last)
  claim not result.is_outdated

  // **One leg each.** A join stays two minutes clear of any leg that both halves were apart from.
  claim every third: Leg {
    if third.is_apart_from(self) and third.is_apart_from(other) {
      third.last + 120_000 <= result.first or result.last + 120_000 <= third.first
    }
  }

  // **Counted once.** Each stretch of either half is in the join, in the part for its time.
  claim every mark: Int, term: Term {
    if result.has_mark(mark) {
      @has_mark(mark)
        and other.has_mark(mark)
        and result.sum_before(mark, term) == @sum_before(mark, term) + other.sum_before(mark, term)
    }
  }

  (first, last) = (min(@first, other.first), max(@last, other.last))
  parts = List.filled(part_count(first, last), Sums {})
  var joined = Leg { first, last, parts, is_outdated: false }
  prove every mark: Int, term: Term { joined.sum_before(mark, term) == 0 } by {
    empty_parts_sum_to_zero(joined.parts, joined.parts_before(mark), term)
  }

  joined.add_parts(self)
  joined.add_parts(other)
  joined
}

pub fn Leg.join_all(self, others: [Leg]) -> Leg {
  claim result.just_covers(self, others) and result.is_sum_of(self, others)
  claim @is_outdated or not result.is_outdated

  var joined = self
  for done, other in others {
    // The join so far has the span and the sums of the legs so far.
    invariant joined.just_covers(self, others[..done])
    invariant joined.is_sum_of(self, others[..done])

    joined = joined.join(other)
  }

  joined
}

// Whether it runs from the earliest start of these legs to their latest end.
pub spec fn Leg.just_covers(self, one: Leg, others: [Leg]) -> Bool {
  @first <= one.first
    and one.last <= @last
    and (every other in others { @first <= other.first and other.last <= @last })
    and (@first == one.first or any other in others { @first == other.first })
    and (@last == one.last or any other in others { @last == other.last })
}

pub spec fn Leg.is_sum_of(self, one: Leg, others: [Leg]) -> Bool {
  every mark: Int, term: Term {
    if @has_mark(mark) {
      one.has_mark(mark)
        and (every other in others { other.has_mark(mark) })
        and @sum_before(mark, term)
          == one.sum_before(mark, term) + others.sum(other => other.sum_before(mark, term))
    }
  }
}

fn Leg.add_parts(edit self, inner: Leg) {
  proved require @first <= inner.first and inner.last <= @last

  claim @first == old @first and @last == old @last and @is_outdated == old @is_outdated
  claim every mark: Int, term: Term {
    if @has_mark(mark) {
      inner.has_mark(mark)
        and @sum_before(mark, term)
          == (old self).sum_before(mark, term) + inner.sum_before(mark, term)
    }
  }

  prove every mark: Int {
    if @has_mark(mark) { inner.has_mark(mark) }
  } by {
    marks_are_shared(self, inner, mark)
  }

  (length, inner_length) = (part_ms(@first, @last), part_ms(inner.first, inner.last))
  for inner_index, sums in inner.parts {
    invariant every mark: Int, term: Term {
      if @has_mark(mark) {
        @sum_before(mark, term)
          == (old self).sum_before(mark, term)
            + sum_of_first(inner.parts, min(inner_index, inner.parts_before(mark)), term)
      }
    }

    start = (inner.first / inner_length + inner_index) * inner_length
    index = start / length - @first / length
    spec was = @parts
    @parts[index] = @parts[index].plus(sums)

    prove every mark: Int {
      if @has_mark(mark) {
        (index < @parts_before(mark)) == (inner_index < inner.parts_before(mark))
      }
    } by {
      same_side_of_mark(inner.first / inner_length + inner_index, inner_length, length, mark)
    }

    prove every mark: Int, term: Term {
      sum_of_first(@parts, @parts_before(mark), term)
        == sum_of_first(was, @parts_before(mark), term)
          + if index < @parts_before(mark) { sums.get(term) } else { 0 }
    } by {
      one_part_gains(was, @parts, index, sums.get(term), @parts_before(mark), term)
    }
  }
}

pub spec fn Leg.total(self, term: Term) -> Int { @parts.sum(sums => sums.get(term)) }

pub fn Leg.sums(self) -> Sums { fit.total(@parts) }

// What a whole leg comes to. Its mass and margin may be from its best quarter hour, but its
// resistance, in newtons a tonne, and its count of stretches are always from all of its driving.
pub data Estimate { mass_kg: Kilograms, margin_kg: Int, resistance: F64, stretches: Int }

pub fn Leg.weigh(self) -> Estimate fails NoWeight {
  // It's weighed from the parts that the claims above are about. Only if those are too short or
  // too steady does its best quarter give the mass and the margin.
  claim if fit.weigh(@parts) returns whole {
    succeeds and result.mass_kg == whole.mass_kg and result.margin_kg == whole.margin_kg
  }

  claim if fit.weigh(@parts) fails reason {
    if reason is :too_short | :too_steady and @best_quarter is some(best) {
      succeeds
        and result.mass_kg == best.fitted.mass_kg
        and result.margin_kg == best.fitted.margin_kg
    } else {
      fails given and given == reason
    }
  }

  // **No lost weight.** Whatever else a leg has, a quarter hour with a weight is enough, unless the
  // whole is a poor fit.
  claim if @best_quarter is not none and fails given { given is :poor_fit }

  // **Resistance.** Whatever gives the mass, all of the leg's stretches count.
  claim if succeeds {
    result.stretches == @total(:count)
      and identical(result.resistance, @sums().resistance(result.mass_kg))
  }

  Fit { mass_kg, margin_kg } = fit.weigh(@parts) catch reason {
    if reason is :poor_fit { fail reason }
    best = @best_quarter?.fitted else fail reason
    Fit { mass_kg: best.mass_kg, margin_kg: best.margin_kg }
  }

  sums = @sums()
  Estimate { mass_kg, margin_kg, resistance: sums.resistance(mass_kg), stretches: sums.count }
}

pub fn Leg.fitted_kg(self) -> Kilograms? {
  claim if @weigh() returns weighed { result == weighed.mass_kg } else { result is none }

  estimate = @weigh() catch _ { return none }
  estimate.mass_kg
}
