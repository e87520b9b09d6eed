// Why a join keeps each stretch in the part for its time, though the parts may grow longer.
part of legs

spec fn doubled_to_fit(first: Instant, last: Instant, length: Int) -> Int {
  decreases max(last - length + 1, 0)
  claim 0 < result <= max(max(length, 1), 2 * last)

  if length <= 0 { return 1 }
  if length > last or last / length - first / length < 16 { return length }
  doubled_to_fit(first, last, length * 2)
}

spec fn sum_of_first(parts: [Sums], count: Int, term: Term) -> Int {
  if count <= 0 or count > parts.size { return 0 }
  sum_of_first(parts, count - 1, term) + parts[count - 1].get(term)
}

proof fn empty_parts_sum_to_zero(parts: [Sums], count: Int, term: Term) {
  require every sums in parts { sums == Sums {} }

  claim sum_of_first(parts, count, term) == 0
}

proof fn one_part_gains(was: [Sums], now: [Sums], index: Int, gain: Int, count: Int, term: Term) {
  require now.size == was.size and 0 <= index < was.size and 0 <= count <= was.size
  require every i in 0..was.size {
    now[i].get(term) == was[i].get(term) + if i == index { gain } else { 0 }
  }

  claim sum_of_first(now, count, term)
    == sum_of_first(was, count, term) + if index < count { gain } else { 0 }

  if count > 0 { one_part_gains(was, now, index, gain, count - 1, term) }
}

proof fn marks_are_shared(outer: Leg, inner: Leg, mark: Int) {
  require outer.first <= inner.first and inner.last <= outer.last and outer.has_mark(mark)

  claim inner.has_mark(mark)

  inner_doubles_no_more(outer.first, inner.first, inner.last, outer.last, 60_000, mark)
}

proof fn inner_doubles_no_more(
  first: Instant,
  inner_first: Instant,
  inner_last: Instant,
  last: Instant,
  length: Int,
  mark: Int,
) {
  require first <= inner_first <= inner_last <= last and length > 0 and mark >= 0
  require mark % doubled_to_fit(first, last, length) == 0
  decreases max(last - length + 1, 0)

  claim mark % doubled_to_fit(inner_first, inner_last, length) == 0

  if length > inner_last or inner_last / length - inner_first / length < 16 {
    doubling_keeps_marks(first, last, length, mark)
  } else {
    inner_doubles_no_more(first, inner_first, inner_last, last, length * 2, mark)
  }
}

proof fn doubling_keeps_marks(first: Instant, last: Instant, length: Int, mark: Int) {
  require length > 0 and mark >= 0 and mark % doubled_to_fit(first, last, length) == 0
  decreases max(last - length + 1, 0)

  claim mark % length == 0

  if length <= last and last / length - first / length >= 16 {
    doubling_keeps_marks(first, last, length * 2, mark)
  }
}

// A short part is before a mark just when the long part that holds it is.
proof fn same_side_of_mark(number: Int, short: Int, long: Int, mark: Int) {
  require number >= 0 and short > 0 and long > 0
  require mark >= 0 and mark % short == 0 and mark % long == 0

  claim (number * short / long < mark / long) == (number < mark / short)
}

pub proof fn one_window_is_on_one_side(piece: Leg, sums: Sums, mark: Int, term: Term) {
  require piece.has_only(sums) and piece.has_mark(mark)

  claim piece.sum_before(mark, term)
    == if readings.window_start(piece.first) < mark { sums.get(term) } else { 0 }

  doubling_keeps_marks(piece.first, piece.last, 60_000, mark)
}

pub spec fn Leg.end_mark(self) -> Int { (@last / @part_length() + 1) * @part_length() }

pub proof fn all_parts_are_before_the_end(leg: Leg, term: Term) {
  claim leg.has_mark(leg.end_mark()) and leg.last < leg.end_mark() <= Int.max_value()
  claim leg.sum_before(leg.end_mark(), term) == leg.total(term)
}
