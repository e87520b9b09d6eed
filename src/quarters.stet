// Quarter hours of the clock, by which a leg is weighed if it's too steady as a whole.
import ./fit { Estimate, Sums }
import ./readings { Instant }

const minute_ms = 60_000
const quarter_ms = 900_000

pub fn quarter_start(at: Instant) -> Instant {
  claim result % 900_000 == 0 and result <= at < result + 900_000

  at - at % quarter_ms
}

// The sums of a truck's stretches, for each minute of one quarter. Several legs may share a
// quarter, but they're two minutes apart, so they never share a minute.
pub data Quarter { minutes: [Sums; 15] = [Sums {}; 15] }

pub fn Quarter.add(edit self, at: Instant, gain: Sums) {
  index = at % quarter_ms / minute_ms
  @minutes[index] = @minutes[index].plus(gain)
}

// What one leg's driving weighs, in the quarter that begins at `start`.
pub data QuarterWeight { start: Int, estimate: Estimate }

// Weighs the quarter that begins at `start` by just its minutes that touch `first..=last`.
pub fn Quarter.weigh(self, start: Int, first: Instant, last: Instant) -> QuarterWeight? {
  own = List.filled_by(@minutes.size, index => {
    is_own = first / minute_ms <= start / minute_ms + index <= last / minute_ms
    if is_own { @minutes[index] } else { Sums {} }
  })

  QuarterWeight { start, estimate: fit.weigh(own) catch _ { return none } }
}

// The smaller margin wins, and the earlier quarter on a tie. Any weight beats none.
pub fn beats(one: QuarterWeight?, other: QuarterWeight?) -> Bool {
  challenger = one else return false
  holder = other else return true
  (challenger.estimate.margin_kg, challenger.start) < (holder.estimate.margin_kg, holder.start)
}

// Returns the first, unless the second beats it.
pub fn better(one: QuarterWeight?, other: QuarterWeight?) -> QuarterWeight? {
  if beats(other, one) { other } else { one }
}
