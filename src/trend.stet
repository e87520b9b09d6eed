// Follows a truck's rolling resistance from day to day, in newtons for each tonne. A healthy truck
// has about 70.
import time
import ./legs { Estimate, Leg }

// These suit daily figures that scatter by about 5. A wind that lasts all day can move a light
// truck's by far more, and then they give false alarms (weather.tests).
const rising_step = 8
const raised_step = 25

// Among a truck's latest weighed days, three in a row set a level. Before those it takes fifteen,
// since a whole year would nearly always have three that a tailwind had made low.
const recent_days = 30
const spell_days = 15

const min_unmeasured_days = 6

// The largest force on the lightest truck is about half of this. A tailwind can make it negative.
const max_resistance = 1_000_000
pub type Resistance = Int where -max_resistance <= it <= max_resistance

pub data Day { date: time.Date, resistance: Resistance, legs: Size }

// Legs count by their amount of clean driving, so the wind on the way out and back tends to cancel.
pub fn Day.of(date: time.Date, estimates: [Estimate]) -> Day {
  weighted = estimates.sum(estimate => estimate.resistance * F64(estimate.stretches))
  mean = weighted / F64(estimates.sum(estimate => estimate.stretches))
  resistance = mean.round().to_int(-max_resistance, max_resistance)
    else panic("a day has a weighed leg, and forces are bounded")
  Day { date, resistance, legs: estimates.size }
}

// Returns none if none of a day's legs has a weight.
fn measure(same_day: [Leg]) -> Day? {
  estimates = same_day.filter_map(leg => some(leg.weigh() catch _ { return none }))
  if estimates.is_empty() { return none }
  Day.of(time.date(Moment.from_ms(same_day[0].first)), estimates)
}

// A truck's days that have a resistance, oldest first, and how many more it has driven on since the
// last of those.
pub data History { measured: List<Day> = [], unmeasured_days: Size = 0 }

// The legs are oldest first. A truck has driven on a day if it began a leg on it.
pub fn History.of(driven: [Leg]) -> History {
  History.of_days(driven.chunks_by(leg => leg.first / 24h.ms()))
}

fn History.of_days(days: [[Leg]]) -> History {
  claim identical(result.measured, days.filter_map(same_day => measure(same_day)))
  claim ends_with_unmeasured(days, result.unmeasured_days)

  var history = History {}
  for same_day in days {
    if measure(same_day) is some(day) {
      history.measured.push(day)
      history.unmeasured_days = 0
    } else {
      history.unmeasured_days += 1
    }
  }

  history
}

// Whether just so many days at the end have no resistance.
spec fn ends_with_unmeasured(days: [[Leg]], count: Size) -> Bool {
  count <= days.size
    and (every i in days.size - count..days.size { measure(days[i]) is none })
    and (count == days.size or measure(days[days.size - count - 1]) is not none)
}

// A leaking tire makes resistance keep `rising`. A stuck brake leaves it `raised` after one jump.
pub table Trend | is_dragging: Bool {
  unknown       | false
  steady        | false
  rising        | true
  raised        | true
}

// The median of the three days before `end`, which one odd day can't carry off.
fn level(days: [Resistance], end: Int) -> Int {
  (a, b, c) = (days[end - 3], days[end - 2], days[end - 1])
  max(min(a, b), min(max(a, b), c))
}

// Whether `now` is far enough above the spell's median.
fn is_raised_from(spell: [Resistance], now: Int) -> Bool {
  spell.count(day => day + raised_step <= now) > spell.size / 2
}

// `days` has the resistance on each day that the truck was weighed, oldest first.
pub fn judge(days: [Resistance]) -> Trend {
  if days.size < 6 { return :unknown }

  now = level(days, days.size)
  recent = min(days.size, recent_days)
  for span in 3..(recent - 3) / 2 + 1 {
    (earlier, between) = (level(days, days.size - 2 * span), level(days, days.size - span))
    if between - earlier >= rising_step and now - between >= rising_step { return :rising }
  }

  for end in days.size - recent + 3..days.size - 2 {
    if now - level(days, end) >= raised_step { return :raised }
  }

  for end in spell_days..days.size - 2 {
    if is_raised_from(days[end - spell_days..end], now) { return :raised }
  }

  :steady
}

// Why the mechanics should look at a truck. `figures` are the daily ones that show the fault.
pub type Alert = dragging(trend: Trend, figures: List<Resistance>) | unmeasured(days: Size)

pub fn History.alert(self) -> Alert? {
  // **Never silent.** A truck has an alert just if it's dragging, or has no resistance for any of
  // the last six days that it drove on.
  claim (result is not none)
    == (judge(@measured.map(day => day.resistance)).is_dragging or @unmeasured_days >= 6)

  figures = @measured.map(day => day.resistance)
  trend = judge(figures)
  if trend.is_dragging {
    // Older figures are left out, unless the fault can't be seen without them.
    latest = figures.last_items(recent_days)
    return :dragging(trend, if judge(latest).is_dragging { copy latest } else { figures })
  }

  if @unmeasured_days >= min_unmeasured_days { :unmeasured(@unmeasured_days) } else { none }
}

// **Rising resistance.** A rise of 3 N a tonne from each day to the next is seen by the ninth day.
pub proof fn steady_rise_is_seen(days: [Resistance]) {
  require days.size >= 9
  require every i in days.size - 8..days.size { days[i] >= days[i - 1] + 3 }

  claim judge(days) == :rising and judge(days).is_dragging
}

// **A stuck brake.** A truck is shown on its second day at 25 N a tonne above three days in a row
// of its latest 30, whatever came between.
pub proof fn stuck_brake_is_seen(days: [Resistance], first_good_day: Size, usual: Int) {
  require days.size - 30 <= first_good_day <= days.size - 6
  require every i in first_good_day..first_good_day + 3 { days[i] <= usual }
  require every i in days.size - 2..days.size { days[i] >= usual + 25 }

  claim judge(days).is_dragging
}

// **A slow or an old fault.** A truck is shown while it's 25 N a tonne above fifteen earlier days
// in a row, however long ago they were, and whatever came between.
pub proof fn lasting_fault_is_seen(days: [Resistance], first_good_day: Size, usual: Int) {
  require first_good_day + 18 <= days.size
  require every i in first_good_day..first_good_day + 15 { days[i] <= usual }
  require every i in days.size - 2..days.size { days[i] >= usual + 25 }

  claim judge(days).is_dragging

  prove is_raised_from(days[first_good_day..first_good_day + 15], level(days, days.size))
}

// **False alarms.** One day, however bad, doesn't send a truck to the workshop.
pub proof fn one_bad_day_is_ignored(days: [Resistance], bad_day: Int, usual: Int) {
  require every i in 0..days.size { i == bad_day or usual - 3 <= days[i] <= usual + 3 }

  claim not judge(days).is_dragging
}

// **Repairs.** Two days back at its usual figure clear a truck, however long it was dragging.
pub proof fn repair_clears_a_truck(days: [Resistance], usual: Int) {
  require every day in days { day >= usual - 3 }
  require days.size >= 2 and every i in days.size - 2..days.size { days[i] <= usual + 3 }

  claim not judge(days).is_dragging
}
