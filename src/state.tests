import random
import ./driving { Trip, drive }
import ./logs { at_speed, cruise, cruising }

// A new state, in which Ada has sent this log.
pub fn recorded(log: [Reading]) -> State {
  var state = State()
  state.record("ada", 5.5, log)
  state
}

pub fn only_leg(state: State) -> Leg {
  [leg] = state.all_legs() else panic("the readings aren't of one leg")
  leg
}

fn State.all_legs(self, truck: Str = "ada") -> List<Leg> { @legs.all().under(truck).values() }

// Each leg's first and last second, and its number of stretches.
fn State.outline(self, truck: Str = "ada") -> List<(Int, Int, Int)> {
  @all_legs(truck).map(leg => (leg.first / 1_000, leg.last / 1_000, leg.sums().count))
}

test "two minutes of standing or of silence start a new leg, and a shorter wait doesn't" {
  var state = recorded(cruise(0, 21) + cruise(140, 160) + cruise(280, 299))
  if each(true, false) {
    waits = cruise(22, 139) + cruise(161, 279)
    state.record("ada", 5.5, at_speed(0, waits))
  }

  expect state.outline() == [(0, 160, 4), (280, 299, 2)]
}

test "a late reading joins two legs, and only those of its own truck" {
  var state = State()
  for truck in ["ad", "ada", "ada2"] { state.record(truck, 5.5, cruise(0, 19) + cruise(200, 219)) }

  state.record("ada", 5.5, [cruising(100_000)])
  expect state.outline() == [(0, 219, 4)]
  expect state.outline(each("ad", "ada2")) == [(0, 19, 2), (200, 219, 2)]
}

test "a late reading with the brakes on takes its stretch back out of the fit" {
  var state = recorded(cruise(0, 19))
  state.record("ada", 5.5, [Reading { ..cruising(4_500), is_braking: true }])
  expect state.outline() == [(0, 19, 1)]
}

// Short bursts of driving, between pauses of which some are just long enough to end a leg.
fn patchy_day(edit rng: random.Rng) -> List<Reading> {
  var day = List<Reading>(), second = rng.below(100_000)
  for _ in 0..20 {
    for _ in 0..rng.below(25) {
      day.push(Reading {
        at: second * 1_000,
        force: rng.below(9_000),
        speed: if rng.chance(0.05) { 0 } else { 9_000 + rng.below(2_000) },
        slope: rng.below(500),
        is_braking: rng.chance(0.05),
      })

      second += 1
    }

    second += [3, 60, 100, 110, 117, 118, 119][rng.below(7)]
  }

  day
}

// The legs' first and last times, by the words of README.md.
fn model_spans(day: [Reading]) -> List<(Int, Int)> {
  var spans = List<(Int, Int)>()
  for reading in day {
    if reading.speed < 2_000 { continue }
    if edit spans.last() is some(span) and reading.at - span.1 < 120_000 {
      span.1 = reading.at
    } else {
      spans.push((reading.at, reading.at))
    }
  }

  spans
}

test "the legs are the same however late and often the readings arrive" (seed: u32) {
  var rng = random.new(seed), jumbled = State()
  day = patchy_day(edit rng)
  prompt = recorded(day)
  expect prompt.all_legs().map(leg => (Int(leg.first), Int(leg.last))) == model_spans(day)

  var arrivals = day + rng.sample(day, day.size / 4)
  rng.shuffle(edit arrivals)
  for batch in arrivals.chunks(7) { jumbled.record("ada", 5.5, batch) }
  expect jumbled.all_legs() == prompt.all_legs()
}

test "nothing that a truck does under 2 m/s changes where its legs start or end" (seed: u32) {
  var rng = random.new(seed)
  day = patchy_day(edit rng)
  first = day.first()?.at else 0
  creeps = List.filled_by(rng.below(300), _ => {
    speed = [rng.below(2_000), 1_999][rng.below(2)]
    Reading { ..cruising(first + rng.below(2_500) * 1_000 + 500), speed }
  })

  var arrivals = day + creeps
  rng.shuffle(edit arrivals)
  expect recorded(arrivals).all_legs().map(leg => (leg.first, leg.last))
    == recorded(day).all_legs().map(leg => (leg.first, leg.last))
}

test "the force and slope of a braking reading make no difference" (seed: u32) {
  var rng = random.new(seed)
  var day = patchy_day(edit rng)
  plain = recorded(day)
  for edit reading in day {
    if reading.is_braking {
      reading = Reading { ..reading, force: -200_000, slope: 4_000 }
    }
  }

  expect recorded(day).all_legs() == plain.all_legs()
}

// Whether the rules allow this edit, after a leg from second 1,000 to second 1,019.
fn is_allowed(make_edit: fn(edit State)) -> Bool {
  before = recorded(cruise(1_000, 1_019))
  var after = copy before, tx = saved_state.fake_tx("", Moment.epoch())
  make_edit(edit after)
  saved_state.run_rules(before, after, edit tx)
  tx.broken_rule is none
}

fn State.force_leg(edit self, second: Int, sums: Sums = Sums {}) {
  leg = legs.of_window([cruising(second * 1_000)], sums) else panic("the truck moved")
  @legs.put(("ada", leg.first), leg)
}

test "the rules refuse a leg that overlaps another or is too close to it" {
  expect is_allowed(state => state.force_leg(880))
  expect is_allowed(state => state.force_leg(1_139))
  for second in [881, 1_010, 1_138] { expect not is_allowed(state => state.force_leg(second)) }
}

test "the rules refuse a stretch that no readings account for" {
  expect not is_allowed(state => state.force_leg(0, Sums { count: 1 }))
}

test "the rules allow a leg to grow either way, to join another, and to lose a stretch" {
  expect is_allowed(state => state.record("ada", 5.5, cruise(985, 999) + cruise(1_020, 1_029)))
  expect is_allowed(state => state.record("ada", 5.5, cruise(1_200, 1_209) + cruise(1_100, 1_109)))

  late_braking = Reading { ..cruising(1_004_500), is_braking: true }
  expect is_allowed(state => state.record("ada", 5.5, [late_braking]))
}

fn State.force_window(edit self, truck: Str, second: Int, fitted: Sums) {
  @windows.put((truck, second * 1_000), FittedWindow { fitted })
}

test "the rules refuse sums in the wrong leg, in another truck's, or of the wrong amount" {
  sums = Sums { count: 1, x: 2, y: 3, xx: 4, xy: 6 }
  (truck, second, fitted, is_right) = each(
    ("ada", 0, sums, true),
    ("bo", 0, sums, false),
    ("ada", 10, sums, false),
    ("ada", 500, sums, false),
    ("ada", 0, Sums { ..sums, xy: 7 }, false),
  )
  expect is_right == is_allowed(state => {
    state.force_leg(0, sums)
    state.force_leg(500)
    state.force_window(truck, second, fitted)
  })
}

test "the rules let windows' gains cancel out only within one leg" {
  (second, is_right) = each((1_010, true), (990, false), (1_020, false), (0, false))
  expect is_right == is_allowed(state => {
    state.force_leg(0)
    for (at, y) in [(1_000, 1), (second, -1)] {
      fitted = state.windows.get(("ada", at * 1_000))?.fitted else Sums {}
      state.force_window("ada", at, fitted.plus(Sums { y }))
    }
  })
}

test "a window's leg is the one that has any of its ten seconds" {
  state = recorded([cruising(19_999), cruising(30_000), cruising(200_000)])
  expect [0, 10_000, 20_000, 30_000, 40_000, 200_000].map(
    start => state.leg_touching("ada", start)?.first
  ) == [none, 19_999, 19_999, 19_999, none, 200_000]
  expect state.leg_touching("bo", 20_000) is none
}

test "the rules refuse to lose a leg or a window" {
  expect not is_allowed(state => state.legs.remove(("ada", 1_000_000)))
  expect not is_allowed(state => state.windows.remove(("ada", 1_000_000)))
}

// What the first version would have saved. A braking reading moves a leg's ends and not its sums.
fn saved_by_first_version(log: [Reading]) -> State {
  hurried = log.map(one => {
    if 500 <= one.speed < 2_000 { Reading { ..one, speed: 2_000, is_braking: true } } else { one }
  })

  var state = State { windows: recorded(log).windows }
  var old_legs = recorded(hurried).all_legs()
  for edit leg in old_legs {
    leg.best_quarter = none
    leg.is_outdated = true
    state.legs.put(("ada", leg.first), leg)
  }

  state
}

fn State.record_by_the_rules(edit self, batch: [Reading]) {
  var tx = saved_state.fake_tx("", Moment.epoch())
  before = copy self
  @record("ada", 5.5, batch)
  saved_state.run_rules(before, self, edit tx)
  expect tx.broken_rule is none
}

// Late readings of a few kinds, for a few windows. Their effects on a leg often cancel out.
fn late_reading(edit rng: random.Rng, windows: [Int]) -> Reading {
  usual = cruising(windows[rng.below(windows.size)] * 1_000 + 5_000)
  match rng.below(8) {
    0 | 1 | 2 => usual
    3 | 4 | 5 => Reading { ..usual, at: usual.at - 500, is_braking: true }
    6 => Reading { ..usual, force: 3_009 }
    else => Reading { ..usual, at: usual.at + rng.below(9) * 20_000, speed: rng.below(4) * 700 }
  }
}

test "the rules refuse no readings, whichever version saved those before them" {
  set_time_limit(120s)
  var rng = random.new(each(0..300))

  // There are two legs, and about half of their windows have a gap that spoils their stretch.
  windows = [0, 10, 20, 70, 80, 250, 260, 270]
  log = windows.flat_map(start => {
    has_gap = rng.chance(0.5)
    cruise(start, start + 9).filter(one => not has_gap or one.at % 10_000 != 5_000)
  })

  var state = if each(false, true) { saved_by_first_version(log) } else { recorded(log) }
  for _ in 0..5 {
    state.record_by_the_rules(
      List.filled_by(1 + rng.below(5), _ => late_reading(edit rng, windows))
    )
  }
}

fn creeping(at_ms: Int) -> Reading { Reading { ..cruising(at_ms), speed: 600 } }

test "a creep at the end of an outdated leg doesn't join it to new driving" {
  var state = saved_by_first_version(cruise(0, 19) + [creeping(100_000)])
  expect state.outline() == [(0, 100, 2)]

  state.record_by_the_rules(cruise(200, 219))
  expect state.outline() == [(0, 19, 2), (200, 219, 2)]
}

test "a late reading splits an outdated leg that hid a stop, and leaves the others as they are" {
  log = cruise(0, 19) + [creeping(100_000)] + cruise(200, 219) + [creeping(900_000)]
  var state = saved_by_first_version(log)
  expect state.outline() == [(0, 219, 4), (900, 900, 0)]

  state.record_by_the_rules([cruising(220_000)])
  expect state.outline() == [(0, 19, 2), (200, 220, 2), (900, 900, 0)]
}

test "an outdated leg keeps its weight when it goes on along a flat road" {
  town = drive(Trip { minutes: 15 })
  var state = saved_by_first_version(town)
  weight = only_leg(state).weigh()

  state.record_by_the_rules(drive(Trip { start_ms: 900_000, minutes: 120, is_steady: true }))
  leg = only_leg(state)
  expect (leg.weigh().mass_kg, leg.weigh().margin_kg) == (weight.mass_kg, weight.margin_kg)
}

test "each leg that a new or late reading reaches is as if this version had saved it all" {
  set_time_limit(120s)
  var rng = random.new(each(0..50))
  var day = (patchy_day(edit rng) + drive(Trip { start_ms: 200_000_000 }, rng.below(1_000))).map(
    one => if rng.chance(0.2) { Reading { ..one, speed: rng.below(2_000) } } else { one }
  )
  rng.shuffle(edit day)
  (early, late) = (day[..day.size - 20], day[day.size - 20..])

  var state = saved_by_first_version(early)
  old_legs = state.all_legs()
  for batch in late.chunks(3) { state.record_by_the_rules(batch) }

  // Every leg of today's is there, but for those inside an outdated leg that's untouched.
  outdated = state.all_legs().filter(leg => leg.is_outdated)
  expect outdated.all(leg => old_legs.has(leg))
  expect state.all_legs().filter(leg => not leg.is_outdated)
    == recorded(day).all_legs().filter(leg => outdated.all(other => leg.is_apart_from(other)))
}

test "an outdated leg takes slips, which follow its pieces once it's split" {
  later = drive(Trip { start_ms: 800_000, minutes: 10 })
  var state = saved_by_first_version(drive(Trip { minutes: 10 }) + [creeping(700_000)] + later)
  for at in [300_000, 900_000] { state.add_slip("ada", Slip { at, kg: 21_000, by: "dana" }) }

  expect state.slips_before("ada", 1_000_000, 100).map(row => row.1) == [:used, :superseded]
  expect state.scaled_legs_before("ada", 1_000_000, 100).map(one => one.factor?.scale_kg)
    == [21_000]

  state.record_by_the_rules([cruising(1_400_000)])
  expect state.slips_before("ada", 1_000_000, 100).map(row => row.1) == [:used, :used]
  expect state.scaled_legs_before("ada", 1_000_000, 100).map(one => one.factor?.scale_kg)
    == [42_000, 21_000]
}

test "a truck's latest leg may be an outdated one, until that's split" {
  var state = saved_by_first_version(cruise(0, 19) + [creeping(100_000)])
  expect state.last_load("ada")?.moved == 100_000

  state.record_by_the_rules([cruising(20_000)])
  expect state.last_load("ada")?.moved == 20_000
}

test "a best quarter hour from the earlier fit stands, until a reading arrives in that quarter" {
  var state = recorded(cruise(0, 1_199)), leg = only_leg(state)
  fitted = quarters.QuarterFit {
    mass_kg: 27_483,
    margin_kg: 825,
    unused_resistance: 51.0,
    unused_stretches: 90,
  }

  leg.best_quarter = QuarterWeight { start: 0, fitted }
  state.legs.put(("ada", leg.first), leg)

  state.record_by_the_rules(cruise(1_200, 1_209))
  expect only_leg(state).weigh().mass_kg == 27_483
  expect only_leg(state).weigh().stretches == 121

  state.record_by_the_rules([cruising(500)])
  expect only_leg(state).weigh() fails :too_steady
}
