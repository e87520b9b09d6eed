import random
import ./driving { whole }

expect judge([]) == :unknown
expect judge([70, 90, 110, 130, 150]) == :unknown
expect judge([70, 70, 70, 78, 78, 78, 86, 86, 86]) == :rising
expect judge([70, 70, 70, 77, 77, 77, 86, 86, 86]) == :steady
expect judge([70, 70, 70, 78, 78, 78, 85, 85, 85]) == :steady
expect judge([70, 70, 70, 70, 95, 95]) == :raised
expect judge([70, 70, 70, 70, 94, 94]) == :steady
expect judge([70, 70, 70, 70, 70, 500]) == :steady
expect judge(List.filled_by(30, day => 160 - 3 * day)) == :steady

test "the three-day spells that are compared don't overlap" {
  expect judge([70, 70, 70, 78, 78, 86, 86]) == :steady
  expect judge([95, 95, 70, 70, 95, 95]) == :steady
}

test "a slow leak is seen within the month" {
  expect judge(List.filled_by(30, day => 70 + day * 2 / 3)) == :rising
}

test "three days set a level only among the latest thirty" {
  expect judge([70, 70] + List.filled(28, 95)) == :raised
  expect judge([70, 70] + List.filled(29, 95)) == :steady
  expect judge(List.filled_by(60, day => 70 + day / 3)) == :steady
}

test "before those, it takes most of fifteen days, and a rise of 25" {
  expect judge(List.filled(8, 70) + List.filled(357, 95)) == :raised
  expect judge(List.filled(7, 70) + List.filled(358, 95)) == :steady
  expect judge(List.filled(15, 70) + List.filled(350, 94)) == :steady
}

test "two good days after a repair clear a truck" {
  leak: List<Resistance> = List.filled_by(20, day => 70 + 3 * day)
  expect judge(leak + [70]) == :rising
  expect judge(leak + [70, 70]) == :steady
}

test "weather of 5 N a tonne flags at most one healthy truck in a hundred" {
  var rng = random.new(1), flagged = 0
  weighed_days = each(30, 365)
  for _ in 0..2_000 {
    days: List<Resistance> = List.filled_by(weighed_days, _ => whole(70.0 + 5.0 * rng.normal()))
    if judge(days).is_dragging { flagged += 1 }
  }

  expect flagged <= 20
}

test "a long leg counts for more of its day than a short one" {
  long = Estimate { mass_kg: 20_000, margin_kg: 600, resistance: 60.0, stretches: 300 }
  short = Estimate { ..long, resistance: 100.0, stretches: 100 }
  date = time.Date { year: 2027, month: 1, day: 8 }
  expect Day.of(date, [long, short]) == Day { date, resistance: 70, legs: 2 }
}
