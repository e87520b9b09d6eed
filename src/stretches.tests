import ./logs { at_speed, cruise, cruising }

// The first and last second of each stretch.
fn spans(sorted: [Reading]) -> List<(Int, Int)> {
  find(sorted).map(stretch => {
    (stretch.readings[0].at / 1_000, stretch.readings[stretch.readings.size - 1].at / 1_000)
  })
}

fn points(sorted: [Reading], drag_area: DragArea = 0.0) -> List<Point> {
  find(sorted).map(stretch => stretch.point(drag_area))
}

expect spans([]) == []
expect spans(cruise(0, 4)) == []
expect spans(cruise(0, 5)) == [(0, 5)]
expect spans(at_speed(1_999, cruise(0, 8))) == []

test "braking, a missing reading or a jump in speed splits a stretch" {
  var drive = cruise(0, 13)
  match each("brakes", "gap", "slip") {
    "brakes" => drive[6].is_braking = true
    "gap" => _ = drive.remove(6)
    else => drive[6].speed += 3_501
  }

  expect spans(drive) == [(0, 5), (7, 13)]
}

fn cruise_at(times: [Int]) -> List<Reading> { times.map(at => cruising(at)) }

test "a stretch takes five seconds, to the millisecond" {
  expect find(cruise_at([0, 1_000, 2_000, 3_000, 4_000, 5_000])).size == 1
  expect find(cruise_at([0, 1_000, 2_000, 3_000, 4_000, 4_999])).size == 0
}

test "a stretch may have a gap of 1,500 ms, and no more" {
  expect spans(cruise_at([0, 1_500, 3_000, 4_500, 6_000])) == [(0, 6)]
  expect spans(cruise_at([0, 1_500, 3_001, 4_500, 6_000])) == []
}

test "a stretch may be as slow as 2 m/s" { expect spans(at_speed(2_000, cruise(0, 5))) == [(0, 5)] }

test "the speed may change by 3 m/s² and 0.5 m/s more, either way" {
  (gap_ms, most) = each((500, 2_000), (1_000, 3_500))
  direction = each(-1, 1)
  var drive = cruise_at([0, gap_ms, 2_000, 3_000, 4_000, 5_000])
  drive[0].speed += direction * most
  expect spans(drive) == [(0, 5)]

  drive[0].speed += direction
  expect spans(drive) == []
}

test "a tap of the brakes splits a stretch, though the readings around it are close enough" {
  var drive = cruise(0, 11)
  drive.insert(6, Reading { ..drive[0], at: 5_500, is_braking: true })
  expect spans(drive) == [(0, 5), (6, 11)]
}

test "the air's drag is taken off the force" {
  expect points(cruise(0, 9), drag_area: 4.0) == [Point { acceleration: 0, force: 3_000 - 980 }]
}

test "a slope counts as acceleration" {
  climb = cruise(0, 9).map(reading => Reading { ..reading, slope: 1_000 })
  expect points(climb) == [Point { acceleration: 976, force: 3_000 }]
}

test "slowing by the motor alone is clean driving" {
  slowing = cruise(0, 9)
    .map(reading => Reading { ..reading, speed: 20_000 - reading.at / 2, force: -9_000 })
  expect points(slowing) == [Point { acceleration: -500, force: -9_000 }]
}

test "a burst of readings counts only for the time that it covers" {
  var drive = cruise(0, 10)
  for tenth in 1..10 {
    drive.insert(tenth, Reading { ..drive[0], at: tenth * 100, force: 13_000 })
  }

  expect points(drive) == [Point { acceleration: 0, force: 3_900 }]
}
