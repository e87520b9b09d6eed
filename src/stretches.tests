// One reading a second, at 20 m/s on the flat.
fn cruise(count: Size) -> List<Reading> {
  List.filled_by(count, second => {
    Reading { at: second * 1_000, force: 3_000, speed: 20_000, slope: 0, is_braking: false }
  })
}

// The first and last second of each stretch.
fn spans(sorted: [Reading]) -> List<(Int, Int)> {
  find(sorted).map(stretch => {
    (stretch.readings[0].at / 1_000, stretch.readings[stretch.readings.size - 1].at / 1_000)
  })
}

fn points(sorted: [Reading], drag_area: DragArea = 0.0) -> List<Point> {
  find(sorted).map(stretch => stretch.point(drag_area))
}

expect spans([]) == []
expect spans(cruise(5)) == []
expect spans(cruise(6)) == [(0, 5)]
expect spans(cruise(9).map(reading => Reading { ..reading, speed: 1_999 })) == []

test "braking, a missing reading or a jump in speed splits a stretch" {
  var drive = cruise(14)
  match each("brakes", "gap", "slip") {
    "brakes" => drive[6].is_braking = true
    "gap" => _ = drive.remove(6)
    else => drive[6].speed += 3_501
  }

  expect spans(drive) == [(0, 5), (7, 13)]
}

test "the air's drag is taken off the force" {
  expect points(cruise(10), drag_area: 4.0) == [Point { acceleration: 0, force: 3_000 - 980 }]
}

test "a slope counts as acceleration" {
  climb = cruise(10).map(reading => Reading { ..reading, slope: 1_000 })
  expect points(climb) == [Point { acceleration: 976, force: 3_000 }]
}

test "slowing by the motor alone is clean driving" {
  slowing =
    cruise(10).map(reading => Reading { ..reading, speed: 20_000 - reading.at / 2, force: -9_000 })
  expect points(slowing) == [Point { acceleration: -500, force: -9_000 }]
}

test "a burst of readings counts only for the time that it covers" {
  var drive = cruise(11)
  for tenth in 1..10 {
    drive.insert(tenth, Reading { ..drive[0], at: tenth * 100, force: 13_000 })
  }

  expect points(drive) == [Point { acceleration: 0, force: 3_900 }]
}
