import bytes

fn moving(at: Instant, speed: readings.Speed = 20_000) -> Reading {
  Reading { at, force: 0, speed, slope: 0, is_braking: false }
}

fn instant_leg(at: Instant) -> Leg {
  of_window([moving(at)], Sums { count: 1 }) else panic("the truck moved")
}

expect of_window([moving(0, speed: 1_999)], Sums {}) is none
expect instant_leg(0).is_apart_from(instant_leg(120_000))
expect instant_leg(120_000).is_apart_from(instant_leg(0))
expect not instant_leg(0).is_apart_from(instant_leg(119_999))

test "a leg runs from its first motion to its last" {
  window = [moving(0, 1_999), moving(1, 2_000), moving(2, 0), moving(3, 2_000), moving(4, 1_999)]
  expect of_window(window, Sums {}) is some(leg) and leg.first == 1 and leg.last == 3
}

test "parts are paired up once there are too many" {
  var leg = instant_leg(60_000)
  for minute in 2..=16 { leg = leg.join(instant_leg(minute * 60_000)) }
  expect leg.parts.map(part => part.count) == List.filled(16, 1)

  leg = leg.join(instant_leg(17 * 60_000))
  expect leg.parts.map(part => part.count) == [1, 2, 2, 2, 2, 2, 2, 2, 2]
}

data FirstVersionLeg { first: Int, last: Int, parts: List<Sums> }

test "a leg that the first version saved is read as outdated, and a new one isn't" {
  var old_row = List<u8>(), new_row = List<u8>()
  bytes.write_row(FirstVersionLeg { first: 5, last: 5, parts: [Sums { count: 1 }] }, edit old_row)
  expect bytes.read_row<Leg>(old_row) == Leg { ..instant_leg(5), is_outdated: true }

  bytes.write_row(instant_leg(5).join(instant_leg(6)), edit new_row)
  expect bytes.read_row<Leg>(new_row)?.is_outdated == false
}
