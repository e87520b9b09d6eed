expect window_start(29_999) == 20_000
expect window_start(30_000) == 30_000

test "a window sorts its readings, and keeps the first for each instant" {
  var window = Window {}
  for force, at in [3_000, 1_000, 3_000, 2_000, 1_000] {
    window.add(Reading { at, force, speed: 0, slope: 0, is_braking: false })
  }

  expect window.readings.map(reading => reading.at) == [1_000, 2_000, 3_000]
  expect window.readings.map(reading => reading.force) == [1, 3, 0]
}
