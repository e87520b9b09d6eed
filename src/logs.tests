// Logs of readings for tests, written out by hand so that their answers are round numbers.
// driving.tests has the simulated trucks.
import time
import ./readings { Force, Reading, Slope, Speed }

// At 20 m/s on the flat.
pub fn cruising(at_ms: Int) -> Reading {
  Reading { at: at_ms, force: 3_000, speed: 20_000, slope: 0, is_braking: false }
}

// One such reading for each second since 1970, with both ends included.
pub fn cruise(first_second: Int, last_second: Int) -> List<Reading> {
  List.filled_by(last_second - first_second + 1, i => cruising((first_second + i) * 1_000))
}

// Takes a time such as "09:03:30". A scene's today is 2027-03-01.
pub fn yesterday_at(clock: Str) -> Int {
  (time.parse("2027-02-28T{clock}Z") else panic("it isn't a time")).ms()
}

// A reading for each second at 10 m/s, between two of yesterday's times. The first slope and force
// hold for the first ten seconds of each minute, the second for the next ten, and so on.
pub fn by_turns(one: (Slope, Force), other: (Slope, Force), from: Str, to: Str) -> List<Reading> {
  start = yesterday_at(from)
  List.filled_by((yesterday_at(to) - start) / 1_000, second => {
    at = start + second * 1_000
    (slope, force) = if at / 10_000 % 2 == 0 { one } else { other }
    Reading { at, force, speed: 10_000, slope, is_braking: false }
  })
}

// `flat` and `hills` are driven at 70 N a tonne, by a truck with no air drag.
pub fn flat(tonnes: Int, from: Str, to: Str) -> List<Reading> {
  by_turns((0, 70 * tonnes), (0, 70 * tonnes), from, to)
}

pub fn hills(tonnes: Int, from: Str, to: Str) -> List<Reading> {
  by_turns((300, 364 * tonnes), (-300, -224 * tonnes), from, to)
}

// Ten minutes of hills.
pub fn trip_of(tonnes: Int, hour: Int, minute: Int = 0) -> List<Reading> {
  hills(tonnes, "{hour.zero_pad(2)}:{minute.zero_pad(2)}:00", "{hour.zero_pad(2)}:{minute + 10}:00")
}

pub fn harder_by(newtons: Int, log: [Reading]) -> List<Reading> {
  log.map(reading => Reading { ..reading, force: reading.force + newtons })
}

pub fn at_speed(speed: Speed, log: [Reading]) -> List<Reading> {
  log.map(reading => Reading { ..reading, speed })
}

pub fn days_earlier(days: Int, log: [Reading]) -> List<Reading> {
  log.map(reading => Reading { ..reading, at: reading.at - days * 86_400_000 })
}

pub fn starting_at(start_ms: Int, log: [Reading]) -> List<Reading> {
  log.map(reading => Reading { ..reading, at: reading.at - log[0].at + start_ms })
}
