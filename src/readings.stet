// What trucks measure, and the ten-second windows in which it's kept.
import server/store

// Milliseconds since 1970, by the truck's clock. The range ends with the year 2199.
pub type Instant = Int where 0 <= it < 7_258_118_400_000

pub type Force = Int where -200_000 <= it <= 200_000  // newtons at the wheels
pub type Speed = Int where 0 <= it <= 65_535          // millimeters per second
pub type Slope = Int where -4_000 <= it <= 4_000      // hundredths of a percent, positive uphill

// `is_braking` says that the friction brakes were on at any time since the previous reading.
pub data Reading { at: Instant, force: Force, speed: Speed, slope: Slope, is_braking: Bool }

// Under this, a truck may only be creeping while it's loaded, and steering and static friction take
// much of the force. Legs and stretches have to share it: a stretch adds to the leg that has its
// readings, so one that was slower than a leg's motion could lie in no leg.
const min_moving_speed = 2_000  // mm/s

pub fn Reading.is_moving(self) -> Bool { @speed >= min_moving_speed }

pub const window_ms = 10_000

// Windows are fixed to the clock, so a reading's window doesn't depend on when it arrives.
pub fn window_start(at: Instant) -> Instant {
  claim result % 10_000 == 0 and result <= at < result + 10_000

  at - at % window_ms
}

// One truck's readings from one window of time.
pub type Window { pub readonly readings: List<Reading> = [] }
  // They're in order, and no instant has two.
  claim every i in 1..@readings.size { @readings[i - 1].at < @readings[i].at }

pub Window is store.Row

pub fn Window.new() -> Window { Window {} }

// Whether it has this very reading, and not just one for the same instant.
pub fn Window.has(self, reading: Reading) -> Bool {
  claim result == @readings.has(reading)

  @readings.get(@readings.partition_point(known => known.at < reading.at)) == reading
}

// The first reading to arrive for an instant is the one that's kept.
pub fn Window.add(edit self, reading: Reading) {
  claim if (old @readings).any(known => known.at == reading.at) {
    @readings == old @readings
  } else {
    is_permutation(@readings, old @readings + [reading])
  }

  place = @readings.partition_point(known => known.at < reading.at)
  if @readings.get(place)?.at != reading.at { @readings.insert(place, reading) }
}

pub fn Window.add_all(edit self, arrivals: [Reading]) {
  claim every reading in old @readings { @readings.has(reading) }
  claim every arrival in arrivals {
    any reading in @readings { reading.at == arrival.at }
  }

  claim every reading in @readings { (old @readings).has(reading) or arrivals.has(reading) }

  for arrival in arrivals { @add(arrival) }
}
