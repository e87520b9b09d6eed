// A simulated truck with imperfect sensors, written from the physics and not from the server's
// code.
import random
import ./readings { Reading }

pub data Trip {
  start_ms: Int = 0,
  minutes: Int = 20,
  mass_kg: Int = 20_000,
  newtons_per_tonne: F64 = 70.0,
  drag_area: F64 = 5.5,
  is_steady: Bool = false,  // one speed, on a flat road
  wind: F64 = 2.0,          // its standard deviation in m/s. A gust lasts about a minute.
  headwind: F64 = 0.0,      // in m/s, for the whole trip
}

const step_seconds = 0.1
const most_regeneration = 15_000.0  // newtons. The friction brakes do the rest.

pub fn whole(value: F64) -> Int { value.round().to_int() else panic("the simulation ran away") }

// Returns one reading for each second.
pub fn drive(trip: Trip, seed: Int = 1) -> List<Reading> {
  var rng = random.new(seed), log = List<Reading>()
  var speed = 15.0, target = 15.0, distance = 9_000.0 * rng.float(), wind = trip.wind * rng.normal()
  var has_braked = false
  mass = F64(trip.mass_kg)
  force_gain = 1.0 + 0.01 * rng.normal()
  hills = if trip.is_steady { 0.0 } else { 0.03 * rng.float() }

  for step in 0..trip.minutes * 600 {
    if not trip.is_steady and rng.chance(step_seconds / 45.0) { target = 3.0 + 21.0 * rng.float() }
    wind += -wind / 600.0 + trip.wind * (2.0 / 600.0).sqrt() * rng.normal()
    angle = hills * ((distance / 400.0).sin() + 0.5 * (distance / 170.0).sin())
    acceleration = ((target - speed) / 6.0).clamp(-1.5, 0.6)
    airspeed = speed + wind + trip.headwind
    needed = mass * (acceleration + 9.81 * angle.sin())
      + mass / 1_000.0 * trip.newtons_per_tonne * angle.cos()
      + 0.6 * trip.drag_area * airspeed * airspeed.abs()
    if needed < -most_regeneration { has_braked = true }

    if step % 10 == 0 {
      log.push(Reading {
        at: trip.start_ms + step * 100,
        force: whole(max(needed, -most_regeneration) * force_gain + 200.0 * rng.normal()),
        speed: whole(1_000.0 * (speed + 0.05 * rng.normal())),
        slope: whole(10_000.0 * (angle.tan() + 0.002 * rng.normal())),
        is_braking: has_braked,
      })

      has_braked = false
    }

    speed += acceleration * step_seconds
    distance += speed * step_seconds
  }

  log
}

// Drives at 20 m/s in still air with perfect sensors, so a test knows the exact answer. The road
// climbs at 3% for ten seconds, and then falls for ten, unless the trip is steady.
pub fn drive_exactly(trip: Trip) -> List<Reading> {
  List.filled_by(trip.minutes * 60, second => {
    slope = if trip.is_steady { 0 } else if second / 10 % 2 == 0 { 300 } else { -300 }
    pull = 9.81 * (F64(slope) / 10_000.0).atan().sin() + trip.newtons_per_tonne / 1_000.0
    force = whole(F64(trip.mass_kg) * pull + 0.6125 * trip.drag_area * 20.0 * 20.0)
    Reading { at: trip.start_ms + second * 1_000, force, speed: 20_000, slope, is_braking: false }
  })
}
