// Cases that the server is known to get wrong, and that the owner has accepted. If a change
// improves on one, change README.md too.
import math { tau }
import random
import ./driving { Trip, drive, whole }
import ./readings { Reading }
import ./state { only_leg, recorded }
import ./trend { Resistance, judge }

// An hour at about 20 m/s, on a road that rises and falls every six minutes.
data Haul {
  start_ms: Int = 0,
  mass_kg: Int = 20_000,
  steepest: F64,            // in radians
  slowing: F64 = 0.0,       // the m/s that it loses on a climb, and gains on a descent
  headwind: F64 = 0.0,      // in m/s
  speed_noise: F64 = 0.05,  // the standard deviation of each reading's error, in m/s
  slope_noise: F64 = 0.002,
}

fn readings_of(haul: Haul, seed: Int = 1) -> List<Reading> {
  var rng = random.new(seed)
  List.filled_by(3_600, second => {
    phase = tau * F64(second) / 360.0
    (angle, speed) = (haul.steepest * phase.sin(), 20.0 - haul.slowing * phase.sin())
    acceleration = -haul.slowing * phase.cos() * tau / 360.0
    force = F64(haul.mass_kg) * (acceleration + 9.81 * angle.sin() + 0.07)
      + 0.6125 * 5.5 * (speed + haul.headwind).powi(2)
    Reading {
      at: haul.start_ms + second * 1_000,
      force: whole(force + 200.0 * rng.normal()),
      speed: whole(1_000.0 * (speed + haul.speed_noise * rng.normal())),
      slope: whole(10_000.0 * (angle.tan() + haul.slope_noise * rng.normal())),
      is_braking: false,
    }
  })
}

// Of twenty hauls, how many percent too light they are on average, and how many margins are wrong.
fn shortfall(haul: Haul) -> (Int, Int) {
  found = List.filled_by(20, seed => only_leg(recorded(readings_of(haul, seed))).weigh())
  percent = 100.0 - F64(found.sum(one => Int(one.mass_kg))) * 5.0 / F64(haul.mass_kg)
  (whole(percent), found.count(one => (one.mass_kg - haul.mass_kg).abs() > one.margin_kg))
}

test "known limit: on a gentle road, noisy sensors make a truck lighter than its margin allows" {
  gentle = Haul { steepest: 0.017 }
  expect shortfall(gentle) == (1, 0)
  expect shortfall(Haul { ..gentle, speed_noise: 0.2 }) == (8, 20)
  expect shortfall(Haul { ..gentle, slope_noise: 0.01 }) == (8, 20)
}

test "known limit: so does a headwind, if a light truck slows on the climbs" {
  hilly = Haul { mass_kg: 7_500, steepest: 0.03, slowing: 4.0 }
  expect shortfall(hilly) == (0, 0)
  expect shortfall(Haul { ..hilly, headwind: 6.0 }) == (7, 20)
  expect shortfall(Haul { ..hilly, headwind: 6.0, mass_kg: 40_000 }) == (2, 0)
}

test "known limit: one reading at 2 m/s hides a stop, and the margin may not show it" {
  loaded = drive(Trip { mass_kg: 24_000, minutes: 60 })
  twitch = Reading { at: 3_705_000, force: 0, speed: 2_000, slope: 0, is_braking: true }
  lightened = drive(Trip { mass_kg: 16_000, minutes: 5, start_ms: 3_810_000 }, seed: 2)
  found = only_leg(recorded(loaded + [twitch] + lightened)).weigh()
  expect found.mass_kg - found.margin_kg > 20_000
}

// Of a thousand healthy trucks, how many are listed in midwinter. Their figures scatter by 5.
fn listed_in_winter(above_summer: F64) -> Int {
  var rng = random.new(1)
  List
    .filled_by(1_000, _ => {
      year: List<Resistance> = List.filled_by(365, day => {
        whole(70.0 + above_summer / 2.0 * (tau * F64(day) / 365.0).cos() + 5.0 * rng.normal())
      })

      judge(year)
    })
    .count(verdict => verdict.is_dragging)
}

test "known limit: a winter that's 20 above the summer lists a quarter of healthy trucks" {
  expect listed_in_winter(15.0) <= 30
  expect 220 <= listed_in_winter(20.0) <= 320
}
