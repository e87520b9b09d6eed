import random
import ./model

// Points of a 20-tonne truck whose rolling resistance is 1,400 N.
fn part(accelerations: [Int], tonnes: Int = 20) -> Sums {
  Sums.of(accelerations.map(x => Point { acceleration: x, force: tonnes * x + 1_400 }))
}

fn swinging(by: Int, tonnes: Int = 20) -> Sums { part([-by, by, -by, by, -by, by], tonnes) }

expect student_t.size == max_parts - min_parts + 1

test "each of Student's factors is the one for 95%" {
  parts = each(4..=16)
  expect student_t[parts - min_parts] == model.student_factor(parts - 1)
}

test "exact points give the exact mass and resistance, and only the calibration's margin" {
  parts = List.filled(each(4, 16), part([0, 100, 200, 300, 900]))
  expect weigh(parts) == Fit { mass_kg: 20_000, margin_kg: 600 }
  expect total(parts).resistance(20_000) == 70.0
}

test "parts that disagree widen the margin" {
  found = weigh([19, 21, 19, 21].map(tonnes => swinging(300, tonnes)))

  // The four masses have a standard error of 577.4 kg, and 3.18 times that is 1,836.
  expect found.mass_kg == 20_000
  expect found.margin_kg == (1_836 * 1_836 + 600 * 600).isqrt() + 1
}

test "a leg needs eighteen stretches, in four parts" {
  expect weigh([]) fails :too_short
  expect weigh(List.filled(3, swinging(300)) + [Sums {}]) fails :too_short

  four = List.filled(4, part([0, 300, 0, 300]))
  expect weigh(four + [part([0])]) fails :too_short

  enough = four + [part([0, 0])]
  expect weigh(enough) succeeds and total(enough).count == 18
}

test "a part with one stretch counts, and one with none doesn't" {
  barely_four = List.filled(3, swinging(300)) + [part([0])]
  expect weigh(barely_four) succeeds and total(barely_four).count == 19

  driven = [19, 21, 19, 21].map(tonnes => swinging(300, tonnes))
  expect weigh(driven + List.filled(12, Sums {})) == weigh(driven)
}

test "a leg needs enough change, however hard the truck is working" {
  expect weigh(List.filled(8, swinging(100))).mass_kg == 20_000
  expect weigh(List.filled(8, swinging(99))) fails :too_steady
  expect weigh(List.filled(8, part([600, 600, 600]))) fails :too_steady
}

test "change from one part to the next isn't enough" {
  expect weigh(List.filled_by(8, i => part(List.filled(6, 500 * i)))) fails :too_steady
}

test "exactly enough change is enough, though a part's average isn't a whole number" {
  // The first three parts' squares each end in two thirds, and come to 9 × 100² together.
  parts = [part([0, 198, 224]), part([0, 198, 224]), part([0, 212, 212]), swinging(300)]
  expect weigh(parts + [swinging(100)]).mass_kg == 20_000
}

test "exact points give the calibration's margin exactly, whatever the parts' sizes" (seed: u32) {
  var rng = random.new(seed)
  tonnes = 1 + rng.below(200)
  parts = List.filled_by(4 + rng.below(13), _ => {
    part([-900, 900] + List.filled_by(3 + rng.below(30), _ => rng.below(999)), tonnes)
  })

  found = weigh(parts)
  expect found.mass_kg == 1_000 * tonnes and found.margin_kg == 30 * tonnes
}

test "change in only one part isn't enough" {
  expect weigh(List.filled(7, swinging(0)) + [swinging(2_000)]) fails :too_steady
}

test "a mass that no truck has, or that's little better than a guess, isn't given" {
  expect weigh(List.filled(4, swinging(300, tonnes: each(-20, 0, 201)))) fails :poor_fit
  expect weigh([10, 30, 10, 30].map(tonnes => swinging(300, tonnes))) fails :poor_fit
}

test "a margin may be up to a quarter of the mass" {
  expect weigh([87, 113, 87, 113].map(tonnes => swinging(300, tonnes))).margin_kg == 24_056
  expect weigh([86, 114, 86, 114].map(tonnes => swinging(300, tonnes))) fails :poor_fit
}
