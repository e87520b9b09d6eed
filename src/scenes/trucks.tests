// Each truck's latest load, in TRUCKS.
import random
import tasks
import time
import server/scenarios
import ../clients {
  ask, enter, expect_truck_line, midnight, say, slip_statuses, token, unscale, upload, upload_all,
}
import ../driving { Trip, drive_exactly }
import ../logs { at_speed, cruising, flat, hills, trip_of, yesterday_at }
import ../main { with_dragless_truck, with_fleet }
import ../readings { Reading }
import ../sender

with scenarios

test "a truck with no legs has just its empty weight" {
  with_dragless_truck(() => {
    expect_truck_line("empty_kg=9000")
    upload_all(at_speed(1_999, flat(20, "08:00:00", "08:01:00")))
    expect_truck_line("empty_kg=9000")
    enter([("08:00:30", 20_000)])
    expect_truck_line("empty_kg=9000")
  })
}

test "a truck's load is from its latest leg, whichever arrived first" {
  (early, late) = (trip_of(20, 7), trip_of(25, 8))
  with_dragless_truck(() => {
    upload_all(each(early + late, late + early))
    expect_truck_line("empty_kg=9000 moved=08:09:59 gross_kg=25000 load_kg=16000 margin_kg=750")
  })
}

test "a truck's load is corrected by a used slip, until it's withdrawn" {
  moved = "empty_kg=9000 moved=09:09:59"
  with_dragless_truck(() => {
    upload_all(trip_of(25, 8) + trip_of(21, 9))
    enter([("08:05:00", 24_000)])
    expect_truck_line("{moved} gross_kg=20160 load_kg=11160 margin_kg=605")

    enter([("09:05:00", 2_100)])
    expect slip_statuses() == ["suspect", "used"]
    expect_truck_line("{moved} gross_kg=20160 load_kg=11160 margin_kg=605")

    expect unscale("08:05:00") == ["OK 0"]
    expect_truck_line("{moved} gross_kg=21000 load_kg=12000 margin_kg=630")
  })
}

test "a truck has no load until it's weighed, and then may have a negative one" {
  with_dragless_truck(() => {
    upload_all(flat(20, "08:00:00", "09:00:00"))
    expect_truck_line("empty_kg=9000 moved=08:59:59")
    upload_all(trip_of(8, 10))
    expect_truck_line("empty_kg=9000 moved=10:09:59 gross_kg=8000 load_kg=-1000 margin_kg=240")
  })
}

test "a truck's load may be from a quarter hour, and creeping isn't moving" {
  line = "empty_kg=9000 moved=11:09:59 gross_kg=20000 load_kg=11000 margin_kg=600"
  with_dragless_truck(() => {
    upload_all(trip_of(20, 10) + flat(20, "10:10:00", "11:10:00"))
    expect_truck_line(line)
    upload_all(at_speed(1_000, flat(20, "11:10:00", "11:11:00")))
    expect_truck_line(line)
  })
}

test "a truck's load follows late readings that join its legs" {
  moved = "empty_kg=9000 moved=08:22:59"
  with_dragless_truck(() => {
    upload_all(trip_of(20, 8) + trip_of(20, 8, 13))
    enter([("08:05:00", 19_000), ("08:15:00", 22_000)])
    expect_truck_line("{moved} gross_kg=20500 load_kg=11500 margin_kg=615")
    upload_all(hills(20, "08:10:00", "08:13:00"))
    expect_truck_line("{moved} gross_kg=22000 load_kg=13000 margin_kg=660")
  })
}

test "a load from before a stop isn't shown for a later leg that has no weight" {
  (later, end, reason) = each(
    (hills(9, "08:12:00", "08:13:00"), "08:12:59", "too_short"),
    (flat(9, "08:12:00", "08:30:00"), "08:29:59", "too_steady"),
    (hills(9, "09:00:00", "09:15:00") + hills(40, "09:15:00", "09:30:00"), "09:29:59", "poor_fit"),
  )
  with_dragless_truck(() => {
    upload_all(trip_of(30, 8) + later)
    enter([("08:05:00", 29_000), (end, 9_000)])
    expect ask("LEGS ada")[1].contains(" no_weight={reason} ")
    expect_truck_line("empty_kg=9000 moved={end}")
  })
}

// What README.md says of a truck's line in TRUCKS, worked out from the text of its LEGS.
fn line_from_legs(truck: Str, empty_kg: Int) -> Text {
  var line = "{truck} empty_kg={empty_kg}"
  newest = ask("LEGS {truck}").get(1) else return line
  words = newest.words().list()
  line.add(" moved={words[1]}")
  if words[2].starts_with("gross_kg=") { line.add(" {words[2..5].join(" ")}") }
  line
}

test "after each reading, slip or withdrawal, TRUCKS has the top of each truck's LEGS" {
  set_time_limit(120s)
  var rng = random.new(each(0..10))

  // The names aren't in order, and each begins another.
  roster: List<(Text, Int)> = [("ada", 9_000), ("ada2", 7_000), ("ad", 12_000)]
  fleet_file = sender.fleet_file.replace("bo", "ada2").replace("cy", "ad")
  with_fleet(fleet_file, () => {
    for _ in 0..40 {
      truck = roster[rng.below(3)].0
      start_ms = midnight(days_ago: 1) + rng.below(10) * 300_000
      at = time.format(Moment.from_ms(start_ms))
      kg = 17_000 + rng.below(6_000)
      match rng.below(6) {
        0 | 1 => _ = ask("SCALE {truck} {at} {kg}")
        2 => _ = ask("UNSCALE {truck} {at}")
        else => {
          log = drive_exactly(Trip { start_ms, minutes: [1, 3, 4][rng.below(3)], mass_kg: kg })
          for batch in log.chunks(60) { expect upload(batch, truck) is some(:saved | :clashed) }
        }
      }

      listed = ask("TRUCKS")
      expect listed[0] == "OK 3"
      expect listed[1..] == roster.map(((name, empty_kg)) => line_from_legs(name, empty_kg))
    }
  })
}

test "while a report and a slip arrive, TRUCKS never mixes what came before with what came after" {
  bridge = Reading { ..cruising(yesterday_at("08:11:00")), is_braking: true }
  requests = ["TRUCKS", "SCALE ada 2027-02-28T08:05:00Z 19000", "TRUCKS"]
  moved = "ada empty_kg=9000 moved=2027-02-28T08:12:59.000Z"

  // The last leg is too short to weigh until the report joins it to the one before.
  fitted = "{moved} gross_kg=20000 load_kg=11000 margin_kg=600"
  corrected = "{moved} gross_kg=19000 load_kg=10000 margin_kg=570"
  with_dragless_truck(() => {
    upload_all(trip_of(20, 8) + hills(20, "08:12:00", "08:13:00"))
    for i in 0..3 { expect say("desk-{i}", "AUTH {token}") == "OK 0\n" }

    (replies, status) = simulate(
      only: [],
      () => tasks.all(
        () => tasks.map_index(3, i => say("desk-{i}", requests[i])),
        () => upload([bridge]),
      ),
    )

    expect replies[1] == "OK 0\n" and status == :saved
    for i in [0, 2] { expect [moved, fitted, corrected].has(replies[i].lines()[1]) }
    expect ask("TRUCKS")[1] == corrected
  })
}
