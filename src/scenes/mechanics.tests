// What mechanics read, in RESISTANCE and DRAGGING.
import random
import server/scenarios { checkpoint }
import ../clients { ask, lasting_lines, lines_of, midnight, upload_all, upload_leg }
import ../driving { Trip, drive }
import ../logs { cruising, days_earlier, flat, harder_by, hills, starting_at, trip_of }
import ../main { with_dragless_truck, with_fleet, with_server }
import ../readings { Reading }
import ../sender

with scenarios

// **Daily figures.**

test "a leg with no weight hides no other driving from the mechanics" {
  with_server(() => {
    yesterday = midnight(days_ago: 1)
    upload_leg(midnight(days_ago: 2), 500, minutes: 1)
    upload_leg(yesterday, 60, minutes: 12)
    upload_all(drive(Trip { start_ms: yesterday + 3_600_000, minutes: 5, is_steady: true }))
    upload_leg(yesterday + 7_200_000, 100, minutes: 4)
    upload_leg(midnight(days_ago: 0), 90)
    expect ask("RESISTANCE ada") == [
      "OK 2",
      "2027-02-28 newtons_per_tonne=70 legs=2",
      "2027-03-01 newtons_per_tonne=90 legs=1",
    ]
    expect ask("RESISTANCE bo") == ["OK 0"]
    expect ask("DRAGGING") == ["OK 0"]
  })
}

test "a leg that runs past midnight counts toward the day on which it started" {
  with_server(() => {
    upload_leg(midnight(days_ago: 0) - 10_000, 80)
    expect ask("RESISTANCE ada") == ["OK 1", "2027-02-28 newtons_per_tonne=80 legs=1"]
  })
}

test "the last 30 days begin at a midnight" {
  with_server(() => {
    upload_leg(midnight(days_ago: 29), 80, truck: "ada")
    upload_leg(midnight(days_ago: 29) - 10_000, 80, truck: "bo")
    expect ask("RESISTANCE ada") == ["OK 1", "2027-01-31 newtons_per_tonne=80 legs=1"]
    expect ask("RESISTANCE bo") == ["OK 0"]
  })
}

// **Rising and raised.**

fn with_commas(figures: [Int]) -> Text { figures.map(figure => "{figure}").join(",") }

test "mechanics see the truck whose resistance keeps rising, and not the one whose load does" {
  set_time_limit(120s)
  with_server(() => {
    now = checkpoint().at
    for day in 0..9 {
      trip = Trip { start_ms: now - (9 - day) * 86_400_000, minutes: 8 }
      upload_all(drive(Trip { ..trip, newtons_per_tonne: F64(70 + 5 * day) }), "ada")
      upload_all(drive(Trip { ..trip, mass_kg: 10_000 + 3_000 * day }), "bo")
    }

    expect ask("DRAGGING") == ["OK 1", "ada rising newtons_per_tonne=68,74,79,84,89,94,99,104,109"]
    expect ask("RESISTANCE bo")[..2] == ["OK 9", "2027-02-20 newtons_per_tonne=58 legs=1"]
    expect ask("RESISTANCE eve") == ["ERR unknown_truck"]

    // The first of the days is now the 31st from the end.
    scenarios.move_clock(24h * 21)
    expect ask("RESISTANCE bo")[0] == "OK 8"
  })
}

test "mechanics see every truck with a stuck brake, and not the one that had a bad day" {
  set_time_limit(120s)
  with_server(() => {
    for day in 0..6 {
      upload_leg(midnight(days_ago: 6 - day), if day < 4 { 70 } else { 95 }, truck: "ada")
      upload_leg(midnight(days_ago: 6 - day), if day < 5 { 70 } else { 300 }, truck: "bo")

      // This one is driven with less drag than the fleet's file says, which shifts all its days.
      upload_leg(midnight(days_ago: 6 - day), if day < 3 { 100 } else { 200 }, truck: "cy")
    }

    expect ask("DRAGGING") == [
      "OK 2",
      "ada raised newtons_per_tonne=70,70,70,70,95,95",
      "cy raised newtons_per_tonne=69,69,69,169,169,169",
    ]
  })
}

test "mechanics see a leak that takes the whole month to show" {
  set_time_limit(120s)
  with_server(() => {
    figures = List.filled_by(30, day => 70 + day * 2 / 3)
    for day, figure in figures {
      morning = midnight(days_ago: 29 - day)
      upload_leg(morning, figure)

      // These moves in the yard give the month more legs than fit on a page.
      upload_all(List.filled_by(4, hour => cruising(morning + (hour + 1) * 3_600_000)))
    }

    expect ask("DRAGGING") == ["OK 1", "ada rising newtons_per_tonne={with_commas(figures)}"]
  })
}

test "mechanics see a leak that takes months to show" {
  set_time_limit(120s)
  with_server(() => {
    figures = List.filled_by(70, day => 70 + day / 2)
    for day, figure in figures { upload_leg(midnight(days_ago: 69 - day), figure) }

    expect ask("DRAGGING") == ["OK 1", "ada raised newtons_per_tonne={with_commas(figures)}"]
  })
}

test "mechanics see a leak on a truck that's driven once a week" {
  with_server(() => {
    for week in 0..6 {
      upload_leg(midnight(days_ago: 7 * (5 - week)), 70 + 15 * week)
    }

    expect ask("DRAGGING") == ["OK 1", "ada raised newtons_per_tonne=70,85,100,115,130,145"]
  })
}

test "mechanics see a brake that binds only after the best quarter hour" {
  set_time_limit(120s)
  with_dragless_truck(() => {
    for day in 0..9 {
      warm = harder_by(200 * day, flat(20, "08:15:00", "10:30:00"))
      upload_all(days_earlier(8 - day, hills(20, "08:00:00", "08:15:00") + warm))
    }

    lines = lasting_lines("LEGS ada")
    expect lines.count(line => line.ends_with(" gross_kg=20000 load_kg=11000 margin_kg=600")) == 9
    expect lasting_lines("DRAGGING")
      == ["ada rising newtons_per_tonne=70,79,88,97,106,115,124,133,142"]

    upload_all(hills(20, "12:00:00", "12:20:00"))
    expect lasting_lines("RESISTANCE ada")[8] == "2027-02-28 newtons_per_tonne=134 legs=2"
  })
}

test "a brake that has been stuck for over a month is shown until it's repaired" {
  set_time_limit(120s)
  with_server(() => {
    figures = List.filled(15, 70) + List.filled(35, 140)
    for day, figure in figures { upload_leg(midnight(days_ago: 51 - day), figure) }

    expect ask("DRAGGING") == ["OK 1", "ada raised newtons_per_tonne={with_commas(figures)}"]

    for days_ago in [1, 0] { upload_leg(midnight(days_ago), 70) }
    expect ask("DRAGGING") == ["OK 0"]
  })
}

test "a truck's line has just its latest 30 figures, if they show the fault" {
  with_server(() => {
    figures = List.filled(33, 70) + [95, 95]
    for day, figure in figures { upload_leg(midnight(days_ago: 34 - day), figure) }

    expect ask("DRAGGING") == ["OK 1", "ada raised newtons_per_tonne={with_commas(figures[5..])}"]
  })
}

test "DRAGGING looks back 365 days" {
  with_server(() => {
    for day, figure in [70, 70, 70, 95, 95, 95] {
      upload_leg(midnight(days_ago: 364 - day), figure, truck: "ada")
      upload_leg(midnight(days_ago: 365 - day), figure, truck: "bo")
    }

    expect ask("DRAGGING") == ["OK 1", "ada raised newtons_per_tonne=70,70,70,95,95,95"]
  })
}

test "a fault from the past year is shown, however slowly it grew and however seldom the truck ran" {
  set_time_limit(120s)
  var rng = random.new(each(0..20))
  (healthy, failing, failed) = (15 + rng.below(10), rng.below(60), 2 + rng.below(40))
  figures = List.filled(healthy, 70)
    + List.filled_by(failing, day => 70 + 25 * day / failing)
    + List.filled(failed, 95)
  period = figures.size + rng.below(366 - figures.size)
  days_driven = rng.sample(List.filled_by(period, days_ago => days_ago), figures.size).sorted()

  with_server(() => {
    for day, days_ago in days_driven.reversed() { upload_leg(midnight(days_ago), figures[day]) }

    reply = ask("DRAGGING")
    expect reply[0] == "OK 1" and reply[1].starts_with("ada ") and reply[1].ends_with(",95,95")
  })
}

// **Unmeasured.**

test "a truck that drives only flat roads is unmeasured from its sixth day, until it's weighed" {
  flat_day = flat(20, "08:00:00", "08:10:00") + flat(20, "09:00:00", "09:10:00")
  with_dragless_truck(() => {
    for days in 0..5 { upload_all(days_earlier(days, flat_day)) }
    expect lasting_lines("DRAGGING") == []

    upload_all(days_earlier(5, flat_day))
    expect lasting_lines("DRAGGING") == ["ada unmeasured days=6"]
    expect lasting_lines("RESISTANCE ada") == []

    upload_all(trip_of(20, 10))
    expect lasting_lines("DRAGGING") == []
  })
}

test "a truck whose brake flag sticks on is unmeasured, unless it was already dragging" {
  (newtons, line) =
    each((0, "ada unmeasured days=7"), (2_000, "ada raised newtons_per_tonne=70,70,70,70,170,170"))
  with_dragless_truck(() => {
    for day in 1..=13 {
      trip = harder_by(if day is 5 | 6 { newtons } else { 0 }, trip_of(20, 8))
      upload_all(days_earlier(13 - day, trip.map(one => Reading { ..one, is_braking: day > 6 })))
    }

    expect lasting_lines("DRAGGING") == [line]
  })
}

test "a truck has driven only on the days on which it began a leg" {
  with_dragless_truck(() => {
    for (days, lines) in [([12, 10, 8], List<Text>()), ([6, 4, 2], ["ada unmeasured days=6"])] {
      // Each leg runs from 23:55 to 00:05.
      for days_ago in days {
        upload_all(starting_at(midnight(days_ago - 1) - 300_000, flat(20, "08:00:00", "08:10:00")))
      }

      expect lasting_lines("DRAGGING") == lines
    }
  })
}

// Gives a healthy truck legs on some recent days, and on some at the far edge of DRAGGING's year.
// Returns how many days of that year it drove on after the last that it was weighed on.
fn drive_some_days(edit rng: random.Rng, truck: Str) -> Int {
  var driven = List<Int>(), last_weighed = 365
  for days_ago in rng.sample([1, 2, 3, 4, 5, 9, 40, 200, 363, 364, 365, 366], 4 + rng.below(9)) {
    driven.push(days_ago)

    // A move in the yard may come before or after a weighed leg, or be all that the day has.
    times = rng.sample([0, 7_200_000, 86_000_000], 1 + rng.below(3))
    upload_all(times.map(ms => cruising(midnight(days_ago) + ms)), truck)
    if rng.chance(0.15) {
      upload_leg(midnight(days_ago) + 3_600_000, 70, truck: truck)
      last_weighed = min(last_weighed, days_ago)
    }
  }

  driven.count(days_ago => days_ago < last_weighed)
}

test "DRAGGING has each truck that drove on six days of the year since it was measured, in order" {
  set_time_limit(120s)
  var rng = random.new(each(0..30)), expected = List<Text>()
  with_fleet(sender.fleet_file.replace("bo", "zed"), () => {
    for truck in ["ada", "zed", "cy"] {
      days = drive_some_days(edit rng, truck)
      if days >= 6 { expected.push("{truck} unmeasured days={days}") }
    }

    expect lines_of("DRAGGING") == expected
  })
}
