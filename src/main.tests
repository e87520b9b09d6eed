// Starts the real main for a scene, on a simulated network, disk and clock. The scenes are in
// scenes/, by subject, but for the one here of a shutdown.
import server/scenarios { checkpoint, send_sigterm, write_bytes }
import ./clients { ask, midnight, token, upload_leg }
import ./logs { at_speed, by_turns, flat, hills }
import ./sender
import ./scenes/legs { expect_lines, trips_with_twitch }

with scenarios

pub fn with_server(scenario: fn()) { with_fleet(sender.fleet_file, scenario) }

// Ada has no air drag here, so `flat` and `hills` give round answers.
pub fn with_dragless_truck(scenario: fn()) {
  with_fleet(sender.fleet_file.replace("5.5", "0"), scenario)
}

pub fn with_fleet(fleet_file: Str, scenario: fn()) {
  scenarios.run(
    main,
    settings: [
      "TOKENS=dana:{token}",
      "--trucks=127.0.0.1:8091",
      "--desk=127.0.0.1:8090",
      "--fleet=fleet.json",
      "--data=data",
    ],
    files: [("fleet.json", fleet_file)],
    scenario,
  )
}

test "a shutdown is clean, and doesn't wait for an idle client" {
  with_server(() => {
    expect write_bytes("desk", "AUTH {token}\n", 1s).bytes() == "OK 0\n"
    since = checkpoint()
    send_sigterm()
    expect since.exit_codes() == [0] and checkpoint().at - since.at < 1_000
  })
}

// This isn't wanted. If a change improves on it, change README.md too.
test "known limit: one bad shift that runs past midnight counts as two bad days" {
  with_server(() => {
    for day in 0..5 {
      for hour in [20, 22, 24, 26] {
        upload_leg(midnight(days_ago: 5 - day) + hour * 3_600_000, if day < 4 { 70 } else { 130 })
      }
    }

    expect ask("DRAGGING") == ["OK 1", "ada raised newtons_per_tonne=70,70,70,70,100,130"]
  })
}

test "known limit: a stray reading at 2 m/s hides a cargo stop" {
  expect_lines(trips_with_twitch(2_000), [
    "08:00:00 09:08:29 gross_kg=23390 load_kg=14390 margin_kg=1472",
    "2027-02-28 newtons_per_tonne=70 legs=1",
  ])
}

test "known limit: two minutes of crawling start a new leg" {
  crawl = at_speed(1_999, flat(20, "08:10:00", "08:12:00"))
  expect_lines(hills(20, "08:00:00", "08:10:00") + crawl + flat(20, "08:12:00", "08:30:00"), [
    "08:12:00 08:29:59 no_weight=too_steady",
    "08:00:00 08:09:59 gross_kg=20000 load_kg=11000 margin_kg=600",
    "2027-02-28 newtons_per_tonne=70 legs=1",
  ])
}

test "known limit: resistance that changes with the slope inside parts passes for weight" {
  // Twenty tonnes, at 170 N a tonne on each climb and 70 on each descent.
  expect_lines(by_turns((300, 9_280), (-300, -4_480), "08:00:00", "08:10:00"), [
    "08:00:00 08:09:59 gross_kg=23401 load_kg=14401 margin_kg=703",
    "2027-02-28 newtons_per_tonne=103 legs=1",
  ])
}
