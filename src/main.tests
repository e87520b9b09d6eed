// Starts the real main for a scene, on a simulated network, disk and clock. The scenes are in
// scenes/, by subject, but for the one here of a shutdown.
import server/scenarios { checkpoint, send_sigterm, write_bytes }
import ./clients { token }
import ./sender

with scenarios

pub fn with_server(scenario: fn()) { with_fleet(sender.fleet_file, scenario) }

// Ada has no air drag here, so `flat` and `hills` give round answers.
pub fn with_dragless_truck(scenario: fn()) {
  with_fleet(sender.fleet_file.replace("5.5", "0"), scenario)
}

pub fn with_fleet(fleet_file: Str, scenario: fn()) {
  scenarios.run(
    main,
    settings: [
      "TOKENS=dana:{token}",
      "--trucks=127.0.0.1:8091",
      "--desk=127.0.0.1:8090",
      "--fleet=fleet.json",
      "--data=data",
    ],
    files: [("fleet.json", fleet_file)],
    scenario,
  )
}

test "a shutdown is clean, and doesn't wait for an idle client" {
  with_server(() => {
    expect write_bytes("desk", "AUTH {token}\n", 1s).bytes() == "OK 0\n"
    since = checkpoint()
    send_sigterm()
    expect since.exit_codes() == [0] and checkpoint().at - since.at < 1_000
  })
}
