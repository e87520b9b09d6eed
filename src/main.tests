// These tests run the real main on a simulated network, disk and clock.
import server/scenarios { checkpoint, set_disk_fault, udp_connect_to, write_bytes }
import ./datagram { Status }
import ./readings { Reading }
import ./sender

with scenarios

fn with_server(scenario: fn()) {
  scenarios.run(
    main,
    settings: ["--trucks", "127.0.0.1:8090", "--fleet", "fleet.json", "--data", "data"],
    files: [("fleet.json", sender.fleet_file)],
    scenario,
  )
}

// Sends a datagram from the named socket, and returns the answer, which is empty if none came.
fn exchange(socket: Str, bytes: [u8]) -> List<u8> {
  udp_connect_to(socket, 8090)
  write_bytes(socket, bytes, 10s).bytes()
}

fn upload_body(body: [u8], truck: Str = "ada", socket: Str = "radio") -> Status? {
  code = try exchange(socket, sender.encode_report(truck, body)).get(4)
  Status.all.first_where(status => status.code == code)
}

fn upload(batch: [Reading], truck: Str = "ada", socket: Str = "radio") -> Status? {
  upload_body(sender.encode_readings(batch), truck, socket)
}

fn cruising(at: Int) -> Reading {
  Reading { at, force: 3_000, speed: 20_000, slope: 0, is_braking: false }
}

test "a receipt says whether the readings were saved" {
  with_server(() => {
    now = checkpoint().at
    expect upload([cruising(0), cruising(now + 299_000)]) == :saved
    expect upload([cruising(now), cruising(now + 310_000)]) == :in_the_future
    expect upload_body("short") == :invalid

    set_disk_fault(:full)
    expect upload([cruising(now)]) == :try_again
  })
}

test "a datagram that isn't a report gets no answer" {
  with_server(() => {
    for bytes in ["hello", "TWR1", "TWR1~ada", "TWA1\0"] {
      expect exchange("radio", bytes).is_empty()
    }
  })
}
