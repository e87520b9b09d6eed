// Loads the built server with a whole fleet's backlog at once, in the largest reports and with the
// largest values, newest first. It then kills the server, and checks that every leg was kept.
import exec
import io
import net
import settings
import sha256
import tasks

const truck_count = 200
const reports_per_truck = 50
const readings_per_report = 66
const key = "a key only for this test"
const token = "a-token-only-for-this-test"

fn name(truck: Int) -> Text { truck.zero_pad(32) }

// Truck 0 sends a reading every millisecond, which is as many as a window can hold.
fn report(truck: Int, number: Int) -> List<u8> {
  var bytes = concat(["TWR1", [32], name(truck)])
  for i in number * readings_per_report..(number + 1) * readings_per_report {
    bytes.put_be64(u64(if truck == 0 { i } else { i * 1_000 }))
    bytes.put_be32(200_000)
    bytes.put_be16(65_535)
    bytes.put_be16(4_000)
    bytes.push(0)
  }

  concat([bytes, sha256.hmac(key, bytes).to_send()])
}

fn upload(port: net.Port, bytes: [u8]) {
  :ok(socket) = Udp.connect("127.0.0.1", port) else panic("there's no socket")
  for _ in 0..30 {
    _ = Udp.write(socket, bytes)
    var receipt = List<u8>()
    _ = tasks.limit_waits(2s, () => Udp.receive(socket, edit receipt, 64))
    if receipt.starts_with("TWA1\0") { return }
  }

  panic("a report was never confirmed")
}

fn start_server(port: net.Port) -> exec.Child {
  program = Env.get("PROGRAM") else panic("PROGRAM isn't set")
  command = exec.any_program("env", [
    "TOKENS=dana:{token}",
    copy Str(program),
    "--trucks=127.0.0.1:{port}",
    "--desk=127.0.0.1:{port}",
    "--fleet=fleet.json",
    "--data=data",
  ])
  :started(server) = exec.start(command, exec.Start { output: :pipe, error: :inherit })
    else panic("the server didn't start")
  if Exec.stream(server, :output)?.next() is none { panic("the server didn't start") }
  server
}

fn check_leg(port: net.Port, truck: Int) {
  ending = if truck == 0 {
    "00:03.299Z no_weight=too_short"
  } else {
    "54:59.000Z no_weight=too_steady"
  }

  expected = "OK 0\nOK 1\n1970-01-01T00:00:00.000Z 1970-01-01T00:{ending}\n"
  desk = net.connect("127.0.0.1", port)
  desk.add("AUTH {token}\nLEGS {name(truck)}\n".bytes)
  var reply = ""
  while reply.count("\n") < 3 { reply.add((desk.next() else break).utf8_lossy()) }
  if reply != expected { panic("a truck's legs are wrong") }
}

fn main() {
  port = settings.port("PORT") else panic("PORT isn't set")
  details = "\{\"key\": \"{key}\", \"empty_kg\": 9000, \"drag_area_m2\": 20}"
  entries = List.filled_by(truck_count, truck => "\"{name(truck)}\": {details}")
  io.save("fleet.json", "\{{entries.join(",")}}")

  loaded = start_server(port)
  _ = tasks.map_index(truck_count, truck => {
    for number in reverse 0..reports_per_truck { upload(port, report(truck, number)) }
  })

  _ = exec.stop(loaded, :kill, 10s)

  restarted = start_server(port)
  for truck in 0..truck_count { check_leg(port, truck) }
  if exec.stop(restarted, :term, 10s) is not :exited(0) { panic("the server didn't stop cleanly") }
}
