// What trucks and staff do in a scene, which runs the real main on a simulated network, disk and
// clock. A request or a report is Ada's unless it names another truck.
import server/scenarios { checkpoint, power_loss, start, udp_connect_to, write_bytes }
import ./datagram { Status }
import ./driving { Trip, drive_exactly }
import ./readings { Reading }
import ./sender

pub const token = "0123456789abcdef0123"  // Dana's
pub const colleague_token = "a-colleague's-own-token"

// A scene's today is 2027-03-01.
pub fn midnight(days_ago: Int) -> Int { (checkpoint().at / 86_400_000 - days_ago) * 86_400_000 }

pub fn crash_and_restart() {
  power_loss()
  start([])
}

// Sends a datagram from the named socket, and returns the answer, which is empty if none came.
pub fn exchange(socket: Str, bytes: [u8]) -> List<u8> {
  udp_connect_to(socket, 8091)
  write_bytes(socket, bytes, 10s).bytes()
}

// Returns the receipt's status, or none if there was no receipt.
pub fn upload_body(body: [u8], truck: Str = "ada", socket: Str = "radio") -> Status? {
  code = try exchange(socket, sender.encode_report(truck, body)).get(4)

  // These are in the order of README.md's numbers, so the server's own codes aren't trusted.
  statuses: [Status] = [:saved, :try_again, :invalid, :in_the_future, :clashed]
  statuses[code]
}

pub fn upload(batch: [Reading], truck: Str = "ada", socket: Str = "radio") -> Status? {
  upload_body(sender.encode_readings(batch), truck, socket)
}

pub fn upload_all(log: [Reading], truck: Str = "ada") {
  for batch in log.chunks(60) { expect upload(batch, truck) == :saved }
}

// Sends a leg of 20 tonnes, whose resistance is exactly this.
pub fn upload_leg(start_ms: Int, resistance: Int, minutes: Int = 4, truck: Str = "ada") {
  upload_all(drive_exactly(Trip { start_ms, minutes, newtons_per_tonne: F64(resistance) }), truck)
}

// Sends a line on the named connection, which stays open, and returns the whole reply.
pub fn say(connection: Str, line: Str) -> Text {
  write_bytes(connection, "{line}\n", 10s).bytes().utf8_lossy()
}

// Signs in on a new connection, and returns every line of the reply, just as it was sent.
pub fn ask(request: Str) -> List<Text> {
  expect say("desk", "AUTH {token}\r") == "OK 0\n"
  reply = say("desk", "{request}\r")
  scenarios.close("desk")
  reply.lines().map(line => "{line}")
}

// The lines after `OK n`, with each of yesterday's times shortened, as in "08:05:00".
pub fn lines_of(request: Str) -> List<Text> { shorten(ask(request)) }

// The same, for a reply that a crash doesn't change.
pub fn lasting_lines(request: Str) -> List<Text> { lasting_lines_of_all([request]) }

pub fn lasting_lines_of_all(requests: [Str]) -> List<Text> {
  replies = requests.map(request => ask(request))
  crash_and_restart()
  expect requests.map(request => ask(request)) == replies
  replies.flat_map(reply => shorten(reply))
}

fn shorten(reply: [Text]) -> List<Text> {
  expect reply[0] == "OK {reply.size - 1}"
  reply[1..].map(line => line.replace("2027-02-28T", "").replace(".000Z", ""))
}

// These take times of yesterday's, such as "08:05:00".
pub fn scale(clock: Str, kg: Int) -> List<Text> { ask("SCALE ada 2027-02-28T{clock}Z {kg}") }

pub fn unscale(clock: Str) -> List<Text> { ask("UNSCALE ada 2027-02-28T{clock}Z") }

pub fn enter(slips: [(Text, Int)]) {
  for (clock, kg) in slips { expect scale(clock, kg) == ["OK 0"] }
}

pub fn slip_statuses() -> List<Text> {
  lasting_lines("SCALES ada").map(line => "{line.cut_last('=').1 else panic("it has no status")}")
}

// The other trucks haven't moved, so their lines have to stay bare.
pub fn expect_truck_line(fields: Str) {
  expect lasting_lines("TRUCKS") == ["ada {fields}", "bo empty_kg=7000", "cy empty_kg=12000"]
}
