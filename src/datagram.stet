// The datagrams that trucks send, and the receipts that answer them. README.md has the layout.
import cursor
import ./fleet { Fleet, Truck }
import ./readings { Force, Instant, Reading, Slope }

pub const max_size = 1_200

const report_prefix = "TWR1"
const receipt_prefix = "TWA1"
const signature_size = 32
const report_id_size = 8

// A datagram that was signed by the truck that it names. Only `authenticate` makes one.
pub type Report {
  pub readonly name: Str,
  pub readonly truck: Truck,
  pub readonly body: [u8],
  id: [u8],
}

pub table Status | code: u8 {
  saved          | 0
  try_again      | 1
  invalid        | 2
  in_the_future  | 3
  clashed        | 4
}

// Returns none for a datagram that isn't a report from one of the fleet's trucks.
pub fn authenticate(bytes: [u8], trucks: Fleet) -> Report? {
  // **Signatures.** The named truck's key signed every byte of the name and the body.
  claim if result is some(report) {
    trucks.get(report.name) is some(truck)
      and identical(report.truck, truck)
      and bytes.size == 5 + report.name.size + report.body.size + 32
      and report.name == bytes[5..5 + report.name.size]
      and report.body == bytes[5 + report.name.size..bytes.size - 32]
      and truck.has_signed(bytes[..bytes.size - 32], bytes[bytes.size - 32..])
  }

  signed = try bytes.slice(0, bytes.size - signature_size)
  signature = bytes[signed.size..]
  rest = try signed.strip_prefix(report_prefix)
  name_end = 1 + Int(try rest.first())
  name = try (try rest.slice(1, name_end)).utf8()
  truck = try trucks.get(name)
  if not truck.signature(signed).matches(signature) { return none }
  Report { name, body: rest[name_end..], truck, id: signature[..report_id_size] }
}

type OutOfRange {}

fn read_reading(edit input: cursor.Cursor) -> Reading {
  claim if succeeds {
    (old input.rest).size >= 17
      and input.rest == (old input.rest)[17..]
      and result.is_braking == ((old input.rest)[16] != 0)
  }

  Reading {
    at: Instant.of(input.be64()) else fail OutOfRange {},
    force: Force.of(i32.wrap(input.be32())) else fail OutOfRange {},
    speed: input.be16(),
    slope: Slope.of(i16.wrap(input.be16())) else fail OutOfRange {},
    is_braking: match input.u8() {
      0 => false
      1 => true
      else => fail OutOfRange {}
    },
  }
}

// Returns none unless the body is one or more whole readings, each with its values in range.
pub fn parse_readings(body: [u8]) -> List<Reading>? {
  // **Brakes.** No reading is left out, and each is marked as braking unless its last byte is 0.
  claim if result is some(parsed) {
    body.size == 17 * parsed.size
      and every i, reading in parsed { reading.is_braking == (body[17 * i + 16] != 0) }
  }

  var input = cursor.new(body), batch = List<Reading>()
  loop {
    invariant 17 * batch.size <= body.size and input.rest == body[17 * batch.size..]

    batch.push(read_reading(edit input) catch _ { return none })
    if input.is_at_end() { return batch }
  }
}

// A receipt is smaller than any valid report, so replaying reports under a forged address can't
// amplify a flood.
pub fn Report.receipt(self, status: Status) -> List<u8> {
  message = concat([receipt_prefix, [status.code], @id])
  concat([message, @truck.signature(message).to_send()])
}
