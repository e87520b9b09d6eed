// The datagrams that trucks send, and the receipts that answer them. README.md has the layout.
import cursor
import ./readings { Force, Instant, Reading, Slope }

pub const max_size = 1_200

const report_prefix = "TWR1"
const receipt_prefix = "TWA1"

pub data Report { truck: Str, body: [u8] }

pub table Status | code: u8 {
  saved          | 0
  try_again      | 1
  invalid        | 2
  in_the_future  | 3
}

// Returns none for a datagram that isn't a report.
pub fn parse_report(bytes: [u8]) -> Report? {
  rest = try bytes.strip_prefix(report_prefix)
  name_end = 1 + Int(try rest.first())
  truck = try (try rest.slice(1, name_end)).utf8()
  Report { truck, body: rest[name_end..] }
}

type OutOfRange {}

fn read_reading(edit input: cursor.Cursor) -> Reading {
  Reading {
    at: Instant.of(input.be64()) else fail OutOfRange {},
    force: Force.of(i32.wrap(input.be32())) else fail OutOfRange {},
    speed: input.be16(),
    slope: Slope.of(i16.wrap(input.be16())) else fail OutOfRange {},
    is_braking: match input.u8() {
      0 => false
      1 => true
      else => fail OutOfRange {}
    },
  }
}

// Returns none unless the body is one or more whole readings, each with its values in range.
pub fn parse_readings(body: [u8]) -> List<Reading>? {
  var input = cursor.new(body), batch = List<Reading>()
  loop {
    batch.push(read_reading(edit input) catch _ { return none })
    if input.is_at_end() { return batch }
  }
}

pub fn receipt(status: Status) -> List<u8> { concat([receipt_prefix, [status.code]]) }
