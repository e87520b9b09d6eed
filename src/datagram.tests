import codec
import ./sender

fn parse_hex(hex: Str) -> List<Reading>? {
  parse_readings(codec.from_hex(hex.replace(" ", "")) else panic("it isn't hex"))
}

test "a reading's fields are big-endian, and force and slope are signed" {
  reading = Reading { at: 1_000, force: -2, speed: 20_000, slope: -256, is_braking: true }
  expect parse_hex("00000000000003e8 fffffffe 4e20 ff00 01") == [reading]
}

test "a body that's empty, cut short or out of range is refused" {
  body = each(
    "",
    "00000000000003e8 00000000 0000 0000",
    "00000000000003e8 00000000 0000 0000 00 00",
    "ffffffffffffffff 00000000 0000 0000 00",
    "00000000000003e8 00030d41 0000 0000 00",
    "00000000000003e8 00000000 0000 0fa1 00",
    "00000000000003e8 00000000 0000 0000 02",
  )
  expect parse_hex(body) is none
}

test "readings arrive as they were sent" (first: Reading, rest: List<Reading>) {
  batch = [first] + rest
  expect parse_readings(sender.encode_readings(batch)) == batch
}

test "no bytes make the parsers panic" (bytes: List<u8>) {
  _ = parse_report(concat([report_prefix, bytes]))
  _ = parse_readings(bytes)
}
