import codec
import json
import ./sender

fn test_fleet() -> Fleet { json.decode<Fleet>(sender.fleet_file) }

fn parse_hex(hex: Str) -> List<Reading>? {
  parse_readings(codec.from_hex(hex.replace(" ", "")) else panic("it isn't hex"))
}

test "a reading's fields are big-endian, and force and slope are signed" {
  reading = Reading { at: 1_000, force: -2, speed: 20_000, slope: -256, is_braking: true }
  expect parse_hex("00000000000003e8 fffffffe 4e20 ff00 01") == [reading]
}

test "a body that's empty, cut short or out of range is refused" {
  body = each(
    "",
    "00000000000003e8 00000000 0000 0000",
    "00000000000003e8 00000000 0000 0000 00 00",
    "ffffffffffffffff 00000000 0000 0000 00",
    "00000000000003e8 00030d41 0000 0000 00",
    "00000000000003e8 00000000 0000 0fa1 00",
    "00000000000003e8 00000000 0000 0000 02",
  )
  expect parse_hex(body) is none
}

test "readings arrive as they were sent" (first: Reading, rest: List<Reading>) {
  batch = [first] + rest
  expect parse_readings(sender.encode_readings(batch)) == batch
}

test "no bytes make the parsers panic" (bytes: List<u8>) {
  _ = authenticate(bytes, test_fleet())
  _ = authenticate(sender.sign("ada", concat([report_prefix, bytes])), test_fleet())
  _ = parse_readings(bytes)
}

test "a report is refused if any of its bytes was changed" {
  var bytes = sender.encode_report("ada", "body")
  expect authenticate(bytes, test_fleet()) is some(report)
    and report.name == "ada"
    and report.body == "body"

  bytes[each(0..44)] ^= 1
  expect authenticate(bytes, test_fleet()) is none
}

test "neither a stranger nor another truck can report for a truck" {
  expect authenticate(sender.encode_report("eve", "body"), test_fleet()) is none
  expect authenticate(sender.sign("bo", concat(["TWR1", [3], "adabody"])), test_fleet()) is none
}

test "nothing else that a truck's key has signed passes for a report" {
  message = concat([each("TWA1", "TWR2"), [3], "adabody"])
  expect authenticate(sender.sign("ada", message), test_fleet()) is none
}

test "a receipt names its report, is signed, and is the smaller of the two" (reading: Reading) {
  bytes = sender.encode_report("bo", sender.encode_readings([reading]))
  report = authenticate(bytes, test_fleet()) else panic("bo signed it")
  receipt = report.receipt(:try_again)
  expect receipt == sender.sign("bo", concat(["TWA1", [1], bytes.last_items(32)[..8]]))
  expect receipt.size < bytes.size
}
