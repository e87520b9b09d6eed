// The truck's side of the protocol, for tests.
import ./readings { Reading }

pub fn encode_readings(batch: [Reading]) -> List<u8> {
  var bytes = List<u8>()
  for reading in batch {
    bytes.put_be64(u64(reading.at))
    bytes.put_be32(u32.wrap(reading.force))
    bytes.put_be16(u16(reading.speed))
    bytes.put_be16(u16.wrap(reading.slope))
    bytes.push(if reading.is_braking { 1 } else { 0 })
  }

  bytes
}

pub fn encode_report(truck: Str, body: [u8]) -> List<u8> {
  concat(["TWR1", [u8(truck.size)], truck, body])
}
