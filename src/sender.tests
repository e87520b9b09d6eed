// The truck's side of the protocol, for tests.
import sha256
import ./readings { Reading }

pub const fleet_file = """
  \{
    "ada": \{"key": "the secret key of ada", "empty_kg": 9000, "drag_area_m2": 5.5},
    "bo": \{"key": "the secret key of bo", "empty_kg": 7000, "drag_area_m2": 5.5},
    "cy": \{"key": "the secret key of cy", "empty_kg": 12000, "drag_area_m2": 8}
  }
  """

pub fn fleet_of_one(truck: Str, empty_kg: Int, drag_area: Int) -> Text {
  details = "\"empty_kg\": {empty_kg}, \"drag_area_m2\": {drag_area}"
  "\{\"{truck}\": \{\"key\": \"the secret key of {truck}\", {details}}}"
}

pub fn sign(truck: Str, message: [u8]) -> List<u8> {
  concat([message, sha256.hmac("the secret key of {truck}", message).to_send()])
}

pub fn encode_readings(batch: [Reading]) -> List<u8> {
  var bytes = List<u8>()
  for reading in batch {
    bytes.put_be64(u64(reading.at))
    bytes.put_be32(u32.wrap(reading.force))
    bytes.put_be16(u16(reading.speed))
    bytes.put_be16(u16.wrap(reading.slope))
    bytes.push(if reading.is_braking { 1 } else { 0 })
  }

  bytes
}

pub fn encode_report(truck: Str, body: [u8]) -> List<u8> {
  sign(truck, concat(["TWR1", [u8(truck.size)], truck, body]))
}
