// The trucks that the server knows, as the operator's file lists them.
import json { Json }
import sha256

const name_characters = ascii_set_where(c => c is 'a'..='z' | 'A'..='Z' | '0'..='9' | '-' | '_')

pub type Name = Text
  where 1 <= it.size <= 32 and it.bytes.all(c => name_characters.has(c)),
    "must be 1 to 32 letters, digits, dashes or underscores"

type Key = Text where it.size >= 16, "must have at least 16 characters"

pub type Kilograms = Int where 500 <= it <= 200_000

// The drag coefficient times the frontal area, in square meters.
pub type DragArea = F64 where 0.0 <= it <= 20.0

pub type Truck { key: Key, pub readonly empty_kg: Kilograms, pub readonly drag_area_m2: DragArea }
pub Truck is Json

pub type Fleet = Map<Name, Truck>

// Each truck's empty weight. The desk is given this and not the Fleet, so it has no key to leak.
pub type Roster = Map<Name, Kilograms>

pub fn roster(trucks: Fleet) -> Roster {
  Map.of_pairs(trucks.map((name, truck) => (name, truck.empty_kg)))
}

// Only this truck and the server can make its signatures.
pub fn Truck.signature(self, message: [u8]) -> sha256.Mac { sha256.hmac(@key, message) }

pub spec fn Truck.has_signed(self, message: [u8], signature: [u8]) -> Bool {
  signature == sha256.hmac_of(@key, message)
}
