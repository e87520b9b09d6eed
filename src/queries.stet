// The questions that dispatchers and mechanics can ask, and the lines that answer them.
import time
import server/store
import ./fleet { Fleet, Truck }
import ./legs { Leg }
import ./state { database }

const legs_per_page = 100

pub type Query = trucks | legs(truck: Text, before_ms: Int)

pub data UnknownTruck {}

pub fn parse(line: [u8]) -> Query? {
  match (try line.utf8()).words().list() {
    ["TRUCKS"] => :trucks
    ["LEGS", truck] => :legs(truck, Int.max_value())
    ["LEGS", truck, before] => :legs(truck, (try time.parse(before)).ms())
    else => none
  }
}

pub fn answer(query: Query, trucks: Fleet) -> List<Text> {
  match query {
    :trucks => trucks.map((name, truck) => "{name} empty_kg={truck.empty_kg}")
    :legs(name, before_ms) => {
      truck = trucks.get(name) else fail UnknownTruck {}
      page = store.read_state(
        database.state(),
        state => state.legs_before(name, before_ms, legs_per_page),
      )
      page.map(leg => leg_line(leg, truck))
    }
  }
}

fn leg_line(leg: Leg, truck: Truck) -> Text {
  span = "{time.format(Moment.from_ms(leg.first))} {time.format(Moment.from_ms(leg.last))}"
  estimate = leg.weigh() catch reason { return "{span} no_weight={reason.name}" }
  load_kg = estimate.mass_kg - truck.empty_kg
  "{span} gross_kg={estimate.mass_kg} load_kg={load_kg} margin_kg={estimate.margin_kg}"
}
