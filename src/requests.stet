// What dispatchers and mechanics can ask for. The changes to slips are made here, and queries.stet
// answers the requests that only read.
import time
import server/rules
import server/saved_state
import server/store
import ./fleet { Roster }
import ./queries
import ./slips { Slip }
import ./state { database }

pub type Request = trucks | dragging | for_truck(name: Text, TruckRequest)

pub type TruckRequest =
  | legs(before_ms: Int)
  | resistance
  | scales(before_ms: Int)
  | change(SlipChange)

pub type SlipChange = scale(at_ms: Int, kg: Int) | unscale(at_ms: Int)

pub data UnknownTruck {}

pub fn Request.changes_slips(self) -> Bool { self is :for_truck(_, :change(_)) }

pub fn parse(line: [u8]) -> Request? {
  match (try line.utf8()).words().list() {
    ["TRUCKS"] => :trucks
    ["DRAGGING"] => :dragging
    ["LEGS", truck] => :for_truck(truck, :legs(Int.max_value()))
    ["LEGS", truck, before] => :for_truck(truck, :legs(try parse_page_end(before)))
    ["RESISTANCE", truck] => :for_truck(truck, :resistance)
    ["SCALES", truck] => :for_truck(truck, :scales(Int.max_value()))
    ["SCALES", truck, before] => :for_truck(truck, :scales(try parse_page_end(before)))

    // A weight that's too large for an Int is out of range, and not malformed.
    ["SCALE", truck, at, kg] =>
      :for_truck(truck, :change(:scale(try parse_slip_time(at), try kg.bytes.parse_size_clamped())))
    ["UNSCALE", truck, at] => :for_truck(truck, :change(:unscale(try parse_slip_time(at))))
    else => none
  }
}

// This rounds up, so that a page has all that's before the time, by however little.
fn parse_page_end(text: Str) -> Int? { (try time.parse(text)).micros().ceil_div(1_000) }

fn parse_slip_time(text: Str) -> Int? { (try time.parse(text)).ms() }

// Returns the lines of the reply.
pub fn answer(request: Request, trucks: Roster, staff_name: Str) -> List<Text> {
  // Legs that can't be read are never passed over, as if the truck hadn't been driven.
  claim if store.read_state failed _ { fails }

  // **Slips.** A change is confirmed only once the store has synced it, and it's the one asked for.
  claim if succeeds and request is :for_truck(_, :change(_)) {
    saved_state.Database.change returned _
  }

  claim if succeeds and request is :for_truck(_, :change(:scale(_, _))) {
    state.State.add_slip returned _
  }

  claim if succeeds and request is :for_truck(_, :change(:unscale(_))) {
    state.State.remove_slip returned _
  }

  claim before state.State.add_slip(_, truck, added) {
    request == :for_truck(truck, :change(:scale(added.at, added.kg))) and added.by == staff_name
  }

  claim before state.State.remove_slip(_, truck, at) {
    request == :for_truck(truck, :change(:unscale(at)))
  }

  match request {
    :trucks => queries.truck_lines(trucks)
    :dragging => queries.dragging_lines(trucks)
    :for_truck(name, asked) => {
      empty_kg = trucks.get(name) else fail UnknownTruck {}
      match asked {
        :legs(before_ms) => queries.leg_lines(name, empty_kg, before_ms)
        :resistance => queries.resistance_lines(name)
        :scales(before_ms) => queries.slip_lines(name, before_ms)
        :change(change) => {
          change_slip(name, change, staff_name)
          []
        }
      }
    }
  }
}

fn change_slip(truck: Str, change: SlipChange, staff_name: Str) {
  match change {
    :scale(at_ms, kg) => {
      slip = Slip.checked(at_ms, kg, staff_name, Clock.now())
      database.change(rules.no_caller(), (state, _) => state.add_slip(truck, slip))
    }
    :unscale(at_ms) =>
      database.change(rules.no_caller(), (state, _) => state.remove_slip(truck, at_ms))
  }
}
