// The requests that dispatchers and mechanics can make, and the lines that answer them.
import time
import server/rules
import server/saved_state
import server/store
import ./correction { Weight }
import ./fleet { Kilograms, Roster }
import ./slips { Slip }
import ./state { LastLoad, ScaledLeg, database }
import ./trend { History }

const legs_per_page = 100
const slips_per_page = 100
const days_shown = 30    // by RESISTANCE
const days_judged = 365  // by DRAGGING

pub type Query =
  | trucks
  | legs(truck: Text, before_ms: Int)
  | resistance(truck: Text)
  | dragging
  | scales(truck: Text, before_ms: Int)
  | scale(truck: Text, at_ms: Int, kg: Int)
  | unscale(truck: Text, at_ms: Int)

pub data UnknownTruck {}

pub fn parse(line: [u8]) -> Query? {
  match (try line.utf8()).words().list() {
    ["TRUCKS"] => :trucks
    ["LEGS", truck] => :legs(truck, Int.max_value())
    ["LEGS", truck, before] => :legs(truck, try parse_page_end(before))
    ["RESISTANCE", truck] => :resistance(truck)
    ["DRAGGING"] => :dragging
    ["SCALES", truck] => :scales(truck, Int.max_value())
    ["SCALES", truck, before] => :scales(truck, try parse_page_end(before))

    // A weight that's too large for an Int is out of range, and not malformed.
    ["SCALE", truck, at, kg] =>
      :scale(truck, (try time.parse(at)).ms(), try kg.bytes.parse_size_clamped())
    ["UNSCALE", truck, at] => :unscale(truck, (try time.parse(at)).ms())
    else => none
  }
}

// This rounds up, so that a page has all that's before the time, by however little.
fn parse_page_end(text: Str) -> Int? { (try time.parse(text)).micros().ceil_div(1_000) }

pub fn answer(query: Query, trucks: Roster, staff_name: Str) -> List<Text> {
  // Legs that can't be read are never passed over, as if the truck hadn't been driven.
  claim if store.read_state failed _ { fails }

  // **Slips.** A change is confirmed only once the store has synced it, and it's the one asked for.
  claim if succeeds and query is :scale(_, _, _) | :unscale(_, _) {
    saved_state.Database.change returned _
  }

  claim if succeeds and query is :scale(_, _, _) { state.State.add_slip returned _ }
  claim if succeeds and query is :unscale(_, _) { state.State.remove_slip returned _ }
  claim before state.State.add_slip(_, truck, added) {
    query == :scale(truck, added.at, added.kg) and added.by == staff_name
  }

  claim before state.State.remove_slip(_, truck, at) { query == :unscale(truck, at) }

  match query {
    :trucks => {
      // The list is of one moment, but each truck has its own read, so that reports needn't wait.
      snapshot = database.state()
      trucks.map((name, empty_kg) => {
        truck_line(name, empty_kg, store.read_state(copy snapshot, state => state.last_load(name)))
      })
    }
    :legs(name, before_ms) => {
      empty_kg = trucks.get(name) else fail UnknownTruck {}
      page = store.read_state(
        database.state(),
        state => state.scaled_legs_before(name, before_ms, legs_per_page),
      )
      page.map(scaled => leg_line(scaled, empty_kg))
    }
    :resistance(name) => {
      if not trucks.has(name) { fail UnknownTruck {} }
      history_of(name, days_shown).measured
        .map(day => "{day.date} newtons_per_tonne={day.resistance} legs={day.legs}")
    }
    :dragging =>
      trucks.keys().filter_map(name => dragging_line(name, history_of(name, days_judged)))
    :scales(name, before_ms) => {
      if not trucks.has(name) { fail UnknownTruck {} }
      page = store.read_state(
        database.state(),
        state => state.slips_before(name, before_ms, slips_per_page),
      )
      page.map(((slip, status)) => slip_line(slip, status))
    }
    :scale(name, at_ms, kg) => {
      if not trucks.has(name) { fail UnknownTruck {} }
      slip = Slip.checked(at_ms, kg, staff_name, Clock.now())
      database.change(rules.no_caller(), (state, _) => state.add_slip(name, slip))
      []
    }
    :unscale(name, at_ms) => {
      if not trucks.has(name) { fail UnknownTruck {} }
      database.change(rules.no_caller(), (state, _) => state.remove_slip(name, at_ms))
      []
    }
  }
}

fn truck_line(name: Str, empty_kg: Kilograms, last_load: LastLoad?) -> Text {
  truck = "{name} empty_kg={empty_kg}"
  load = last_load else return truck
  figures = if load.weight is some(weight) { " {weight_fields(weight, empty_kg)}" } else { "" }
  "{truck} moved={time.format(Moment.from_ms(load.moved))}{figures}"
}

fn leg_line(scaled: ScaledLeg, empty_kg: Kilograms) -> Text {
  leg = scaled.leg
  span = "{time.format(Moment.from_ms(leg.first))} {time.format(Moment.from_ms(leg.last))}"
  scale = if scaled.scale_kg is some(kg) { " scale_kg={kg}" } else { "" }
  estimate = leg.weigh() catch reason { return "{span} no_weight={reason.name}{scale}" }

  weight = correction.apply(scaled.factor, estimate)
  fitted = if scaled.factor is none { "" } else { " fitted_kg={estimate.mass_kg}" }
  "{span} {weight_fields(weight, empty_kg)}{fitted}{scale}"
}

fn weight_fields(weight: Weight, empty_kg: Kilograms) -> Text {
  Weight { gross_kg, margin_kg } = weight
  "gross_kg={gross_kg} load_kg={gross_kg - empty_kg} margin_kg={margin_kg}"
}

fn slip_line(slip: Slip, status: slips.Status) -> Text {
  "{time.format(Moment.from_ms(slip.at))} scale_kg={slip.kg} by={slip.by} status={status.name}"
}

fn dragging_line(name: Str, history: History) -> Text? {
  claim (result is none) == (history.alert() is none)

  match try history.alert() {
    :dragging(verdict, figures) =>
      "{name} {verdict.name} newtons_per_tonne={figures.map(figure => "{figure}").join(",")}"
    :unmeasured(days) => "{name} unmeasured days={days}"
  }
}

// It covers today and the UTC days before it, so many in all.
fn history_of(name: Str, period_days: Int) -> History {
  start = time.date(Clock.now()).start_of_day() - 24h * (period_days - 1)
  History.of(store.read_state(database.state(), state => state.legs_since(name, start.ms())))
}
