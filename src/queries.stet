// Reads the saved data for the requests that change nothing, and prints the lines of their replies.
import time
import server/store
import ./correction { Weight }
import ./fleet { Kilograms, Roster }
import ./slips { Slip }
import ./state { LastLoad, ScaledLeg, database }
import ./trend { History }

const legs_per_page = 100
const slips_per_page = 100
const days_shown = 30    // by RESISTANCE
const days_judged = 365  // by DRAGGING

pub fn truck_lines(trucks: Roster) -> List<Text> {
  // The list is of one moment, but each truck has its own read, so that reports needn't wait.
  snapshot = database.state()
  trucks.map((name, empty_kg) => {
    truck_line(name, empty_kg, store.read_state(copy snapshot, state => state.last_load(name)))
  })
}

fn truck_line(name: Str, empty_kg: Kilograms, last_load: LastLoad?) -> Text {
  truck = "{name} empty_kg={empty_kg}"
  load = last_load else return truck
  figures = if load.weight is some(weight) { " {weight_fields(weight, empty_kg)}" } else { "" }
  "{truck} moved={time.format(Moment.from_ms(load.moved))}{figures}"
}

pub fn leg_lines(name: Str, empty_kg: Kilograms, before_ms: Int) -> List<Text> {
  page = store.read_state(
    database.state(),
    state => state.scaled_legs_before(name, before_ms, legs_per_page),
  )
  page.map(scaled => leg_line(scaled, empty_kg))
}

fn leg_line(scaled: ScaledLeg, empty_kg: Kilograms) -> Text {
  leg = scaled.leg
  span = "{time.format(Moment.from_ms(leg.first))} {time.format(Moment.from_ms(leg.last))}"
  scale = if scaled.scale_kg is some(kg) { " scale_kg={kg}" } else { "" }
  estimate = leg.weigh() catch reason { return "{span} no_weight={reason.name}{scale}" }

  weight = correction.apply(scaled.factor, estimate)
  fitted = if scaled.factor is none { "" } else { " fitted_kg={estimate.mass_kg}" }
  "{span} {weight_fields(weight, empty_kg)}{fitted}{scale}"
}

fn weight_fields(weight: Weight, empty_kg: Kilograms) -> Text {
  Weight { gross_kg, margin_kg } = weight
  "gross_kg={gross_kg} load_kg={gross_kg - empty_kg} margin_kg={margin_kg}"
}

pub fn slip_lines(name: Str, before_ms: Int) -> List<Text> {
  page =
    store.read_state(database.state(), state => state.slips_before(name, before_ms, slips_per_page))
  page.map(((slip, status)) => slip_line(slip, status))
}

fn slip_line(slip: Slip, status: slips.Status) -> Text {
  "{time.format(Moment.from_ms(slip.at))} scale_kg={slip.kg} by={slip.by} status={status.name}"
}

pub fn resistance_lines(name: Str) -> List<Text> {
  days = history_of(name, days_shown).measured
  days.map(day => "{day.date} newtons_per_tonne={day.resistance} legs={day.legs}")
}

pub fn dragging_lines(trucks: Roster) -> List<Text> {
  trucks.keys().filter_map(name => dragging_line(name, history_of(name, days_judged)))
}

fn dragging_line(name: Str, history: History) -> Text? {
  claim (result is none) == (history.alert() is none)

  match try history.alert() {
    :dragging(verdict, figures) =>
      "{name} {verdict.name} newtons_per_tonne={figures.map(figure => "{figure}").join(",")}"
    :unmeasured(days) => "{name} unmeasured days={days}"
  }
}

// It covers today and the UTC days before it, so many in all.
fn history_of(name: Str, period_days: Int) -> History {
  start = time.date(Clock.now()).start_of_day() - 24h * (period_days - 1)
  History.of(store.read_state(database.state(), state => state.legs_since(name, start.ms())))
}
