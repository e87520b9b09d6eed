// What becomes of saved driving when the fleet's file changes.
import server/scenarios { start }
import ../clients { ask, enter, lines_of, upload, upload_all }
import ../logs { trip_of }
import ../main { with_dragless_truck }
import ../sender

with scenarios

// Restarts the server with just this truck in the fleet.
fn restart_with(truck: Str, empty_kg: Int, drag_area: Int) {
  scenarios.write_file("fleet.json", sender.fleet_of_one(truck, empty_kg, drag_area))
  start([])
}

test "a new empty weight changes every load, and a new drag area only later driving" {
  weight = "gross_kg=20000 load_kg=10000 margin_kg=600"
  with_dragless_truck(() => {
    upload_all(trip_of(20, 8))
    restart_with("ada", empty_kg: 10_000, drag_area: 4)
    expect lines_of("LEGS ada") == ["08:00:00 08:09:59 {weight}"]
    expect lines_of("RESISTANCE ada") == ["2027-02-28 newtons_per_tonne=70 legs=1"]

    upload_all(trip_of(20, 10))
    expect lines_of("LEGS ada") == ["10:00:00 10:09:59 {weight}", "08:00:00 08:09:59 {weight}"]
    expect lines_of("RESISTANCE ada") == ["2027-02-28 newtons_per_tonne=64 legs=2"]
  })
}

test "a truck that's taken out of the fleet is unknown, and has its legs and slips when it's back" {
  with_dragless_truck(() => {
    upload_all(trip_of(20, 8))
    enter([("08:05:00", 21_000)])

    restart_with("bo", empty_kg: 7_000, drag_area: 0)
    expect lines_of("TRUCKS") == ["bo empty_kg=7000"]
    expect ask("LEGS ada") == ["ERR unknown_truck"] and ask("SCALES ada") == ["ERR unknown_truck"]
    expect upload(trip_of(20, 10)[..60]) is none

    restart_with("ada", empty_kg: 9_000, drag_area: 0)
    expect lines_of("LEGS ada") == [
      "08:00:00 08:09:59 gross_kg=21000 load_kg=12000 margin_kg=630 fitted_kg=20000 scale_kg=21000",
    ]
  })
}
