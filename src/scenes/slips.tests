// Slips from a scale: recording and withdrawing them, and how they correct the weights.
import random
import tasks
import time
import server/scenarios { checkpoint, set_disk_fault, start, write_bytes }
import ../clients {
  ask, colleague_token, crash_and_restart, enter, lasting_lines, lines_of, say, scale,
  slip_statuses, token, unscale, upload_all,
}
import ../logs { flat, hills, trip_of }
import ../main { with_dragless_truck, with_server }

with scenarios

// **Recording and withdrawing.**

test "only a malformed request about a slip closes the connection" {
  with_server(() => {
    soon = time.format(Moment.from_ms(checkpoint().at + 360_000))
    turns = [
      ("AUTH {token}", "OK 0"),
      ("SCALE ada 2027-02-28T08:05:00Z 20000", "OK 0"),
      ("SCALE ada 2027-02-28T09:05:00.0009+01:00 20000", "OK 0"),
      ("SCALE ada 2027-02-28T08:05:00Z {"0".repeat(30)}20000", "OK 0"),
      ("SCALE ada 2027-02-28T08:05:00Z 20001", "ERR conflict"),
      ("SCALE ada 2027-02-28T08:05:00Z 499", "ERR out_of_range"),
      ("SCALE ada 2027-02-28T08:05:00Z 200001", "ERR out_of_range"),
      ("SCALE ada 2027-02-28T08:05:00Z {"9".repeat(900)}", "ERR out_of_range"),
      ("SCALE ada 2027-02-28T08:06:00Z 500", "OK 0"),
      ("SCALE ada 2027-02-28T08:07:00Z 200000", "OK 0"),
      ("SCALE ada 1969-12-31T23:59:59Z 20000", "ERR out_of_range"),
      ("SCALE ada 1969-12-31T23:59:59.9999999Z 20000", "ERR out_of_range"),
      ("SCALE ada 1970-01-01T00:00:00Z 20000", "OK 0"),
      ("SCALE ada {soon} 20000", "ERR out_of_range"),
      ("SCALE ada 9999-12-31T23:59:59Z 20000", "ERR out_of_range"),
      ("UNSCALE ada 1969-12-31T23:59:59.9999999Z", "ERR unknown_slip"),
      ("UNSCALE ada 1970-01-01T00:00:00.0009Z", "OK 0"),
      ("UNSCALE bo 2027-02-28T08:05:00Z", "ERR unknown_slip"),
      ("SCALE eve 2027-02-28T08:05:00Z 499", "ERR unknown_truck"),
      ("UNSCALE eve 2027-02-28T08:05:00Z", "ERR unknown_truck"),
      ("SCALES eve", "ERR unknown_truck"),
    ]
    for (request, answer) in turns { expect say("desk", request) == "{answer}\n" }

    line = each(
      "SCALE ada 2027-02-28T08:05:00Z 20000.5",
      "SCALE eve 2027-02-28T08:05:00Z +20000",
      "SCALE eve 2027-02-28T08:05:00Z -1",
      "SCALE eve 2027-02-28T08:05:00Z",
      "SCALE eve 2027-02-29T08:05:00Z 20000",
      "UNSCALE eve yesterday",
      "SCALES eve yesterday",
    )
    reply = write_bytes("desk", "{line}\n", 10s)
    expect reply.bytes() == "ERR bad_request\n" and reply.is_closed()
  })
}

test "a slip whose line is cut off isn't recorded" {
  with_server(() => {
    cut_off = "AUTH {token}\nSCALE ada 2027-02-28T08:00:00Z 2000"
    expect write_bytes("dropped", cut_off, 1s).bytes() == "OK 0\n"
    scenarios.close("dropped")
    expect ask("SCALES ada") == ["OK 0"]
  })
}

test "a slip keeps the name of whoever recorded it, until it's withdrawn" {
  with_server(() => {
    start(["TOKENS=dana:{token},max:{colleague_token}"])
    enter([("08:05:00", 20_000)])
    expect ask("SCALE ada 2027-02-28T09:05:00.0009+01:00 20000") == ["OK 0"]
    expect say("max", "AUTH {colleague_token}") == "OK 0\n"
    expect say("max", "SCALE ada 2027-02-28T08:05:00Z 20000") == "OK 0\n"
    expect ask("SCALES ada")
      == ["OK 1", "2027-02-28T08:05:00.000Z scale_kg=20000 by=dana status=no_leg"]

    expect say("max", "UNSCALE ada 2027-02-28T08:05:00Z") == "OK 0\n"
    expect say("max", "SCALE ada 2027-02-28T08:05:00Z 20001") == "OK 0\n"
    expect lasting_lines("SCALES ada") == ["08:05:00 scale_kg=20001 by=max status=no_leg"]
    expect ask("SCALES bo") == ["OK 0"]
  })
}

test "older slips come on the next page" {
  with_server(() => {
    enter(List.filled_by(101, i => ("08:00:00.{i.zero_pad(3)}", 20_000 + i)))
    page = ask("SCALES ada")
    expect page[0] == "OK 100"
    expect lines_of("SCALES ada {page[100].cut(' ').0}")
      == ["08:00:00 scale_kg=20000 by=dana status=no_leg"]
  })
}

// Sends each request on a connection of its own, all at once and whatever fails, and then cuts the
// power. Returns whether each was confirmed.
fn race_then_crash(requests: [Text]) -> List<Bool> {
  for i in 0..requests.size { expect say("desk-{i}", "AUTH {token}") == "OK 0\n" }

  replies = simulate(() => tasks.map_index(requests.size, i => say("desk-{i}", requests[i])))
  crash_and_restart()
  replies.map(reply => reply == "OK 0\n")
}

test "whatever fails, of slips that arrive together only the weight that's kept is confirmed" {
  entered = [20_000, 20_000, 21_000]
  with_server(() => {
    confirmed = race_then_crash(entered.map(kg => "SCALE ada 2027-02-28T08:00:00Z {kg}"))
    for i, kg in entered {
      if confirmed[i] {
        expect scale("08:00:00", 500) == ["ERR conflict"] and scale("08:00:00", kg) == ["OK 0"]
      }
    }
  })
}

test "whatever fails, a slip is withdrawn only once, and stays so if that was confirmed" {
  with_server(() => {
    expect scale("08:00:00", 20_000) == ["OK 0"]
    confirmed = race_then_crash(List.filled(2, "UNSCALE ada 2027-02-28T08:00:00Z"))
    expect confirmed.has(false)
    if confirmed.has(true) { expect unscale("08:00:00") == ["ERR unknown_slip"] }
  })
}

test "a change to a slip that can't be saved gets try_again, even when it's repeated" {
  with_server(() => {
    expect scale("08:00:00", 20_000) == ["OK 0"]
    request = each("SCALE ada 2027-02-28T09:00:00Z 20000", "UNSCALE ada 2027-02-28T08:00:00Z")
    set_disk_fault(each(:full, :error))
    for _ in 0..2 { expect ask(request) == ["ERR try_again"] }
  })
}

// **Statuses and corrections.**

test "a slip belongs to the leg that has its time, or to one that starts within five minutes" {
  with_dragless_truck(() => {
    upload_all(trip_of(20, 8) + trip_of(20, 8, 13))
    enter([
      ("07:54:59.999", 18_000),
      ("07:55:00", 19_000),
      ("08:09:59", 21_000),
      ("08:22:59.001", 22_000),
    ])
    listed: List<Text> = [
      "08:22:59.001Z scale_kg=22000 by=dana status=no_leg",
      "08:09:59 scale_kg=21000 by=dana status=used",
      "07:55:00 scale_kg=19000 by=dana status=superseded",
      "07:54:59.999Z scale_kg=18000 by=dana status=no_leg",
    ]
    expect lasting_lines("SCALES ada") == listed
    expect lasting_lines("SCALES ada 2027-02-28T08:09:59Z") == listed[2..]
    expect lasting_lines("SCALES ada 2027-02-28T08:09:59.0009Z") == listed[1..]

    corrected = "gross_kg=21000 load_kg=12000 margin_kg=630 fitted_kg=20000"
    expect lasting_lines("LEGS ada")
      == ["08:13:00 08:22:59 {corrected}", "08:00:00 08:09:59 {corrected} scale_kg=21000"]

    enter([("08:09:59.001", 19_000)])
    expect lasting_lines("SCALES ada")[1..3]
      == ["08:09:59.001Z scale_kg=19000 by=dana status=used", listed[1]]
    expect lasting_lines("LEGS ada") == [
      "08:13:00 08:22:59 gross_kg=20000 load_kg=11000 margin_kg=600 fitted_kg=20000 scale_kg=19000",
      "08:00:00 08:09:59 {corrected} scale_kg=21000",
    ]
  })
}

test "a slip is suspect if it's more than 15% from the fitted weight" {
  (kg, status, weight) = each(
    (17_000, "used", "gross_kg=17000 load_kg=8000 margin_kg=510 fitted_kg=20000"),
    (23_000, "used", "gross_kg=23000 load_kg=14000 margin_kg=690 fitted_kg=20000"),
    (16_999, "suspect", "gross_kg=20000 load_kg=11000 margin_kg=600"),
    (23_001, "suspect", "gross_kg=20000 load_kg=11000 margin_kg=600"),
  )
  with_dragless_truck(() => {
    upload_all(trip_of(20, 8))
    enter([("08:05:00", kg)])
    expect lasting_lines("SCALES ada") == ["08:05:00 scale_kg={kg} by=dana status={status}"]
    expect lasting_lines("LEGS ada") == ["08:00:00 08:09:59 {weight} scale_kg={kg}"]
  })
}

test "a slip isn't used on a leg with no weight, but is on one that's weighed by a quarter hour" {
  with_dragless_truck(() => {
    upload_all(flat(20, "08:00:00", "09:00:00"))
    upload_all(trip_of(20, 10) + flat(20, "10:10:00", "11:10:00"))
    upload_all(flat(20, "12:00:00", "13:00:00"))
    enter([("08:05:00", 21_000), ("11:00:00", 19_000)])
    expect lasting_lines("SCALES ada") == [
      "11:00:00 scale_kg=19000 by=dana status=used",
      "08:05:00 scale_kg=21000 by=dana status=no_weight",
    ]
    expect lasting_lines("LEGS ada") == [
      "12:00:00 12:59:59 no_weight=too_steady",
      "10:00:00 11:09:59 gross_kg=19000 load_kg=10000 margin_kg=570 fitted_kg=20000 scale_kg=19000",
      "08:00:00 08:59:59 no_weight=too_steady scale_kg=21000",
    ]
  })
}

test "a slip corrects its own truck's leg and the later ones, until it's withdrawn" {
  with_dragless_truck(() => {
    for truck in ["ada", "bo"] {
      upload_all(trip_of(20, 7) + trip_of(25, 8) + trip_of(30, 9), truck)
    }

    other_truck = lasting_lines("LEGS bo")
    enter([("08:05:00", 24_000)])
    expect lasting_lines("SCALES ada") == ["08:05:00 scale_kg=24000 by=dana status=used"]
    expect ask("RESISTANCE ada") == ["OK 1", "2027-02-28 newtons_per_tonne=70 legs=3"]
    expect lasting_lines("LEGS ada") == [
      "09:00:00 09:09:59 gross_kg=28800 load_kg=19800 margin_kg=864 fitted_kg=30000",
      "08:00:00 08:09:59 gross_kg=24000 load_kg=15000 margin_kg=720 fitted_kg=25000 scale_kg=24000",
      "07:00:00 07:09:59 gross_kg=20000 load_kg=11000 margin_kg=600",
    ]

    expect lasting_lines("LEGS bo") == other_truck and other_truck.size == 3

    expect unscale("08:05:00") == ["OK 0"]
    expect lasting_lines("SCALES ada") == []
    expect lasting_lines("LEGS ada") == [
      "09:00:00 09:09:59 gross_kg=30000 load_kg=21000 margin_kg=900",
      "08:00:00 08:09:59 gross_kg=25000 load_kg=16000 margin_kg=750",
      "07:00:00 07:09:59 gross_kg=20000 load_kg=11000 margin_kg=600",
    ]
    expect unscale("08:05:00") == ["ERR unknown_slip"]
  })
}

test "the factor is from the latest five used slips, in whatever order they're entered" {
  scale_kg = [22_000, 9_500, 30_000, 2_000, 20_000, 20_000, 20_550]
  var slips = List.filled_by(7, i => ("0{i + 1}:05:00", scale_kg[i])), rng = random.new(each(0..3))
  rng.shuffle(edit slips)
  with_dragless_truck(() => {
    for i, tonnes in [20, 10, 30, 20, 20, 20, 20, 21] { upload_all(trip_of(tonnes, i + 1)) }

    enter(slips)
    expect slip_statuses() == ["used", "used", "used", "suspect", "used", "used", "used"]

    page = lasting_lines("LEGS ada")
    expect [0, 2, 4, 6].map(i => page[i]) == [
      "08:00:00 08:09:59 gross_kg=21011 load_kg=12011 margin_kg=631 fitted_kg=21000",
      "06:00:00 06:09:59 gross_kg=20300 load_kg=11300 margin_kg=609 fitted_kg=20000 scale_kg=20000",
      "04:00:00 04:09:59 gross_kg=20500 load_kg=11500 margin_kg=615 fitted_kg=20000 scale_kg=2000",
      "02:00:00 02:09:59 gross_kg=10500 load_kg=1500 margin_kg=315 fitted_kg=10000 scale_kg=9500",
    ]
    expect lasting_lines("LEGS ada 2027-02-28T02:01:00Z") == page[6..]
  })
}

test "slips follow their legs as late readings arrive" {
  with_dragless_truck(() => {
    enter([("08:05:00", 19_000), ("08:15:00", 22_000)])
    expect slip_statuses() == ["no_leg", "no_leg"]

    upload_all(trip_of(20, 8) + trip_of(20, 8, 13) + trip_of(30, 9))
    expect slip_statuses() == ["used", "used"]
    expect lasting_lines("LEGS ada")[0]
      == "09:00:00 09:09:59 gross_kg=30750 load_kg=21750 margin_kg=923 fitted_kg=30000"

    upload_all(hills(20, "08:10:00", "08:13:00"))
    expect slip_statuses() == ["used", "superseded"]
    expect lasting_lines("LEGS ada")[0]
      == "09:00:00 09:09:59 gross_kg=33000 load_kg=24000 margin_kg=990 fitted_kg=30000"

    expect unscale("08:15:00") == ["OK 0"]
    expect slip_statuses() == ["used"]
    expect lasting_lines("LEGS ada")[0]
      == "09:00:00 09:09:59 gross_kg=28500 load_kg=19500 margin_kg=855 fitted_kg=30000"
  })
}
