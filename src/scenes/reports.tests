// The trucks' reports: which are saved, and what their receipts say.
import random
import tasks
import server/scenarios { checkpoint, set_disk_fault }
import ../clients {
  ask, crash_and_restart, exchange, expect_truck_line, lasting_lines, lines_of, upload, upload_all,
  upload_body,
}
import ../datagram { Status }
import ../logs { cruising, flat, hills, trip_of, yesterday_at }
import ../main { with_dragless_truck, with_server }
import ../readings { Reading }
import ../sender

with scenarios

test "a receipt says whether the readings were saved" {
  with_server(() => {
    now = checkpoint().at
    expect upload([cruising(0), cruising(now + 299_000)]) == :saved
    expect upload([cruising(now), cruising(now + 310_000)]) == :in_the_future
    expect upload_body("short") == :invalid

    set_disk_fault(:full)
    expect upload([cruising(now)]) == :try_again
  })
}

test "a truck's clock may be five minutes ahead, and no more" {
  with_server(() => {
    expect upload([cruising(checkpoint().at + 300_000)]) == :saved
    expect upload([cruising(checkpoint().at + 300_500)]) == :in_the_future
  })
}

test "a report may have 1,200 bytes, and no more" {
  with_server(() => {
    // The header and the signature take 40 bytes.
    expect upload_body("x".repeat(1_160)) == :invalid
    expect upload_body("x".repeat(1_161)) is none
  })
}

test "a datagram that isn't a report gets no answer" {
  with_server(() => {
    for bytes in ["hello", "TWR1", "TWR1~ada", "TWA1\0"] {
      expect exchange("radio", bytes).is_empty()
    }
  })
}

test "a report that's refused leaves nothing behind" {
  with_server(() => {
    expect upload([cruising(0), cruising(checkpoint().at + 310_000)]) == :in_the_future
    expect upload_body(sender.encode_readings([cruising(0)]) + [0]) == :invalid
    expect ask("LEGS ada") == ["OK 0"]
  })
}

// What readings at 0, 100 and 200 seconds make.
const joined_leg = "1970-01-01T00:00:00.000Z 1970-01-01T00:03:20.000Z no_weight=too_short"

test "reports that arrive together, even twice, make one leg" {
  with_server(() => {
    times = [0, 200_000, 100_000, 100_000]
    statuses = simulate(only: [], () => {
      tasks.map_index(times.size, i => upload([cruising(times[i])], socket: "radio-{i}"))
    })

    expect statuses.all(status => status == :saved)
    expect ask("LEGS ada") == ["OK 1", joined_leg]
  })
}

test "whatever fails, a confirmed reading is kept, and any other can be sent again" {
  with_server(() => {
    upload_all([cruising(0), cruising(200_000)])
    statuses = simulate(() => {
      tasks.map_index(2, i => upload([cruising(100_000)], socket: "radio-{i}"))
    })

    if not statuses.has(:saved) { upload_all([cruising(100_000)]) }

    crash_and_restart()
    expect ask("LEGS ada") == ["OK 1", joined_leg]
  })
}

test "a truck is told when a reading's instant already had a different one" {
  [a, b, c] = flat(20, "08:00:00", "08:00:03") else panic("that's three seconds")
  with_dragless_truck(() => {
    expect upload([a]) == :saved and upload([a, a]) == :saved

    clashing = [Reading { ..a, force: 1_500 }, b]
    expect upload(clashing) == :clashed
    expect lines_of("LEGS ada") == ["08:00:00 08:00:01 no_weight=too_short"]
    expect lines_of("RESISTANCE ada") == []
    expect upload(clashing) == :clashed
    crash_and_restart()
    expect upload(clashing) == :clashed

    expect upload([a, b]) == :saved
    expect upload([c, Reading { ..c, is_braking: true }]) == :clashed
    expect upload([c]) == :saved
  })
}

// One of a few instants, in three windows. Any one field may differ from the usual.
fn contested_reading(edit rng: random.Rng) -> Reading {
  usual = Reading { ..cruising(rng.below(12) * 2_500), speed: 0 }
  match rng.below(12) {
    0 => Reading { ..usual, force: usual.force + 1 }
    1 => Reading { ..usual, speed: 2_000 }
    2 => Reading { ..usual, slope: -1 }
    3 => Reading { ..usual, is_braking: true }
    else => usual
  }
}

test "status 0 means that every reading stands as it was sent, and 4 that some don't" {
  var rng = random.new(each(0..20)), standing = Map<Int, Reading>()
  with_server(() => {
    for _ in 0..30 {
      batch = List.filled_by(1 + rng.below(4), _ => contested_reading(edit rng))
      for reading in batch { _ = standing.get_or_insert(reading.at, reading) }

      all_stand = batch.all(reading => standing.get(reading.at) == reading)
      expect upload(batch) == if all_stand { Status.saved } else { Status.clashed }
      if rng.chance(0.1) { crash_and_restart() }
    }
  })
}

test "whatever fails, of different readings that arrive together only one is confirmed" {
  versions = [1, 2, 3].map(force => Reading { ..cruising(0), force })
  with_server(() => {
    statuses = simulate(() => tasks.map_index(3, i => upload([versions[i]], socket: "radio-{i}")))
    crash_and_restart()

    // These go in reverse, so that one which was confirmed and then lost would be beaten.
    again = versions.reversed().map(version => upload([version])).reversed()
    expect again.count(status => status == :saved) == 1
    expect again.count(status => status == :clashed) == 2
    for i, status in statuses {
      if status is some(:saved | :clashed) { expect again[i] == status }
    }
  })
}

test "a refusal, or a failure to save, comes before a clash" {
  with_server(() => {
    upload_all([cruising(0)])
    clash = Reading { ..cruising(0), force: 0 }
    expect upload([clash, cruising(checkpoint().at + 310_000)]) == :in_the_future
    expect upload_body(sender.encode_readings([clash]) + [0]) == :invalid

    // The second time, there may be nothing new to write, but the reading still isn't on disk.
    set_disk_fault(each(:full, :error))
    for _ in 0..2 { expect upload([clash, cruising(1_000)]) == :try_again }
  })
}

test "a report is saved though one late reading adds a stretch and another takes its like away" {
  (late, early) = (yesterday_at("08:00:05"), trip_of(20, 8))
  braking = Reading { ..early[24], at: yesterday_at("08:00:24.500"), is_braking: true }
  report = early.filter(one => one.at == late) + [braking] + hills(20, "09:00:00", "09:01:00")
  with_dragless_truck(() => {
    upload_all(early.filter(one => one.at != late))
    for _ in 0..2 { expect upload(report) == :saved }

    expect lasting_lines("LEGS ada")[1]
      == "08:00:00 08:09:59 gross_kg=20000 load_kg=11000 margin_kg=600"
    expect_truck_line("empty_kg=9000 moved=09:00:59")
  })
}

test "a report is saved though its late readings' forces cancel out" {
  var early = trip_of(20, 8)
  early[22].force = 7_288
  report = [
    Reading { ..early.remove(29), force: 7_262 },
    Reading { ..early.remove(9), force: 7_298 },
  ]
  with_dragless_truck(() => {
    upload_all(early)
    expect upload(report) == :saved
    crash_and_restart()

    // Both instants are taken, so the readings were kept.
    for one in report { expect upload([Reading { ..one, force: 0 }]) == :clashed }
  })
}
