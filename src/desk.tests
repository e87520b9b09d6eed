import system { FakeDisk }
import server/rules
import server/saved_state
import server/saved_state_disk
import ./driving { Trip, drive_exactly }
import ./state { database }

with Fs, Disk, FileInfo, FileControl = FakeDisk.new()

test "if any one truck's data can't be read, TRUCKS lists none of them" {
  names: List<Text> = ["ada", "bo", "cy"]
  trucks: Roster = Map.of(names, name => (name, 9_000))
  unreadable = each("ada", "bo", "cy", "a truck that has left the fleet")
  var opened = saved_state_disk.open_in(database, "data")
  with saved_state.Store = edit opened {
    for name in names {
      log = drive_exactly(Trip { minutes: 4 })
      database.change(rules.no_caller(), (state, _) => state.record(name, 5.5, log))
    }
  }

  opened.fail_reads(unreadable)
  with saved_state.Store = edit opened {
    answer = reply(:trucks, trucks, "dana")
    if trucks.has(unreadable) {
      expect answer == "ERR try_again\n"
    } else {
      expect answer.starts_with("OK 3\n") and answer.count(" gross_kg=") == 3
    }
  }
}
