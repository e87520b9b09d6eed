// Receives the trucks' datagrams, saves their readings, and sends each a receipt.
import net
import tasks
import server/rules
import server/saved_state
import ./datagram { Report, Status }
import ./fleet { Fleet }
import ./state { database }

// How far a truck's clock may be ahead of the server's.
const max_clock_lead = 5m

// More datagrams than this wait in the system's buffer, or are lost and sent again.
const max_datagrams_in_progress = 1_024

data Arrival { sender: net.Peer, bytes: List<u8> }

// Runs until it's canceled. If the socket fails, it ends the server, whose weights would go stale.
pub fn serve(socket: net.Socket, trucks: Fleet) {
  tasks.workers<Arrival>(
    max_tasks: max_datagrams_in_progress,
    limits: tasks.request_limits,
    () => next_arrival(socket),
    arrival => if answer(arrival.bytes, trucks) is some(receipt) {
      // A truck that gets no receipt sends its report again.
      _ = Udp.reply(socket, arrival.sender, receipt)
    },
  )
  if not tasks.is_canceled() {
    Log.line("the trucks' socket failed")
    tasks.quit(1)
  }
}

fn next_arrival(socket: net.Socket) -> tasks.Next<Arrival> {
  var bytes = List<u8>()
  match Udp.receive(socket, edit bytes, datagram.max_size) {
    :ok(_, sender) => :ok(Arrival { sender, bytes })
    :refused | :timed_out => :not_yet
    :closed | :canceled | :malformed => :done
  }
}

fn answer(bytes: [u8], trucks: Fleet) -> List<u8>? {
  claim before Report.receipt(_, status) { last save returned outcome and status == outcome }

  report = try datagram.authenticate(bytes, trucks)
  report.receipt(save(report))
}

fn save(report: Report) -> Status {
  // **Receipts.** A truck is told that its readings are saved only once the store has synced them.
  claim if result is :saved | :clashed { saved_state.Database.change returned _ }

  // It's told that they all are just if the change found each one stored as it was sent.
  claim if result is :saved { state.State.has_all returned true }
  claim if result is :clashed { state.State.has_all returned false }
  claim before state.State.has_all(_, truck, checked) {
    truck == report.name and datagram.parse_readings(report.body) is some(sent) and checked == sent
  }

  // What's recorded is this report's readings, for the truck that signed it, with its own drag
  // area.
  claim before state.State.record(_, truck, drag_area, recorded) {
    truck == report.name
      and identical(drag_area, report.truck.drag_area_m2)
      and datagram.parse_readings(report.body) is some(sent)
      and recorded == sent
  }

  batch = datagram.parse_readings(report.body) else return :invalid
  latest = (Clock.now() + max_clock_lead).ms()
  if batch.any(reading => reading.at > latest) { return :in_the_future }

  all_stand = database.change(rules.no_caller(), (state, _) => {
    state.record(report.name, report.truck.drag_area_m2, batch)
    state.has_all(report.name, batch)
  }) catch e {
    Log.line("can't save the readings of {report.name}: {e}")
    return :try_again
  }

  if all_stand { :saved } else { :clashed }
}
