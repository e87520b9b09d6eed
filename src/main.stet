// truckweigh --trucks HOST:PORT --fleet FILE --data DIR
//
// Weighs electric trucks by the readings that they send. README.md describes the protocols.
import cli
import net
import serving
import settings
import system
import tasks
import server/saved_state
import server/saved_state_disk
import ./fleet { Fleet }
import ./intake
import ./state { database }

data Options is cli.Cli {
  trucks: net.Address,  // where trucks send their readings, over UDP
  fleet: cli.File,      // the JSON file that lists the trucks
  data: cli.File,       // the folder that holds what they've sent
}

fn serve(options: Options, trucks: Fleet) {
  _serving = serving.begin()
  socket = net.listen_udp(options.trucks.host, options.trucks.port)
  Console.line("ready")
  tasks.cancel_when(() => intake.serve(socket, trucks), () => { _ = Signal.wait_for_term() })
}

fn main() {
  system.private_file_modes()  // so that this machine's other users can't read what it saves
  options = cli.read<Options>("truckweigh")
  trucks = settings.json_file<Fleet>(options.fleet.path())
  with saved_state.Store = saved_state_disk.open_in(database, options.data.path()) {
    database.upkeep().run(() => serve(options, trucks))
  }
}
