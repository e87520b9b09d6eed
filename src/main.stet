// truckweigh --trucks HOST:PORT --desk HOST:PORT --fleet FILE --data DIR
//
// Weighs electric trucks by the readings that they send. README.md describes the protocols.
import cli
import net
import settings
import system
import tasks
import server/config
import server/listener
import server/saved_state
import server/saved_state_disk
import ./desk
import ./fleet { Fleet }
import ./intake
import ./requests
import ./state { database }

// **Only a truck adds to its readings.** `save` takes a Report, which is proved to be signed.
claim never uses state.State.record except [intake.save]

// **Only staff change slips.** The desk is proved to answer only those who have signed in.
claim never uses state.State.add_slip except [requests.answer]
claim never uses state.State.remove_slip except [requests.answer]
claim never uses requests.answer except [desk.handle_connection]

data Options is cli.Cli {
  trucks: net.Address,  // where trucks send their readings, over UDP
  desk: net.Address,    // where dispatchers and mechanics connect, over TCP
  fleet: cli.File,      // the JSON file that lists the trucks
  data: cli.File,       // the folder that holds what they've sent
}

fn serve(options: Options, trucks: Fleet, tokens: config.Tokens) {
  socket = net.listen_udp(options.trucks.host, options.trucks.port)
  roster = fleet.roster(trucks)
  has_listened = listener.serve(
    options.desk.host,
    options.desk.port,
    desk.options,
    port => Console.line("listening on {options.desk.line_with_port(port)}"),
    connection => desk.handle_connection(edit connection, roster, tokens),
    desk.send_goodbye,
    background: () => intake.serve(socket, trucks),
  )
  if not has_listened { tasks.quit(1) }
}

fn main() {
  system.private_file_modes()  // so that this machine's other users can't read what it saves
  options = cli.read<Options>("truckweigh")
  trucks = settings.json_file<Fleet>(options.fleet.path())
  tokens = config.tokens_from_env("TOKENS")
  with saved_state.Store = saved_state_disk.open_in(database, options.data.path()) {
    database.upkeep().run(() => serve(options, trucks, tokens))
  }
}
