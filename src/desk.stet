// Handles one connection from a dispatcher or a mechanic, who signs in and then makes requests.
import error
import net
import server/auth_throttle
import server/config
import server/listener
import ./fleet { Roster }
import ./requests
import ./slips

const max_line_size = 1_024

pub const options: listener.Options = listener.Options { idle_timeout: 10m, shutdown_timeout: 4s }

pub fn handle_connection(
  edit connection: listener.Connection,
  trucks: Roster,
  tokens: config.Tokens,
) {
  // **Staff only.** No request is answered until this connection has given a valid token, and then
  // it's in the name of that token's owner.
  claim before requests.answer(_, _, name) {
    last auth_throttle.verify_token_text returned :valid(owner) and name == owner
  }

  connection.mark_idle()
  greeting = connection.read_line(max_line_size).utf8_lossy()
  token = greeting.strip_prefix("AUTH ") else return connection.send("ERR denied\n")
  staff_name = match auth_throttle.verify_token_text(connection.socket, token.trim(), tokens) {
    :valid(owner) => owner
    :invalid => return connection.send("ERR denied\n")
    :try_later => return connection.send("ERR try_again\n")
  }

  connection.send("OK 0\n")
  loop {
    connection.mark_idle()  // A shutdown doesn't wait for a connection that is between requests.
    line = connection.read_line(max_line_size)

    // A bad line closes the connection, since the client may be speaking some other protocol.
    request = requests.parse(line) else return connection.send("ERR bad_request\n")
    connection.send(reply(request, trucks, staff_name))
  }
}

fn reply(request: requests.Request, trucks: Roster, staff_name: Str) -> Text {
  // A disk that can't be read mustn't look like a fleet with nothing wrong.
  claim if requests.answer failed _ { result.starts_with("ERR ") }

  lines = requests.answer(request, trucks, staff_name) catch e {
    match e {
      requests.UnknownTruck(_) => return "ERR unknown_truck\n"
      slips.Refusal(reason) => return "ERR {reason.name}\n"
      error.Error(failure) => {
        if request.changes_slips() {
          Log.line("can't save a change to the slips: {failure}")
        } else {
          Log.line("can't read the saved legs: {failure}")
        }

        return "ERR try_again\n"
      }
    }
  }

  "OK {lines.size}\n" + lines.map(line => "{line}\n").join("")
}

pub fn send_goodbye(socket: net.Conn, reason: listener.EndReason) {
  match reason {
    :full => _ = Net.write(socket, "ERR try_again\n")
    :too_long => _ = Net.write(socket, "ERR bad_request\n")
    :draining | :idle | :stopped(_) | :closed | :aborted => {}
  }
}
