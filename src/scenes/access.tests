// Who may use the desk, what closes a connection, and that keys and tokens stay secret.
import server/scenarios { checkpoint, send_sigterm, set_disk_fault, start, write_bytes }
import ../clients {
  ask, colleague_token, midnight, say, scale, token, unscale, upload, upload_all, upload_leg,
}
import ../logs { cruising }
import ../main { with_server }
import ../sender

with scenarios

test "nothing is shown without a valid token" {
  with_server(() => {
    reply = write_bytes("stranger", "{each("TRUCKS", "AUTH ", "AUTH {token}x")}\nTRUCKS\n", 10s)
    expect reply.bytes() == "ERR denied\n" and reply.is_closed()
  })
}

// Only public addresses are slowed down, and a scene's clients are local.
test "someone who keeps guessing is shown nothing, and doesn't lock the staff out" {
  with_server(() => {
    replies = List.filled_by(100, guess => { say("stranger-{guess}", "AUTH {guess}\nTRUCKS") })

    expect Set.of(replies).keys() == ["ERR denied\n"]
    expect ask("LEGS ada") == ["OK 0"]
  })
}

test "a stranger can neither record a slip nor withdraw one" {
  with_server(() => {
    expect scale("08:00:00", 20_000) == ["OK 0"]
    greeting = each("", "AUTH wrong\n")
    request = each("SCALE ada 2027-02-28T09:00:00Z 20000", "UNSCALE ada 2027-02-28T08:00:00Z")
    expect say("stranger", greeting + request) == "ERR denied\n"
    expect unscale("08:00:00") == ["OK 0"] and unscale("09:00:00") == ["ERR unknown_slip"]
  })
}

test "a line that isn't a query closes the connection" {
  with_server(() => {
    line = each("HELLO", "LEGS", "LEGS ada yesterday", "x".repeat(2_000))
    reply = write_bytes("desk", "AUTH {token}\n{line}\nTRUCKS\n", 10s)
    expect reply.bytes() == "OK 0\nERR bad_request\n" and reply.is_closed()
  })
}

const key = "the secret key of"

// All that a stranger and then Dana are told, refusals too.
fn every_reply() -> List<Text> {
  refusals = ["TRUCKS", "AUTH not-any-member's-token"].map(line => {
    reply = say("stranger", line)
    scenarios.close("stranger")
    reply
  })

  requests = [
    "TRUCKS",
    "LEGS ada",
    "LEGS eve",
    "RESISTANCE ada",
    "RESISTANCE eve",
    "DRAGGING",
    "HELLO",
    "SCALE ada 2027-03-01T00:00:00Z 21000",
    "SCALES ada",
    "UNSCALE ada 2027-03-01T00:00:00Z",
  ]
  refusals + requests.flat_map(request => ask(request))
}

test "no reply from the desk depends on a truck's key or on someone else's token" {
  with_server(() => {
    upload_leg(midnight(days_ago: 0), 70)
    before = every_reply()
    scenarios.write_file("fleet.json", sender.fleet_file.replace(key, "quite another key, for"))
    start(["TOKENS=dana:{token},max:{colleague_token}"])
    expect every_reply() == before
    expect upload([cruising(0)]) is none  // The keys did change.
  })
}

test "no key or token reaches the log or the saved data" {
  with_server(() => {
    since = checkpoint()
    start([])
    upload_all([cruising(0)])
    expect upload([cruising(0)], truck: "eve") is none
    _ = every_reply()
    set_disk_fault(:full)
    expect upload([cruising(1_000)]) == :try_again

    expect since.places_reached(key) == [] and since.places_reached(token) == []
    expect scenarios.count_files_containing(key) == 1  // fleet.json
    expect scenarios.count_files_containing(token) == 0
  })
}

test "a mistake in the fleet's file stops the server, and doesn't log a key" {
  with_server(() => {
    (right, wrong) = each((key, "secret key"), (`ada", "empty`, `ada" "empty`), ("9000", "9"))
    scenarios.write_file("fleet.json", sender.fleet_file.replace(right, wrong))
    send_sigterm()
    since = checkpoint()
    start([])
    expect since.exit_codes() == [2]
    expect since.places_reached("secret key") == []
  })
}
