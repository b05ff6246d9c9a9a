// These tests run the real main on a simulated network and clock, so a wait takes no time and a
// race can be repeated. Each connection is named after its player.
import tasks
import server/scenarios { checkpoint, close, send_sigterm, write_bytes }

fn with_server(scenario: fn()) {
  scenarios.run(main, settings: ["--listen", "127.0.0.1:8090"], scenario)
}

// Sends a line, and returns what has arrived since the player last looked.
fn send(player: Str, line: Str) -> Text {
  write_bytes(player, "{line}\n", 200ms).bytes().utf8_lossy()
}

fn receive(player: Str) -> Text { write_bytes(player, "", 200ms).bytes().utf8_lossy() }

// Puts the players in a room, with nothing left to read.
fn gather(room: Str, players: [Str]) {
  for player in players {
    expect send(player, "join {room} {player}").contains("{player} joins.")
  }

  for player in players { _ = receive(player) }
}

test "players talk within their own room" with scenarios {
  with_server(() => {
    expect receive("ann").starts_with("THE BELL UNDER THE LAKE\n")
    gather("mere", ["ann", "bob"])
    gather("tarn", ["cat"])
    expect send("ann", "say Hello") == "<ann> Hello\n"
    expect receive("bob") == "<ann> Hello\n"
    expect receive("cat") == ""
  })
}

test "a mistake is explained, and the connection carries on" with scenarios {
  with_server(() => {
    _ = receive("ann")
    expect send("ann", "who") == "! You aren't in a room. Type: join ROOM NAME\n"
    expect send("ann", "swim\r") == "! That isn't a command. Type help for the list.\n"
    expect send("ann", "x".repeat(5000)) == "! A line can't be over 400 bytes.\n"
    expect send("ann", " ") == ""
    gather("mere", ["ann"])
    expect send("ann", "join tarn ann") == "! Leave this room first.\n"
  })
}

test "a name is free again however its player goes" with scenarios {
  with_server(() => {
    gather("mere", ["ann", "bob"])
    match each("leave", "quit", "drop") {
      "leave" => expect send("bob", "leave") == "You leave mere.\n"
      "quit" => expect write_bytes("bob", "quit\n", 1s).is_closed()
      else => close("bob")
    }

    expect receive("ann") == "bob leaves.\n"
    expect send("another", "join mere bob").contains("bob joins.")
  })
}

test "of players who join at once, one gets a name and five get a seat" with scenarios {
  with_server(() => {
    replies = simulate(only: [], () => tasks.map_index(9, i => {
      send("client-{i}", if i < 3 { "join mere ann" } else { "join tarn p{i}" })
    }))

    expect replies.count(reply => reply.contains("! That name is taken there.")) == 2
    expect replies.count(reply => reply.contains("! That room is full.")) == 1
  })
}

test "a shutdown tells the players, and doesn't wait for them" with scenarios {
  with_server(() => {
    gather("mere", ["ann"])
    since = checkpoint()
    send_sigterm()
    expect receive("ann") == "! The server is shutting down.\n"
    expect since.exit_codes() == [0]
  })
}
