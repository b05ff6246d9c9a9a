// The helpers that all scenarios share. A scenario runs the real main on a simulated network and
// clock, so a wait takes no time and a race can be repeated. A connection is named for its player.
import net
import tasks
import server/scenarios { write_bytes, write_bytes_until }
import ../main

pub const long_line = "say {"x".repeat(396)}\n"
pub const wait_for_friends = "Wait for friends, or type bot bell or bot boat to play the computer."

// These are for drawing what a client types.
pub type PieceSize = Int where 1 <= it <= 900
pub type RunLength = Int where 1 <= it <= 60
pub type LineKind = blank | spaces(PieceSize) | talk | nonsense(PieceSize) | control

pub fn LineKind.line(self) -> Text {
  match self {
    :blank => ""
    :spaces(size) => " ".repeat(size)
    :talk => "say hi"
    :nonsense(size) => "x".repeat(size)
    :control => "\u{7}"
  }
}

pub fn with_server(turn_seconds: Int? = none, scenario: fn()) {
  var settings: List<Text> = ["--listen", "127.0.0.1:{scenarios.port}"]
  if turn_seconds is some(seconds) { settings.extend(["--turn-seconds", "{seconds}"]) }
  scenarios.run(main.main, settings: settings, scenario)
}

pub fn text_of(reply: scenarios.Reply) -> Text { reply.bytes().utf8_lossy() }

// Sends just this text, and returns what has arrived since the player last looked.
pub fn type_text(player: Str, text: Str) -> Text { text_of(write_bytes(player, text, 200ms)) }

pub fn send(player: Str, line: Str) -> Text { type_text(player, "{line}\n") }

pub fn receive(player: Str) -> Text { type_text(player, "") }

// Like `type_text`, but it reads on through pauses, until that text comes or the time is up.
pub fn type_and_listen(player: Str, text: Str, time: Duration, until: Str? = none) -> Text {
  text_of(write_bytes_until(player, text, time, reply => {
    until is some(wanted) and reply.bytes().contains(wanted)
  }))
}

pub fn receive_until(player: Str, wanted: Str) -> Text {
  type_and_listen(player, "", 5s, until: wanted)
}

// What follows each `label`, up to the end of its line.
pub fn after_each(text: Str, label: Str) -> List<Text> {
  text.lines().filter_map(line => line.cut_text(label).1.map(rest => "{rest}"))
}

// Puts the players in a room, with nothing left to read.
pub fn gather(room: Str, players: [Str]) {
  for player in players {
    expect send(player, "join {room} {player}").contains("{player} joins.")
  }

  for player in players { _ = receive(player) }
}

// A scenario's named connections can't close one side or read slowly, so such a client uses a
// socket.
pub fn connect() -> net.Conn {
  :ok(socket) = Net.connect("127.0.0.1", scenarios.port) else panic("the server is listening")
  socket
}

// Reads until the connection ends, or has been quiet for this long.
pub fn drain(socket: net.Conn, quiet: Duration = 100ms) -> Text {
  var bytes = List<u8>()
  while tasks.limit_waits(quiet, () => Net.read(socket, edit bytes, 1 << 16)) is :ok(_) {}
  bytes.utf8_lossy()
}

// Puts Ann in mere, and then Bob on a socket, with nothing left to read.
pub fn seat_bob() -> net.Conn {
  gather("mere", ["ann"])
  bob = connect()
  expect Net.write(bob, "join mere bob\n") is :sent
  expect receive("ann").contains("bob joins.") and drain(bob).contains("bob joins.")
  bob
}
