// Runs the built server on real sockets and a real clock. A hundred full rooms play the longest
// game at once, with a toll in every turn. A hundred more play against four computer boats
// each, and then one room lets a turn run out of time. Last, a small server is filled, and
// strangers misbehave on another.
import exec
import net
import settings
import tasks
import server/listener

const room_count = 100
const small_server_places = 250

type Player { socket: net.Conn, lines: listener.Connection }

fn dial(port: net.Port) -> Player {
  socket = net.connect("127.0.0.1", port)
  Player { lines: listener.wrap_outgoing(socket.id(), 30s), socket }
}

fn connect(port: net.Port) -> Player {
  var player = dial(port)
  _ = player.read_until("Type join ROOM NAME")
  player
}

fn join(port: net.Port, room: Str, name: Str) -> Player {
  var player = connect(port)
  player.say("join {room} {name}")
  _ = player.read_until("{name} joins.")
  player
}

fn Player.say(edit self, line: Str) {
  @lines.send("{line}\n")
  @lines.flush()
}

// Returns the lines up to and including the first that has `wanted` in it.
fn Player.read_until(edit self, wanted: Str) -> Text {
  var seen = ""
  loop {
    line = @lines.read_line(1000).utf8_lossy()
    if line.starts_with("!") { panic("the server said: {line}") }
    seen.add("{line}\n")
    if line.contains(wanted) { return seen }
  }
}

fn play_longest_game(port: net.Port, room: Str) {
  var players = List.filled_by(5, seat => join(port, room, "p{seat}"))
  players[0].say("bell")
  players[0].say("start")

  var heard = 0
  for turn in 1..=24 {
    for seat in 0..5 {
      heard += players[seat].read_until("Turn {turn} of 24").count("You hear a toll")
      players[seat].say(if seat == 0 { "toll" } else { "wait" })
    }
  }

  for edit player in players {
    heard += player.read_until("Dawn breaks").count("You hear a toll")
  }

  for turn in 0..=24 { players[0].say("replay {turn}") }
  for seat in 0..5 { players[0].say("log p{seat}") }
  players[0].say("who")

  // The replay may have begun by itself, so this reads from the last showing of its first frame.
  replay = players[0].read_until("Here:")
  frames = replay.split_text("== Replay, turn 0 of").last() else panic("a split has a part")
  if frames.count(" strikes toll ") != 24 { panic("the replay lost a toll") }
  if heard == 0 or frames.count(" hears toll ") != heard { panic("the replay's hearings differ") }
  if replay.count("\nTurn ") != 5 * 25 { panic("a log lost a turn") }
  if replay.count(" Tolled.") != 24 { panic("the bell's log lost a toll") }
  if replay.count(" Heard ") != heard { panic("the logs' hearings differ") }
}

// The rooms all give their orders at the same moment. A toll in every turn gives the computers the
// most to think about.
fn play_computers(port: net.Port) {
  var bells = List.filled_by(room_count, room => {
    var bell = join(port, "c{room}", "ann")
    for _ in 0..4 { bell.say("bot boat") }
    bell.say("start")
    _ = bell.read_until("Turn 1 of 24")
    bell
  })

  var slowest = 0s
  for _ in 0..24 {
    ordered = Clock.monotonic()
    for edit bell in bells { bell.say("toll") }
    for edit bell in bells {
      _ = bell.read_until("== Turn")
      slowest = max(slowest, Clock.monotonic() - ordered)
    }

    // A room whose game has ended starts another, so that a hundred are always playing.
    for edit bell in bells {
      bell.say("who")
      if bell.read_until("Here:").contains(" win") { bell.say("start") }
    }

    // This keeps within the pace at which the server reads a player's lines.
    _ = tasks.sleep(500ms)
  }

  Console.print("With computer boats, the slowest news took {slowest}.")
  if slowest >= 1s { panic("a turn's news was late") }
}

fn let_time_run_out(port: net.Port) {
  var ann = join(port, "slow", "ann"), bob = join(port, "slow", "bob")
  ann.say("start")
  _ = ann.read_until("Time is up")
  _ = bob.read_until("Turn 2 of 24")
}

// Only a client that has yet to send a line loses its place to a newcomer.
fn fill_the_server(port: net.Port) {
  var players = List.filled_by(small_server_places - 1, number => join(port, "f{number}", "ann"))
  var silent = connect(port)
  _ = tasks.sleep(6s)
  var newcomer = connect(port)
  expect_turned_away(edit silent)

  newcomer.say("help")
  _ = newcomer.read_until("leave, quit")
  _ = tasks.sleep(6s)
  var next = dial(port)
  expect_turned_away(edit next)

  players.push(newcomer)
  for edit player in players {
    player.say("rules")
    _ = player.read_until("One player is a sunken bell")
  }
}

fn expect_turned_away(edit client: Player) {
  if client.lines.read_line(1000) != "! The server is full." { panic("it wasn't told why") }
  _ = client.lines.read_line(1000) catch :closed { return }
  panic("it wasn't disconnected")
}

// There are more visits than the server has places.
fn visit_and_hang_up(port: net.Port) {
  for _ in 0..300 { connect(port).socket.add("\n".repeat(20_000)) }
  _ = tasks.sleep(5s)
  _ = join(port, "mere", "ann")
}

fn send_too_much(port: net.Port) {
  var ann = join(port, "tarn", "ann"), bob = join(port, "tarn", "bob")
  bob.socket.add("say bye\n" + "\n".repeat(1_000_000))
  Net.shutdown(bob.socket)
  sent = Clock.monotonic()
  if not ann.read_until("bob leaves.").contains("<bob> bye") { panic("his burst was lost") }
  if Clock.monotonic() - sent >= 5s { panic("he stayed too long") }
  _ = bob.read_until("<bob> bye")
  if bob.lines.read_line(1000) != "! You sent too much at once." { panic("he wasn't told why") }
}

// Ann reads at 1 Mbit/s, while a stranger comes and goes hundreds of times a second.
fn flood_a_room(port: net.Port) {
  var ann = join(port, "pool", "ann")
  visit = "join pool pest\n" + "say {"x".repeat(396)}\n".repeat(38) + "quit\n"
  _ = tasks.all(
    () => {
      var size = 0
      while size < 200_000 {
        line = ann.read_until("")
        size += line.size
        _ = tasks.sleep(8us * line.size)
      }
    },
    () => {
      end = Clock.monotonic() + 5s
      while Clock.monotonic() < end {
        pest = net.connect("127.0.0.1", port)
        pest.add(visit)
        while pest.next() is not none {}
        _ = tasks.sleep(2ms)
      }
    },
  )

  ann.say("who")
  _ = ann.read_until("Here: ann.")
}

// A small server may open only 400 files, which gives it `small_server_places`.
fn with_server<E>(port: net.Port, turn_seconds: Int, is_small: Bool = false, check: fn() fails E) {
  program = Env.get("PROGRAM") else panic("PROGRAM isn't set")
  limit = if is_small { "ulimit -n 400; " } else { "" }
  options = "--listen 127.0.0.1:{port} --turn-seconds {turn_seconds}"
  command = exec.any_program("sh", ["-c", "{limit}exec \"$0\" {options}", copy Str(program)])
  :started(server) = exec.start(command, exec.Start { output: :pipe, error: :inherit })
    else panic("the server didn't start")
  if Exec.stream(server, :output)?.next() is none { panic("the server didn't start") }

  check()
  if exec.stop(server, :term, 10s) is not :exited(0) { panic("the server didn't stop cleanly") }
}

fn main() {
  port = settings.port("PORT") else panic("PORT isn't set")
  with_server(port, 90, () => {
    _ = tasks.map_index(room_count, room => play_longest_game(port, "r{room}"))
  })

  with_server(port, 90, () => play_computers(port))
  with_server(port, 1, () => let_time_run_out(port))
  with_server(port, 90, is_small: true, () => fill_the_server(port))
  with_server(port, 90, is_small: true, () => {
    visit_and_hang_up(port)
    send_too_much(port)
    flood_a_room(port)
  })
}
