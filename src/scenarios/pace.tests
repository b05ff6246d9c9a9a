// The pace at which a client's lines are read.
import tasks
import server/scenarios { wait }
import ./clients {
  LineKind, RunLength, connect, drain, gather, long_line, receive, seat_bob, send, type_and_listen,
  with_server,
}
import ./games { start_game }

with scenarios

type Flood = List<(LineKind, RunLength)> where it.size <= 4
type Milliseconds = Int where 0 <= it <= 500
type Pauses = List<Milliseconds> where it.size <= 10

test "a flood of talk is slowed, and none of it is lost" {
  with_server(() => {
    gather("mere", ["ann", "bob"])
    _ = send("ann", "say hi\n".repeat(100))
    early = receive("bob").count("<ann> hi\n")
    expect 40 <= early < 50
    wait(15s)
    expect early + receive("bob").count("<ann> hi\n") == 100
  })
}

test "a flood of blank lines, or of lines that are too long, is slowed too" {
  with_server(() => {
    gather("mere", ["ann", "bob"])
    flood = each("\n".repeat(100), "{"x".repeat(401)}\n".repeat(50), "x".repeat(40_000))
    _ = send("ann", "{flood}\nsay done")
    wait(10s)
    expect receive("bob") == ""
    wait(5s)
    expect receive("bob") == "<ann> done\n"
  })
}

test "whatever a player sends, it's read at five lines a second after the first 40" (flood: Flood) {
  with_server(() => {
    start = Clock.monotonic()
    var lines = 0
    for (kind, count) in flood {
      line = kind.line()
      lines += count * max(line.size.ceil_div(400), 1) + 1  // The last is `help`.
      due = max(200ms * (lines - 40), Clock.monotonic() - start)

      // Each run is sent by itself, since a scene gives up on a write that's held up for 30 s.
      typed = "{line}\n".repeat(count) + "help\n"
      _ = type_and_listen("ann", typed, 60s, until: "quit")

      // A write returns 100 ms after its reply, and one more line would take 200 ms.
      expect due <= Clock.monotonic() - start < due + 200ms
    }
  })
}

test "a client may get 60 KB ahead of the pace, and no further" {
  with_server(() => {
    bob = seat_bob()
    excess = each(0, 1)
    burst = long_line.repeat(40)
    wait(1s)
    _ = Net.write(bob, burst + "x".repeat((60 << 10) + excess))
    wait(1s)
    expect receive("ann").count("<bob> x") == 40
    expect drain(bob).ends_with("! You sent too much at once.\n") == (excess == 1)
    expect send("ann", "who").contains("bob") == (excess == 0)
  })
}

test "a bell whose lines are being slowed is sent all of the boats' talk" {
  with_server(() => {
    boats = ["b", "c", "d", "e"].map(letter => letter.repeat(16))
    players = ["ann"] + boats
    _ = start_game(players)
    wait(1s)  // Everyone has their full burst again.
    seen = tasks.map(players, player => {
      if player != "ann" { _ = tasks.sleep(20ms) }
      typed = if player == "ann" { "\n".repeat(45) } else { long_line.repeat(40) }
      type_and_listen(player, typed, 2s)
    })

    for text in seen { expect text.count("> x") == 160 and not text.contains("!") }
    for player in players { _ = send(player, "wait") }
    expect receive("ann").contains("== Turn 1 ==")
  })
}

test "whatever a player has sent, news reaches them at once" (
  kind: LineKind,
  count: RunLength,
  pauses: Pauses,
) {
  with_server(() => {
    bob = seat_bob()
    cat = connect()
    expect Net.write(cat, "join mere cat\n{"\n".repeat(39)}") is :sent  // That's her burst.
    expect Net.write(cat, "{kind.line()}\n".repeat(count)) is :sent
    var seen = ""
    for number, pause in pauses {
      wait(1ms * (pause + 1))
      expect Net.write(bob, "say {number}\n") is :sent
      seen += tasks.limit_waits(20ms, () => drain(cat))
      expect seen.contains("<bob> {number}\n")
    }
  })
}
