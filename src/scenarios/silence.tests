// The hour of silence.
import server/scenarios { becomes_true, wait }
import ./clients { gather, receive, send, type_text, with_server }

with scenarios

const silent_too_long = "! You were silent for too long.\n"

type Deed = ann_types | ann_types_a_space | bob_talks | bob_starts | bob_rejoins | bob_seats_a_bot
type Minutes = Int where 1 <= it <= 59
type Evening = List<(Minutes, Deed)> where it.size <= 6

// Lets time pass until `end`, while Bob talks every ten minutes. Returns what Ann is sent.
fn talk_until(end: MonotonicTime) -> Text {
  var seen = ""
  while Clock.monotonic() < end {
    wait(min(10m, end - Clock.monotonic()))
    _ = send("bob", "say Not long now")
    seen += receive("ann")
  }

  seen
}

test "a bell that has waited nearly an hour for its game has an hour from the start" {
  set_time_limit(120s)
  with_server(() => {
    gather("mere", ["ann", "bob"])
    var since = Clock.monotonic()
    _ = send("ann", "bell")
    has_game = each(true, false)
    var seen = ""
    if has_game {
      seen += talk_until(since + 59m + 30s)
      since = Clock.monotonic()
      _ = send("bob", "start")
    }

    seen += talk_until(since + 1h - 1s)
    expect seen.contains("Dawn breaks, and the lake keeps its bell. The bell wins!") == has_game
    expect not seen.contains(silent_too_long)
    wait(1s)
    expect receive("ann") == silent_too_long
  })
}

test "a player whose slowed leave is obeyed after a game began has an hour from then" {
  with_server(() => {
    gather("mere", ["ann", "bob"])
    _ = send("ann", "\n".repeat(90) + "leave")
    _ = send("bob", "start")
    expect becomes_true(15s, () => receive("ann").contains("You leave mere."))
    wait(1h - 2s, jumps: 10)
    expect receive("ann") == ""
    wait(2s)
    expect receive("ann") == silent_too_long
  })
}

test "a player is cut off an hour after they last typed or a game of theirs began" (
  evening: Evening,
) {
  set_time_limit(120s)
  with_server(() => {
    gather("mere", ["ann", "bob"])
    var due = Clock.monotonic() + 1h
    for (minutes, deed) in evening {
      wait(max(min(1m * minutes, due - 10s - Clock.monotonic()), 1ms), jumps: 10)
      expect not receive("ann").contains(silent_too_long)
      now = Clock.monotonic()
      reply = match deed {
        :ann_types => send("ann", "who")
        :ann_types_a_space => type_text("ann", " ")
        :bob_talks => send("bob", "say Hello?")
        :bob_starts => send("bob", "start")
        :bob_rejoins => send("bob", "leave\njoin mere bob")
        :bob_seats_a_bot => send("bob", "bot boat")
      }

      if deed is :ann_types | :ann_types_a_space or reply.contains("Night falls") { due = now + 1h }
      _ = send("bob", "")  // Bob outlasts her.
    }

    wait(due - 2s - Clock.monotonic(), jumps: 10)
    expect not receive("ann").contains(silent_too_long)
    wait(2s)
    expect receive("ann").contains(silent_too_long)
  })
}
