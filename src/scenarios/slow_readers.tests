// Players who read slowly or not at all, and rooms that are too busy to join.
import tasks
import server/scenarios { wait }
import ./clients {
  connect, drain, gather, long_line, receive, seat_bob, send, type_and_listen, type_text,
  with_server,
}
import ./games { start_game }

with scenarios

const too_busy = "! That room is too busy. Try again in a few seconds.\n"

table Mischief | lines: Str {
  talk         | long_line
  restart      | "start\nleave\njoin mere PEST\n"
  rejoin       | "leave\njoin mere PEST\n"
  computer     | "bot boat\ndismiss bot-1\n"
  bell         | "bell\nboat\n"
}

type Visit = List<Mischief> where 1 <= it.size <= 3
type Strangers = List<Visit> where it.size <= 4

// Ann joins mere alone, and reads at 1 Mbit/s while `others` runs. She then asks who is there.
// Returns all that she was sent.
fn read_slowly_during(others: concurrent fn()) -> Text {
  ann = connect()
  expect Net.write(ann, "join mere ann\n") is :sent
  var seen = drain(ann).into_bytes()
  tasks.cancel_when(() => {
    while tasks.sleep(100ms) is :woke { _ = Net.read_some(ann, edit seen, 12_500) }
  }, others)

  _ = Net.write(ann, "who\n")
  for _ in 0..30 {
    _ = tasks.sleep(100ms)
    _ = Net.read_some(ann, edit seen, 12_500)
  }

  seen.utf8_lossy()
}

// A stranger connects, sends these lines and quits, up to twenty times a second.
fn keep_visiting(lines: Str, time: Duration) {
  end = Clock.monotonic() + time
  while Clock.monotonic() < end {
    pest = connect()
    expect Net.write(pest, "{lines}quit\n") is :sent
    _ = tasks.sleep(50ms)
    _ = drain(pest, quiet: forever)
  }
}

// Five friends join tarn at once and play a turn, and each is answered straight away.
fn play_among_friends() {
  friends = ["bob", "cat", "dan", "eve", "fay"]
  joined = tasks.map(friends, friend => send(friend, "join tarn {friend}"))
  for number, friend in friends { expect joined[number].contains("{friend} joins.") }
  expect send("bob", "start").contains("Night falls")
  for news in tasks.map(friends, friend => send(friend, "wait")) {
    expect news.contains("== Turn 1 ==")
  }
}

test "a player who stops reading is dropped, and holds nobody up" {
  with_server(() => {
    _ = start_game(["ann", "bob", "cat"])
    var seen = ""
    for _ in 0..500 {
      seen += type_text("bob", long_line)
      _ = receive("ann")
    }

    wait(60s)
    seen += receive("bob")
    expect seen.count("<bob> x") == 500 and seen.contains("== Turn 1 ==")
    expect seen.contains("cat leaves.") and not seen.contains("ann leaves.")
  })
}

test "a player who pauses is dropped once 64 KB is waiting for them" {
  with_server(() => {
    bob = seat_bob()

    // His connection holds 64 KB too.
    (rounds, is_dropped) = each((15, false), (18, true))
    for _ in 0..rounds { _ = type_and_listen("ann", long_line.repeat(20), 4s) }

    expect drain(bob).ends_with("\n! You fell too far behind.\n") == is_dropped
  })
}

test "a stranger who keeps reconnecting can't put a player out, or bother another room" {
  set_time_limit(120s)
  with_server(() => {
    seen = read_slowly_during(() => {
      _ = tasks.all(
        () => {
          keep_visiting("join mere pest\n{long_line.repeat(38)}", 60s)
          keep_visiting("join mere pest\nstart\nleave\n".repeat(13), 60s)
        },
        () => {
          _ = tasks.sleep(30s)
          play_among_friends()
        },
      )
    })

    expect seen.count("! You fell too far behind.") == 0
    expect seen.count("\nHere: ann.\n") == 1
  })
}

test "whatever strangers send, however often, a player who reads at 1 Mbit/s stays" (
  strangers: Strangers,
) {
  set_time_limit(120s)
  with_server(() => {
    seen = read_slowly_during(() => tasks.each_index(strangers.size, number => {
      lines = "join mere PEST\n" + strangers[number].map(each => "{each.lines}").join("").repeat(40)
      burst = lines.replace("PEST", "p".repeat(15) + "{number}").lines()[..39].join("\n")
      keep_visiting("{burst}\n", 1s)
    }))

    expect seen.count("\n! ") == 0 and seen.count("\nHere: ann") == 1
  })
}

test "a flooded room turns newcomers away for a moment, and slows nobody in it" {
  with_server(() => {
    gather("mere", ["ann"])
    keep_visiting("join mere pest\n{long_line.repeat(38)}", 400ms)
    expect send("bob", "join mere bob").ends_with(too_busy)
    expect send("ann", "say Quiet!").ends_with("pest leaves.\n<ann> Quiet!\n")
    wait(1s)
    expect send("bob", "join mere bob").starts_with("bob joins. Here: ann, bob.\n")
  })
}

test "a busy room gives any other reason first, and its players hear of no refusal" {
  with_server(() => {
    gather("mere", ["ann"])
    _ = receive("bob")
    keep_visiting("join mere pest\n{long_line.repeat(38)}", 400ms)
    expect send("bob", "join mere ann\njoin mere bob") == "! That name is taken there.\n{too_busy}"

    // All that she has been sent since she joined is about the stranger.
    seen = type_and_listen("ann", "", 1s)
    expect seen.ends_with("pest leaves.\n") and not seen.contains("bob")
    expect seen.count("ann joins") == 0 and seen.count("!") == 0
  })
}

test "five friends who all talk at once can still come and go" {
  with_server(() => {
    players = ["a", "b", "c", "d", "e"].map(letter => letter.repeat(16))
    gather("mere", players)
    wait(1s)
    seen = tasks.map(players, player => {
      send(player, "{long_line.repeat(38)}leave\njoin mere {player}")
    })

    for number, player in players {
      expect seen[number].contains("{player} joins.") and not seen[number].contains("!")
    }
  })
}
