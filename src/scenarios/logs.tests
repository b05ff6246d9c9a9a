// Reading a player's log, during a game and after it.
import tasks
import server/scenarios { wait }
import ../lake { square_name }
import ./clients { after_each, gather, receive, send, with_server }
import ./games {
  gather_computers, play_at_random, square_after, start_at_p4, start_game, wait_out_game,
}

with scenarios

const nobody = "! Nobody of that name played in this game.\n"

const logged_orders = [
  ["wait", "row s s", "wait"],
  ["creep w", "hook", "hook"],
  ["creep w", "wait", "wait"],
  ["creep w", "hook", "wait"],
  ["toll w", "wait", "wait"],
  ["creep s", "hook s", "wait"],
]

const bobs_log = """
  == Log of bob ==
  Turn 0: K1.
  Turn 1: K3.
  Turn 2: K3. Hook: mud.
  Turn 3: K3.
  Turn 4: K3. Hook: trembles. Heard 4.7 from the east.
  Turn 5: K3. Heard 5.4 from the south-east.
  """

const anns_log = """
  == Log of ann ==
  Turn 0: P4.
  Turn 1: P4. Tolled.
  Turn 2: O4.
  Turn 3: N4.
  Turn 4: M4. Tolled.
  Turn 5: L4. Tolled.
  """

// Starts a game on stillwater, with ann as the bell at P4, bob at K1 and cat at U7.
fn start_logged_game() {
  opening = start_game(["ann", "bob", "cat"], lots: [0, 1, 22])[0]
  expect ["you, at P4", "bob at K1", "cat at U7"].all(piece => opening.contains(piece))
}

// Plays that game up to the end of a turn, and leaves nothing to read. The boats win in turn 6.
fn play_logged_game(turns: Int) {
  start_logged_game()
  players = ["ann", "bob", "cat"]
  for orders in logged_orders[..turns] {
    for seat, player in players { _ = send(player, orders[seat]) }
  }

  for player in players { _ = receive(player) }
}

// A turn's line in a boat's log, from that turn's frame of the replay and the news that it was
// sent.
fn boat_line(player: Str, turn: Int, frame: Str, news: Str) -> Text {
  var line = "Turn {turn}: {square_name(square_after(frame.cut_text("@ the").0, "{player} at "))}."
  for hook in after_each(news, "{player} drops a hook at ") {
    for word in ["mud", "trembles", "bites"] {
      if hook.contains(word) { line += " Hook: {word}." }
    }
  }

  for heard in after_each(news, "You hear a toll at ") { line += " Heard {heard.replace(",", "")}" }
  line
}

test "a log goes only to whoever asked, and neither is nor alters an order" {
  with_server(() => {
    start_logged_game()
    _ = send("bob", "row s s")
    expect send("bob", "log") == "== Log of bob ==\nTurn 0: K1.\n"
    expect receive("ann") == "" and receive("cat") == ""
    _ = send("ann", "wait")
    expect send("cat", "log") == "== Log of cat ==\nTurn 0: U7.\n"
    expect receive("ann") == "" and receive("bob") == ""
    news = send("cat", "wait")
    expect news.contains("== Turn 1 ==") and news.contains("bob at K3")
  })
}

test "during a game, a player reads their own log, and the bell reads anyone's" {
  with_server(() => {
    play_logged_game(5)
    for line in ["log", "LOG Bob"] { expect send("bob", line) == "{bobs_log}\n" }
    expect send("ann", "log") == "{anns_log}\n"
    expect send("ann", "log bob") == "{bobs_log}\n"
    for player in ["ann", "bob"] { expect send(player, "log zed") == nobody }
  })
}

test "during a game, a boat can't read the bell's log, or another boat's hearings" {
  with_server(() => {
    play_logged_game(5)
    expect send("cat", "log ann") == "! The bell's log is hidden until the game is over.\n"
    expect send("cat", "log bob") == """
      == Log of bob ==
      Turn 0: K1.
      Turn 1: K3.
      Turn 2: K3. Hook: mud.
      Turn 3: K3.
      Turn 4: K3. Hook: trembles.
      Turn 5: K3.
      What bob heard is hidden until the game is over.

      """

    // Cat has heard nothing, and that's hidden too, even once she has left.
    cats_log = send("bob", "log cat")
    expect cats_log.ends_with("Turn 5: U7.\nWhat cat heard is hidden until the game is over.\n")
    _ = send("cat", "leave")
    expect send("bob", "log cat") == "cat leaves.\n{cats_log}"
  })
}

test "before the first turn, a boat has no hearings to hide, but the bell has its place" {
  with_server(() => {
    start_logged_game()
    expect send("cat", "log bob") == "== Log of bob ==\nTurn 0: K1.\n"
    expect send("cat", "log ann") == "! The bell's log is hidden until the game is over.\n"
  })
}

test "once the game is over, a boat reads every log in full, and its replay goes on" {
  with_server(() => {
    play_logged_game(6)
    var seen = ""
    for (name, log) in [
      ("bob", "{bobs_log}\nTurn 6: K4. Hook: bites. Heard 6.5 from the east.\n"),
      ("ann", "{anns_log}\nTurn 6: L5.\n"),
    ] {
      expect send("cat", "log {name}") == log
      wait(2s)
      seen += receive("cat")
    }

    wait(20s)
    seen += receive("cat")
    expect seen.count("== Replay") == 7 and seen.contains("The replay is over.")
  })
}

test "a log outlasts its player, until the next game starts" {
  with_server(() => {
    play_logged_game(6)
    _ = send("cat", "leave")
    gather("mere", ["dan"])
    expect send("dan", "log") == nobody
    cats_log = send("dan", "log cat")
    lines = cats_log.lines()
    expect lines.size == 8
      and lines[0] == "== Log of cat =="
      and lines[3] == "Turn 2: U7. Hook: mud."
    expect lines[7] == "Turn 6: U7. Heard 6.4 from the west. Heard 6.9 from the west."

    _ = send("dan", "start")
    expect send("dan", "log").lines().map(line => line.cut(':').0).join("|")
      == "== Log of dan ==|Turn 0"
    expect send("dan", "log cat") == nobody
  })
}

test "a game that ends before turn 1 has a turn 0, and its log goes with the name" {
  with_server(() => {
    start_at_p4()
    _ = send("ann", "leave")
    expect receive("bob").contains("The boats win!")
    expect send("bob", "replay 1") == "! The replay has turns 0 to 0.\n"
    expect send("another", "join mere ann").contains("ann joins.")
    expect send("another", "log") == "== Log of ann ==\nTurn 0: P4.\n"
  })
}

test "a mistake in asking for a log is explained" {
  with_server(() => {
    _ = receive("ann")
    expect send("ann", "log") == "! You aren't in a room. Type: join ROOM NAME\n"
    gather("mere", ["ann"])
    for line in ["log", "log zed"] {
      expect send("ann", line) == "! There's no log until a game has begun.\n"
    }

    expect send("ann", "log ann bob") == "! Type: log [NAME]\n"
  })
}

test "a computer bell's log agrees with the replay, even once it's dismissed" {
  with_server(() => {
    gather_computers(["bell"])
    _ = send("ann", "start")
    expect wait_out_game().contains("Dawn breaks")
    _ = send("ann", "dismiss bot-1")
    log = send("ann", "log bot-1")
    lines = List.filled_by(25, turn => {
      frame = send("ann", "replay {turn}")
      place = square_name(square_after(frame, "@ the bell, at "))
      "Turn {turn}: {place}.{if frame.contains("The bell strikes") { " Tolled." } else { "" }}\n"
    })

    expect log == "== Log of bot-1 ==\n{lines.join("")}"
  })
}

test "in a full room, every log agrees with the news and the replay" (seed: u32) {
  set_time_limit(120s)
  with_server(() => {
    players = ["ann", "bob", "cat", "dan", "eve"]
    seen = play_at_random(players, seed)
    frames = List.filled_by(seen[0].count("== Turn") + 1, turn => send("ann", "replay {turn}"))
    for number, player in players {
      screens = seen[number].cut_text("The replay begins.").0.split_text("== Turn").list()
      var log = "== Log of {player} ==\n"
      for turn, frame in frames {
        if number == 0 {
          toll = if screens[turn].contains("You toll at") { " Tolled." } else { "" }
          log += "Turn {turn}: {square_name(square_after(frame, "@ the bell, at "))}.{toll}\n"
        } else {
          log += "{boat_line(player, turn, frame, screens[turn])}\n"
        }
      }

      expect send("ann", "log {player}") == log
    }
  })
}

test "players who read their logs as they give their orders each get their own" {
  with_server(() => {
    players = ["ann", "bob", "cat"]
    _ = start_game(players)
    replies = simulate(only: [], () => tasks.map(players, player => send(player, "log\nwait\nlog")))
    for number, player in players {
      seen = replies[number] + receive(player)
      expect seen.count("== Log of") == 2 and seen.count("== Log of {player} ==") == 2
      expect seen.count("== Turn") == 1 and not seen.cut_text("== Turn").0.contains("Turn 1: ")
    }
  })
}
