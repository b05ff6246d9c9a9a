// These tests run the real main on a simulated network and clock, so a wait takes no time and a
// race can be repeated. Each connection is named after its player.
import tasks
import server/scenarios { checkpoint, close, run_command, send_sigterm, wait }
import ./lake { square_name }
import ./scenarios/clients { after_each, gather, receive, send, wait_for_friends, with_server }
import ./scenarios/games {
  gather_computers, play_at_random, square_after, start_at_p4, start_game, wait_out_game,
}

test "a shutdown tells the players, and doesn't wait for them" with scenarios {
  with_server(() => {
    gather("mere", ["ann"])
    since = checkpoint()
    send_sigterm()
    expect receive("ann") == "! The server is shutting down.\n"
    expect since.exit_codes() == [0]
  })
}

// Bob spends his six hooks at the dock, and has yet to see the replay.
fn play_short_game() {
  _ = start_game(["ann", "bob"])
  for turn in 1..=6 {
    expect send("bob", "replay") == "! There's no replay until a game has ended.\n"
    expect send("bob", "stop") == "! There's no replay to stop.\n"
    _ = send("ann", "wait")
    expect send("bob", "hook").contains("The bell wins!") == (turn == 6)
  }

  _ = receive("ann")
}

test "the replay plays by itself for everyone, a frame at a time" with scenarios {
  with_server(() => {
    play_short_game()
    wait(2s)
    first = receive("bob")
    expect first.count("== Replay") == 1 and first.contains("@ the bell, at ")
    wait(20s)
    for seen in [first + receive("bob"), receive("ann")] {
      expect seen.lines().filter(line => line.starts_with("==")).join("")
        == List.filled_by(7, turn => "== Replay, turn {turn} of 6 ==").join("")
      expect seen.contains("The bell strikes toll b at ")
        and seen.ends_with("start for a new game.\n")
    }

    _ = send("bob", "replay")
    wait(20s)
    expect receive("bob").count("== Replay") == 7 and receive("ann") == ""
  })
}

test "a replay stops for a player who asks, who leaves or who is in a new game" with scenarios {
  with_server(() => {
    play_short_game()
    expect send("bob", "replay 7") == "! The replay has turns 0 to 6.\n"
    expect send("bob", "replay -1") == "! The replay has turns 0 to 6.\n"
    (line, reply) = each(
      ("stop", "The replay is stopped."),
      ("replay 4", "== Replay, turn 4 of 6 =="),
      ("leave", "You leave mere."),
      ("start", "Night falls"),
    )
    expect send("bob", line).contains(reply)
    wait(20s)
    expect receive("bob") == ""
    expect receive("ann").contains("The replay is over.") == (line != "start")
  })
}

test "a person plays a whole game against a computer bell, and then dismisses it" with scenarios {
  with_server(() => {
    gather("mere", ["ann"])
    expect send("ann", "bot bell") == "bot-1 joins. Here: ann, bot-1 (bell).\n"
    for line in ["bell", "bot bell"] { expect send("ann", line) == "! bot-1 has taken the bell.\n" }

    opening = send("ann", "start stillwater")
    dock = square_name(square_after(opening, "ann at "))
    expect opening.starts_with("\n== Night falls on stillwater. bot-1 is the bell. ==\n")
    expect opening.contains("1 ann at {dock}, 6 hooks") and opening.contains("You are boat 1:")
    expect send("ann", "wait").starts_with("You will stay at {dock}.\n\n== Turn 1 ==\n")
    for line in ["bot boat", "bot bell", "dismiss bot-1"] {
      expect send("ann", line) == "! A game is under way.\n"
    }

    for turn in 2..=24 {
      expect send("ann", "wait").contains("Dawn breaks") == (turn == 24)
    }

    expect send("ann", "who") == "Here: ann, bot-1 (bell).\n"
    last_frame = send("ann", "replay 24")
    expect last_frame.contains("== Replay, turn 24 of 24 ==")
    expect send("ann", "dismiss BOT-1") == "bot-1 leaves.\n"
    expect send("ann", "replay 24") == last_frame
    expect send("ann", "start") == "! A game takes a bell and at least one boat.\n"
    _ = send("ann", "bot boat")
    expect send("ann", "replay 24") == last_frame
  })
}

test "computers take the lowest free number, fill the room and never draw the bell" with scenarios {
  with_server(() => {
    gather_computers(["boat", "boat", "boat", "boat"])
    expect send("ann", "who") == "Here: ann, bot-1, bot-2, bot-3, bot-4.\n"
    for line in ["bot boat", "bot bell"] { expect send("ann", line) == "! That room is full.\n" }
    expect send("ann", "dismiss bot-2") == "bot-2 leaves.\n"
    expect send("ann", "bot boat") == "bot-2 joins. Here: ann, bot-1, bot-3, bot-4, bot-2.\n"
    for _ in 0..5 {
      opening = send("ann", "start")
      expect opening.contains("ann is the bell.") and opening.count(", 2 hooks") == 4
      _ = wait_out_game()
    }
  })
}

test "a computer boat is in the news and the replay, even once it's dismissed" with scenarios {
  with_server(() => {
    gather_computers(["boat"])
    _ = send("ann", "start")
    night = wait_out_game()
    expect night.contains("bot-1 drops a hook at ")
    expect send("ann", "dismiss bot-1") == "bot-1 leaves.\n"
    wait(70s)
    replay = receive("ann")
    expect replay.count("== Replay") == night.count("== Turn") + 1
    expect replay.contains("1 bot-1 at ") and replay.contains("bot-1 hears toll ")
    expect after_each(replay, "bot-1 drops a hook") == after_each(night, "bot-1 drops a hook")
  })
}

test "a mistake in seating or dismissing a computer is explained" with scenarios {
  with_server(() => {
    gather("mere", ["ann", "bob"])
    for line in ["dismiss bob", "dismiss bot-1"] {
      expect send("ann", line) == "! No computer player here has that name.\n"
    }

    for line in ["bot", "bot fish"] {
      expect send("ann", line) == "! Type: bot bell, or bot boat\n"
    }

    expect send("ann", "dismiss") == "! Type: dismiss NAME\n"
    _ = send("ann", "bell")
    expect send("bob", "bot bell") == "ann will be the bell.\n! ann has taken the bell.\n"
    expect send("ann", "bot bell") == "! ann has taken the bell.\n"
    expect send("cat", "bot boat").ends_with("! You aren't in a room. Type: join ROOM NAME\n")
    expect send("cat", "join mere bot-1") == "! A name is 1 to 16 letters or digits.\n"
  })
}

test "a game goes on while a computer rows, and its room goes with the last person" with scenarios {
  with_server(() => {
    gather("mere", ["ann", "bob"])
    for line in ["bell", "bot boat"] { _ = send("ann", line) }
    expect send("ann", "start").count(", 3 hooks") == 2
    _ = send("bob", "leave")
    expect receive("ann") == "bob leaves.\n"
    reply = send("ann", "wait")
    expect reply.contains("== Turn 1 ==") and reply.contains("Turn 2 of 24,")

    close("ann")
    expect send("cat", "join mere cat").ends_with("\ncat joins. Here: cat.\n{wait_for_friends}\n")
    expect send("cat", "replay") == "! There's no replay until a game has ended.\n"
  })
}

test "a person who joins a full room replaces its highest-numbered computer boat" with scenarios {
  with_server(() => {
    gather_computers(["boat", "boat", "boat", "boat"])
    for line in ["dismiss bot-2", "bot boat"] { _ = send("ann", line) }
    expect send("bob", "join mere ann").ends_with("! That name is taken there.\n")
    expect send("ann", "who") == "Here: ann, bot-1, bot-3, bot-4, bot-2.\n"
    expect send("bob", "join mere bob").starts_with("bob joins.")
    expect receive("ann")
      .starts_with("bot-4 leaves.\nbob joins. Here: ann, bot-1, bot-3, bot-2, bob.\n")
  })
}

test "nobody replaces a computer bell, or a computer that's in a game" with scenarios {
  with_server(() => {
    gather_computers(["boat", "boat", "boat", "bell"])
    _ = send("ann", "start")
    expect send("bob", "join mere bob").ends_with("! A game is under way in that room.\n")
    _ = wait_out_game()
    gather("mere", ["bob", "cat", "dan"])
    expect send("eve", each("join mere eve", "join mere ann")).ends_with("! That room is full.\n")
    expect send("bob", "who") == "Here: ann, bot-4 (bell), bob, cat, dan.\n"
  })
}

test "with computers on both sides, only people are waited for, late or talked to" with scenarios {
  with_server(turn_seconds: 2, () => {
    gather_computers(["bell"])
    gather("mere", ["bob"])
    _ = send("bob", "bot boat")
    expect send("ann", "start").count(", 2 hooks") == 3
    _ = receive("bob")
    expect send("ann", "wait").ends_with(". Waiting for bob.\n")
    expect send("ann", "crew hello") == "<ann to crew> hello\n"
    expect receive("bob") == "<ann to crew> hello\n"
    wait(2s)
    expect receive("ann").starts_with("\n== Turn 1 ==\n")
    expect receive("bob").starts_with("Time is up, so you stay where you are.\n\n== Turn 1 ==\n")
  })
}

test "when people join and seat computers at once, every person gets a seat" with scenarios {
  with_server(() => {
    gather_computers(["boat", "boat"])
    _ = simulate(only: [], () => tasks.map(["bob", "cat", "dan"], player => {
      send(player, "join mere {player}\nbot boat\nbot boat")
    }))

    _ = receive("ann")
    names = send("ann", "who").trim_prefix("Here: ").trim_suffix(".\n").split_text(", ").list()
    expect names.sorted() == ["ann", "bob", "bot-1", "cat", "dan"]
  })
}

const nobody = "! Nobody of that name played in this game.\n"

// Starts a game on stillwater, with ann as the bell at P4, bob at K1 and cat at U7.
fn start_logged_game() {
  opening = start_game(["ann", "bob", "cat"], lots: [0, 1, 22])[0]
  expect ["you, at P4", "bob at K1", "cat at U7"].all(piece => opening.contains(piece))
}

const logged_orders = [
  ["wait", "row s s", "wait"],
  ["creep w", "hook", "hook"],
  ["creep w", "wait", "wait"],
  ["creep w", "hook", "wait"],
  ["toll w", "wait", "wait"],
  ["creep s", "hook s", "wait"],
]

// Plays that game up to the end of a turn, and leaves nothing to read. The boats win in turn 6.
fn play_logged_game(turns: Int) {
  start_logged_game()
  players = ["ann", "bob", "cat"]
  for orders in logged_orders[..turns] {
    for seat, player in players { _ = send(player, orders[seat]) }
  }

  for player in players { _ = receive(player) }
}

const bobs_log = """
  == Log of bob ==
  Turn 0: K1.
  Turn 1: K3.
  Turn 2: K3. Hook: mud.
  Turn 3: K3.
  Turn 4: K3. Hook: trembles. Heard 4.7 from the east.
  Turn 5: K3. Heard 5.4 from the south-east.
  """

const anns_log = """
  == Log of ann ==
  Turn 0: P4.
  Turn 1: P4. Tolled.
  Turn 2: O4.
  Turn 3: N4.
  Turn 4: M4. Tolled.
  Turn 5: L4. Tolled.
  """

test "a log goes only to whoever asked, and neither is nor alters an order" with scenarios {
  with_server(() => {
    start_logged_game()
    _ = send("bob", "row s s")
    expect send("bob", "log") == "== Log of bob ==\nTurn 0: K1.\n"
    expect receive("ann") == "" and receive("cat") == ""
    _ = send("ann", "wait")
    expect send("cat", "log") == "== Log of cat ==\nTurn 0: U7.\n"
    expect receive("ann") == "" and receive("bob") == ""
    news = send("cat", "wait")
    expect news.contains("== Turn 1 ==") and news.contains("bob at K3")
  })
}

test "during a game, a player reads their own log, and the bell reads anyone's" with scenarios {
  with_server(() => {
    play_logged_game(5)
    for line in ["log", "LOG Bob"] { expect send("bob", line) == "{bobs_log}\n" }
    expect send("ann", "log") == "{anns_log}\n"
    expect send("ann", "log bob") == "{bobs_log}\n"
    for player in ["ann", "bob"] { expect send(player, "log zed") == nobody }
  })
}

test "during a game, a boat can't read the bell's log, or another boat's hearings" with scenarios {
  with_server(() => {
    play_logged_game(5)
    expect send("cat", "log ann") == "! The bell's log is hidden until the game is over.\n"
    expect send("cat", "log bob") == """
      == Log of bob ==
      Turn 0: K1.
      Turn 1: K3.
      Turn 2: K3. Hook: mud.
      Turn 3: K3.
      Turn 4: K3. Hook: trembles.
      Turn 5: K3.
      What bob heard is hidden until the game is over.

      """

    // Cat has heard nothing, and that's hidden too, even once she has left.
    cats_log = send("bob", "log cat")
    expect cats_log.ends_with("Turn 5: U7.\nWhat cat heard is hidden until the game is over.\n")
    _ = send("cat", "leave")
    expect send("bob", "log cat") == "cat leaves.\n{cats_log}"
  })
}

test "before the first turn, a boat has no hearings to hide, but the bell has its place"
    with scenarios {
  with_server(() => {
    start_logged_game()
    expect send("cat", "log bob") == "== Log of bob ==\nTurn 0: K1.\n"
    expect send("cat", "log ann") == "! The bell's log is hidden until the game is over.\n"
  })
}

test "once the game is over, a boat reads every log in full, and its replay goes on"
    with scenarios {
  with_server(() => {
    play_logged_game(6)
    var seen = ""
    for (name, log) in [
      ("bob", "{bobs_log}\nTurn 6: K4. Hook: bites. Heard 6.5 from the east.\n"),
      ("ann", "{anns_log}\nTurn 6: L5.\n"),
    ] {
      expect send("cat", "log {name}") == log
      wait(2s)
      seen += receive("cat")
    }

    wait(20s)
    seen += receive("cat")
    expect seen.count("== Replay") == 7 and seen.contains("The replay is over.")
  })
}

test "a log outlasts its player, until the next game starts" with scenarios {
  with_server(() => {
    play_logged_game(6)
    _ = send("cat", "leave")
    gather("mere", ["dan"])
    expect send("dan", "log") == nobody
    cats_log = send("dan", "log cat")
    lines = cats_log.lines()
    expect lines.size == 8
      and lines[0] == "== Log of cat =="
      and lines[3] == "Turn 2: U7. Hook: mud."
    expect lines[7] == "Turn 6: U7. Heard 6.4 from the west. Heard 6.9 from the west."

    _ = send("dan", "start")
    expect send("dan", "log").lines().map(line => line.cut(':').0).join("|")
      == "== Log of dan ==|Turn 0"
    expect send("dan", "log cat") == nobody
  })
}

test "a mistake in asking for a log is explained" with scenarios {
  with_server(() => {
    _ = receive("ann")
    expect send("ann", "log") == "! You aren't in a room. Type: join ROOM NAME\n"
    gather("mere", ["ann"])
    for line in ["log", "log zed"] {
      expect send("ann", line) == "! There's no log until a game has begun.\n"
    }

    expect send("ann", "log ann bob") == "! Type: log [NAME]\n"
  })
}

test "a computer bell's log agrees with the replay, even once it's dismissed" with scenarios {
  with_server(() => {
    gather_computers(["bell"])
    _ = send("ann", "start")
    expect wait_out_game().contains("Dawn breaks")
    _ = send("ann", "dismiss bot-1")
    log = send("ann", "log bot-1")
    lines = List.filled_by(25, turn => {
      frame = send("ann", "replay {turn}")
      place = square_name(square_after(frame, "@ the bell, at "))
      "Turn {turn}: {place}.{if frame.contains("The bell strikes") { " Tolled." } else { "" }}\n"
    })

    expect log == "== Log of bot-1 ==\n{lines.join("")}"
  })
}

// A turn's line in a boat's log, from that turn's frame of the replay and the news that it was
// sent.
fn boat_line(player: Str, turn: Int, frame: Str, news: Str) -> Text {
  var line = "Turn {turn}: {square_name(square_after(frame.cut_text("@ the").0, "{player} at "))}."
  for hook in after_each(news, "{player} drops a hook at ") {
    for word in ["mud", "trembles", "bites"] {
      if hook.contains(word) { line += " Hook: {word}." }
    }
  }

  for heard in after_each(news, "You hear a toll at ") { line += " Heard {heard.replace(",", "")}" }
  line
}

test "in a full room, every log agrees with the news and the replay" (seed: u32) with scenarios {
  set_time_limit(120s)
  with_server(() => {
    players = ["ann", "bob", "cat", "dan", "eve"]
    seen = play_at_random(players, seed)
    frames = List.filled_by(seen[0].count("== Turn") + 1, turn => send("ann", "replay {turn}"))
    for number, player in players {
      screens = seen[number].cut_text("The replay begins.").0.split_text("== Turn").list()
      var log = "== Log of {player} ==\n"
      for turn, frame in frames {
        if number == 0 {
          toll = if screens[turn].contains("You toll at") { " Tolled." } else { "" }
          log += "Turn {turn}: {square_name(square_after(frame, "@ the bell, at "))}.{toll}\n"
        } else {
          log += "{boat_line(player, turn, frame, screens[turn])}\n"
        }
      }

      expect send("ann", "log {player}") == log
    }
  })
}

test "players who read their logs as they give their orders each get their own" with scenarios {
  with_server(() => {
    players = ["ann", "bob", "cat"]
    _ = start_game(players)
    replies = simulate(only: [], () => tasks.map(players, player => send(player, "log\nwait\nlog")))
    for number, player in players {
      seen = replies[number] + receive(player)
      expect seen.count("== Log of") == 2 and seen.count("== Log of {player} ==") == 2
      expect seen.count("== Turn") == 1 and not seen.cut_text("== Turn").0.contains("Turn 1: ")
    }
  })
}

test "a shutdown tells a player whose lines are being slowed" with scenarios {
  with_server(() => {
    gather("mere", ["ann"])
    _ = send("ann", "\n".repeat(5000))
    send_sigterm()
    expect receive("ann") == "! The server is shutting down.\n"
  })
}

test "a turn can't be set to no time, or to over half an hour" with scenarios {
  with_server(() => {
    ended = run_command("--listen 127.0.0.1:8091 --turn-seconds {each(0, 1801)}")
    expect ended.exit_code == 2 and ended.stderr == "error: --turn-seconds must be 1 to 1800\n"
  })
}

test "a turn can be set to half an hour" with scenarios {
  with_server(turn_seconds: 1800, () => {
    for screen in start_game(["ann", "bob"]) { expect screen.contains("Turn 1 of 24, 1800s left.") }
  })
}

test "a server whose port is in use exits with 1" with scenarios {
  with_server(() => { expect run_command("--listen 127.0.0.1:8090").exit_code == 1 })
}

test "a full room refuses a computer bell for being full, until a person has the bell"
    with scenarios {
  with_server(() => {
    gather_computers(["boat", "boat", "boat", "boat"])
    expect send("ann", "bot bell") == "! That room is full.\n"
    for _ in 0..2 { expect send("ann", "bell") == "ann will be the bell.\n" }
    expect send("ann", "bot bell") == "! ann has taken the bell.\n"
  })
}

test "a game that ends before turn 1 has a turn 0, and its log goes with the name" with scenarios {
  with_server(() => {
    start_at_p4()
    _ = send("ann", "leave")
    expect receive("bob").contains("The boats win!")
    expect send("bob", "replay 1") == "! The replay has turns 0 to 0.\n"
    expect send("another", "join mere ann").contains("ann joins.")
    expect send("another", "log") == "== Log of ann ==\nTurn 0: P4.\n"
  })
}
