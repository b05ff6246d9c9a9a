// Seating, playing against and dismissing computer players.
import tasks
import server/scenarios { close, wait }
import ../lake { square_name }
import ./clients { after_each, gather, receive, send, wait_for_friends, with_server }
import ./games { gather_computers, square_after, wait_out_game }

with scenarios

test "README.md's first game runs as shown, from any dock" {
  with_server(() => {
    expect send("ann", "join mere ann").contains("ann joins.")
    expect send("ann", "bot bell").starts_with("bot-1 joins.")
    Random.below.answer_next(each(0..4))
    for (line, wanted) in [
      ("start stillwater", "You are boat 1:"),
      ("wait", "== Turn 1 =="),
      ("hook", ", 5 hooks"),
      ("log", "Hook: "),
    ] {
      expect send("ann", line).contains(wanted)
    }
  })
}

test "a person plays a whole game against a computer bell, and then dismisses it" {
  with_server(() => {
    gather("mere", ["ann"])
    expect send("ann", "bot bell") == "bot-1 joins. Here: ann, bot-1 (bell).\n"
    for line in ["bell", "bot bell"] { expect send("ann", line) == "! bot-1 has taken the bell.\n" }

    opening = send("ann", "start stillwater")
    dock = square_name(square_after(opening, "ann at "))
    expect opening.starts_with("\n== Night falls on stillwater. bot-1 is the bell. ==\n")
    expect opening.contains("1 ann at {dock}, 6 hooks") and opening.contains("You are boat 1:")
    expect send("ann", "wait").starts_with("You will stay at {dock}.\n\n== Turn 1 ==\n")
    for line in ["bot boat", "bot bell", "dismiss bot-1"] {
      expect send("ann", line) == "! A game is under way.\n"
    }

    for turn in 2..=24 {
      expect send("ann", "wait").contains("Dawn breaks") == (turn == 24)
    }

    expect send("ann", "who") == "Here: ann, bot-1 (bell).\n"
    last_frame = send("ann", "replay 24")
    expect last_frame.contains("== Replay, turn 24 of 24 ==")
    expect send("ann", "dismiss BOT-1") == "bot-1 leaves.\n"
    expect send("ann", "replay 24") == last_frame
    expect send("ann", "start") == "! A game takes a bell and at least one boat.\n"
    _ = send("ann", "bot boat")
    expect send("ann", "replay 24") == last_frame
  })
}

test "computers take the lowest free number, fill the room and never draw the bell" {
  with_server(() => {
    gather_computers(["boat", "boat", "boat", "boat"])
    expect send("ann", "who") == "Here: ann, bot-1, bot-2, bot-3, bot-4.\n"
    for line in ["bot boat", "bot bell"] { expect send("ann", line) == "! That room is full.\n" }
    expect send("ann", "dismiss bot-2") == "bot-2 leaves.\n"
    expect send("ann", "bot boat") == "bot-2 joins. Here: ann, bot-1, bot-3, bot-4, bot-2.\n"
    for _ in 0..5 {
      opening = send("ann", "start")
      expect opening.contains("ann is the bell.") and opening.count(", 2 hooks") == 4
      _ = wait_out_game()
    }
  })
}

test "a computer boat is in the news and the replay, even once it's dismissed" {
  with_server(() => {
    gather_computers(["boat"])
    _ = send("ann", "start")
    night = wait_out_game()
    expect night.contains("bot-1 drops a hook at ")
    expect send("ann", "dismiss bot-1") == "bot-1 leaves.\n"
    wait(70s)
    replay = receive("ann")
    expect replay.count("== Replay") == night.count("== Turn") + 1
    expect replay.contains("1 bot-1 at ") and replay.contains("bot-1 hears toll ")
    expect after_each(replay, "bot-1 drops a hook") == after_each(night, "bot-1 drops a hook")
  })
}

test "a mistake in seating or dismissing a computer is explained" {
  with_server(() => {
    gather("mere", ["ann", "bob"])
    for line in ["dismiss bob", "dismiss bot-1"] {
      expect send("ann", line) == "! No computer player here has that name.\n"
    }

    for line in ["bot", "bot fish"] {
      expect send("ann", line) == "! Type: bot bell, or bot boat\n"
    }

    expect send("ann", "dismiss") == "! Type: dismiss NAME\n"
    _ = send("ann", "bell")
    expect send("bob", "bot bell") == "ann will be the bell.\n! ann has taken the bell.\n"
    expect send("ann", "bot bell") == "! ann has taken the bell.\n"
    expect send("cat", "bot boat").ends_with("! You aren't in a room. Type: join ROOM NAME\n")
    expect send("cat", "join mere bot-1") == "! A name is 1 to 16 letters or digits.\n"
  })
}

test "a full room refuses a computer bell for being full, until a person has the bell" {
  with_server(() => {
    gather_computers(["boat", "boat", "boat", "boat"])
    expect send("ann", "bot bell") == "! That room is full.\n"
    for _ in 0..2 { expect send("ann", "bell") == "ann will be the bell.\n" }
    expect send("ann", "bot bell") == "! ann has taken the bell.\n"
  })
}

test "a game goes on while a computer rows, and its room goes with the last person" {
  with_server(() => {
    gather("mere", ["ann", "bob"])
    for line in ["bell", "bot boat"] { _ = send("ann", line) }
    expect send("ann", "start").count(", 3 hooks") == 2
    _ = send("bob", "leave")
    expect receive("ann") == "bob leaves.\n"
    reply = send("ann", "wait")
    expect reply.contains("== Turn 1 ==") and reply.contains("Turn 2 of 24,")

    close("ann")
    expect send("cat", "join mere cat").ends_with("\ncat joins. Here: cat.\n{wait_for_friends}\n")
    expect send("cat", "replay") == "! There's no replay until a game has ended.\n"
  })
}

test "a person who joins a full room replaces its highest-numbered computer boat" {
  with_server(() => {
    gather_computers(["boat", "boat", "boat", "boat"])
    for line in ["dismiss bot-2", "bot boat"] { _ = send("ann", line) }
    expect send("bob", "join mere ann").ends_with("! That name is taken there.\n")
    expect send("ann", "who") == "Here: ann, bot-1, bot-3, bot-4, bot-2.\n"
    expect send("bob", "join mere bob").starts_with("bob joins.")
    expect receive("ann")
      .starts_with("bot-4 leaves.\nbob joins. Here: ann, bot-1, bot-3, bot-2, bob.\n")
  })
}

test "nobody replaces a computer bell, or a computer that's in a game" {
  with_server(() => {
    gather_computers(["boat", "boat", "boat", "bell"])
    _ = send("ann", "start")
    expect send("bob", "join mere bob").ends_with("! A game is under way in that room.\n")
    _ = wait_out_game()
    gather("mere", ["bob", "cat", "dan"])
    expect send("eve", each("join mere eve", "join mere ann")).ends_with("! That room is full.\n")
    expect send("bob", "who") == "Here: ann, bot-4 (bell), bob, cat, dan.\n"
  })
}

test "with computers on both sides, only people are waited for, late or talked to" {
  with_server(turn_seconds: 2, () => {
    gather_computers(["bell"])
    gather("mere", ["bob"])
    _ = send("bob", "bot boat")
    expect send("ann", "start").count(", 2 hooks") == 3
    _ = receive("bob")
    expect send("ann", "wait").ends_with(". Waiting for bob.\n")
    expect send("ann", "crew hello") == "<ann to crew> hello\n"
    expect receive("bob") == "<ann to crew> hello\n"
    wait(2s)
    expect receive("ann").starts_with("\n== Turn 1 ==\n")
    expect receive("bob").starts_with("Time is up, so you stay where you are.\n\n== Turn 1 ==\n")
  })
}

test "when people join and seat computers at once, every person gets a seat" {
  with_server(() => {
    gather_computers(["boat", "boat"])
    _ = simulate(only: [], () => tasks.map(["bob", "cat", "dan"], player => {
      send(player, "join mere {player}\nbot boat\nbot boat")
    }))

    _ = receive("ann")
    names = send("ann", "who").trim_prefix("Here: ").trim_suffix(".\n").split_text(", ").list()
    expect names.sorted() == ["ann", "bob", "bot-1", "cat", "dan"]
  })
}
