// What each side sees and hears during a game, and how it ends.
import tasks
import server/scenarios { close }
import ../charts
import ../lake { Direction, Square, square_name }
import ../sound
import ./clients { after_each, receive, send, wait_for_friends, with_server }
import ./games { play_at_random, square_after, start_at_p4, start_game }

with scenarios

// Each ring that's drawn on a screen's map, as its mark and its square.
fn rings_on(screen: Str) -> List<Text> {
  rows = screen.lines().last_items(lake.height + 1)
  List.filled_by(lake.area, square => Square(square)).filter_map(square => {
    mark = rows[lake.row_of(square)][3 + 2 * lake.column_of(square)]
    if mark is 'o' | 'O' { "{Char(mark)} at {square_name(square)}" } else { none }
  })
}

// The first step of the quickest way across stillwater.
fn step_toward(from: Square, to: Square) -> Direction {
  sound.bearing(charts.lakes[0], sound.delays_from(charts.lakes[0], to), from)
}

test "look shows a player their own screen again, and nobody else" {
  with_server(() => {
    players = ["ann", "bob", "cat"]
    screens = start_game(players)
    for number, player in players {
      expect screens[number].contains(send(player, "look").cut_text("Turn 1 of 24").0)
      expect players.all(other => receive(other) == "")
    }

    expect screens[1].contains("You are boat 1:") and screens[2].contains("You are boat 2:")
  })
}

test "the bell can't hear the crew" {
  with_server(() => {
    _ = start_game(["ann", "bob", "cat"])
    expect send("bob", "crew Go west") == "<bob to crew> Go west\n"
    expect receive("cat") == "<bob to crew> Go west\n"
    expect send("ann", "crew Hello") == "! Only the boats have a crew.\n"
  })
}

test "the bell sees no ring until its toll has crossed a square of weed" {
  with_server(() => {
    start_at_p4()
    around = ["O3", "P3", "Q3", "O4", "Q4", "O5", "P5", "Q5"].map(name => "O at {name}")
    for turn in 1..=3 {
      _ = send("bob", "wait")
      expect rings_on(send("ann", "wait")) == if turn == 3 { around } else { [] }
    }
  })
}

test "each boat hears each toll once, at its own time, and dawn ends the game" {
  with_server(() => {
    players = ["ann", "bob", "cat"]
    var seen = start_game(players)
    delays = sound.delays_from(charts.lakes[0], square_after(seen[0], "@ you, at "))
    for _ in 0..24 {
      for number, player in players { seen[number] += send(player, "wait") }
    }

    for number in 1..3 {
      night = (seen[number] + receive(players[number])).cut_text("Dawn breaks")
      expect night.1 is not none and not night.0.contains("@")

      delay = delays[square_after(night.0, "{number} {players[number]} at ")] else panic("it's wet")
      due = List.filled_by(8, toll => 10 + 30 * toll + delay).filter(at => at < 250)
      heard =
        night.0.lines().filter_map(line => line.strip_prefix("You hear a toll at ")?.cut(',').0)
      expect heard.join(" ") == due.map(at => "{at / 10}.{at % 10}").join(" ")
    }
  })
}

// The replay says what really happened, so each boat's night is checked against it.
test "in a full room, each boat goes where it was told and is sent its own hearings" (seed: u32) {
  set_time_limit(120s)
  with_server(() => {
    players = ["ann", "bob", "cat", "dan", "eve"]
    seen = play_at_random(players, seed)
    turns = seen[0].count("== Turn")
    frames = List.filled_by(turns + 1, turn => {
      frame = send("ann", "replay {turn}").split_text("== Replay").last()
      "{frame else panic("a split has a part")}"
    })

    for number in 1..5 {
      night = seen[number].cut_text("The replay begins.").0
      expect not night.contains("@") and not night.contains("You toll")

      screens = night.split_text("== Turn").list()
      expect screens.size == turns + 1
      var log = List<Text>()
      for turn in 1..=turns {
        place = square_name(square_after(frames[turn], "{number} {players[number]} at "))
        promise = after_each(screens[turn - 1], "You will ")[0]
        expect promise.split_in(ascii_set(" .")).get(2) == place

        hooked = after_each(screens[turn], "{players[number]} drops a hook at ")
        expect hooked.size == promise.count("drop a hook")
        expect hooked.all(line => line.starts_with("{place}."))

        heard = after_each(frames[turn], "{players[number]} hears toll ").map(line => {
          "{line["a at ".size..].replace(", after a newer one!", ".")}"
        })

        told = after_each(screens[turn], "You hear a toll at ")
        expect told.sorted() == heard.sorted()
        expect screens[turn].contains("You hear nothing.") == heard.is_empty()

        // Beside the map are the latest seven, each with the square that it was heard on.
        log.append(told.map(line => "{line.trim_suffix(".").replace(",", " at {place}")}"))
        panel =
          screens[turn].lines().filter(line => line.size > 44 and line[44..].contains(" from the "))
        if turn < turns {
          expect panel.map(line => line[44..].words().list().join(" ")) == log.last_items(7)
        }
      }
    }
  })
}

test "a boat that rows to the bell and hooks it wins" {
  with_server(() => {
    screens = start_game(["ann", "bob"])
    bell = square_after(screens[0], "@ you, at ")
    var boat = square_after(screens[1], "bob at ")
    while lake.distance(boat, bell) > 1 {
      _ = send("ann", "wait")
      boat = square_after(send("bob", "row {step_toward(boat, bell).name}"), "bob at ")
    }

    _ = send("ann", "wait")
    expect send("bob", "hook").contains("It bites on bronze!")
    expect receive("ann").contains("The boats win!")
    expect send("ann", "start").contains("Night falls")
  })
}

test "a side that leaves loses" {
  with_server(() => {
    _ = start_game(["ann", "bob"])
    (leaver, stayer, verdict) =
      each(("ann", "bob", "The boats win!"), ("bob", "ann", "The bell wins!"))
    _ = send(stayer, "wait")
    close(leaver)
    seen = receive(stayer)
    expect seen.contains(verdict) and not seen.contains("== Turn")
  })
}

test "the game goes on without a boat that leaves, and its player hears no more of it" {
  with_server(() => {
    _ = start_game(["ann", "bob", "cat"])
    _ = send("ann", "wait")
    _ = send("bob", "wait")
    expect send("cat", "leave") == "You leave mere.\n"
    seen = receive("bob")
    expect seen.contains("Turn 2 of 24,") and seen.contains(", 0 hooks")
    expect send("bob", "crew Alone now") == "<bob to crew> Alone now\n"
    expect send("bob", "wait").ends_with("Waiting for ann.\n")
    expect receive("cat") == ""
  })
}

test "players who leave as the last order comes in leave an empty room" {
  with_server(() => {
    players = ["ann", "bob", "cat"]
    _ = start_game(players)
    _ = simulate(only: [], () => tasks.map(players, player => send(player, "wait\nleave")))
    expect send("dan", "join mere dan").ends_with("Here: dan.\n{wait_for_friends}\n")
  })
}
