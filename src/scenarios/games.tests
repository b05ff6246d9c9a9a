// The helpers of scenarios that play games.
import random
import ../helpers { square_named }
import ../lake { Direction, Square }
import ./clients { gather, receive, send }

// Starts a game on stillwater with the first player as the bell, and returns what each is shown.
// Any `lots` choose each boat's dock, and then the bell's hiding place.
pub fn start_game(players: [Str], lots: [Int] = []) -> List<Text> {
  gather("mere", players)
  _ = send(players[0], "bell")
  for lot in lots { Random.below.answer_next(lot) }
  first = send(players[0], "start stillwater")
  [first] + players[1..].map(player => receive(player))
}

// Starts a game on stillwater, with ann as the bell at P4 and bob at K1.
pub fn start_at_p4() {
  expect start_game(["ann", "bob"], lots: [0, 26])[0].contains("you, at P4")
}

// Ann is left alone in the room with these computers, and with nothing to read.
pub fn gather_computers(sides: [Str]) {
  gather("mere", ["ann"])
  for side in sides { expect send("ann", "bot {side}").contains(" joins.") }
}

// Ann, the only person, waits until the game is over. Returns all that she was sent.
pub fn wait_out_game() -> Text {
  var seen = ""
  while not seen.contains(" win") {
    reply = send("ann", "wait")
    expect reply.count("== Turn") == 1
    seen += reply
  }

  seen
}

// Plays a game of random orders, some of them illegal, and returns all that each player was sent.
pub fn play_at_random(players: [Str], seed: u32) -> List<Text> {
  var rng = random.new(seed), seen = start_game(players)
  while not seen[0].contains(" win") {
    for number, player in players {
      ways = rng.sample(Direction.all, 2).map(direction => "{direction.name}")
      order = if number == 0 {
        "{if rng.chance(0.5) { "toll" } else { "creep" }} {ways[0]}"
      } else {
        if rng.chance(0.1) { "hook {ways[0]}" } else { "row {ways.join(" ")}" }
      }

      reply = send(player, order)
      seen[number] += reply
      if reply.contains("\n! ") or reply.starts_with("! ") { seen[number] += send(player, "wait") }
    }

    seen[0] += receive(players[0])
  }

  for number, player in players { seen[number] += receive(player) }
  seen
}

// The square whose name follows the last `label` on a screen.
pub fn square_after(screen: Str, label: Str) -> Square {
  rest = screen.split_text(label).last() else panic("a split has a part")
  square_named(rest.split_in(ascii_set(",\n")).first() else panic("a split has a part"))
}
