import random
import ./charts
import ./game { Order }
import ./lake { Direction }

// The bell tolls deep in the weed, creeps out and tolls again.
fn escape() -> Recording {
  var played = game.new(lake.from_chart("creek", `" " " . . . . . . . .`), 0, [10])
  played.play_turn()
  for _ in 0..3 {
    played.order_bell(Order { steps: [:e] })
    played.play_turn()
  }

  for _ in 0..4 { played.play_turn() }
  Recording { played, bell: "bob", rowers: ["ann"] }
}

test "a frame shows the path so far, and each ring by its toll" {
  expect escape().frame(0).lines()[3].starts_with(` 1 @ " " . . . . . . . 1 #`)
  expect escape().frame(5).lines()[3].starts_with(` 1 * * * @ . . . . . b 1 #`)
  expect escape().frame(6).lines()[3].starts_with(` 1 * * * @ a . . . . . 1 #`)
  expect escape().frame(6).contains("a ring of turn 1, from A1")
}

test "a frame says which toll each hearing was" {
  expect escape().frame(4).ends_with("\nThe bell strikes toll b at D1.")
  expect escape().frame(6).ends_with("\nann hears toll b at 6.1, from the west.")
  expect escape().frame(8).ends_with("\nann hears toll a at 8.5, from the west, after a newer one!")
}

test "any game replays in full, with each hearing once, and fits in 80 columns" (seed: u32) {
  var rng = random.new(seed)
  chart = charts.lakes[rng.below(3)]
  var played = game.new(chart, lake.square_at(10, 8), chart.docks)
  while played.outcome() is none {
    played.order_bell(Order {
      steps: [Direction.all[rng.below(8)]],
      acts: rng.chance(0.7),
    }) catch _ {}

    for boat in 0..4 {
      played.order_boat(boat, Order {
        steps: rng.sample(Direction.all, rng.below(3)),
        acts: rng.chance(0.07),
      }) catch _ {}
    }

    played.play_turn()
  }

  recording = Recording { played, bell: "bob", rowers: List.filled(4, "w".repeat(16)) }
  frames = List.filled_by(played.turn + 1, turn => recording.frame(turn)).join("\n")
  expect frames.count(" hears toll ") == played.water.arrivals.size
  expect frames.count(" strikes toll ") == played.water.tolls.size
  expect frames.lines().all(line => line.size <= 80)
}
