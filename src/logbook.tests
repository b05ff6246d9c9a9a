import ./command { Refusal }
import ./game { Order }

const creek = lake.from_chart("creek", ". . . . . . . . . . .")

// The bell starts at F1, between bob at A1 and cat at K1. Cat leaves after turn 1.
fn hunt() -> NamedGame {
  var played = game.new(creek, 5, [0, 10])
  played.order_boat(0, Order { acts: true })
  played.play_turn()
  played.abandon_boat(1)
  played.order_bell(Order { steps: [:w], acts: true })
  played.order_boat(0, Order { steps: [:e], acts: true })
  played.play_turn()
  played.order_bell(Order { steps: [:w] })
  played.order_boat(0, Order { steps: [:e], acts: true })
  played.play_turn()
  NamedGame { played, bell: "ann", rowers: ["bob", "cat"] }
}

test "a boat's log has its squares, its own hooks and its hearings" {
  expect in_full(hunt(), "bob") == """
    == Log of bob ==
    Turn 0: A1.
    Turn 1: A1. Hook: mud.
    Turn 2: B1. Hook: trembles. Heard 2.2 from the east. Heard 2.9 from the east.
    Turn 3: C1. Hook: bites.
    """
}

test "a boat whose player has left lies still, and goes on hearing" {
  expect in_full(hunt(), "cat") == """
    == Log of cat ==
    Turn 0: K1.
    Turn 1: K1.
    Turn 2: K1. Heard 2.5 from the west.
    Turn 3: K1. Heard 3.8 from the west.
    """
}

test "the bell's log has its squares, and its tolls whether it chose them or not" {
  expect in_full(hunt(), "ann") == """
    == Log of ann ==
    Turn 0: F1.
    Turn 1: F1. Tolled.
    Turn 2: E1. Tolled.
    Turn 3: D1.
    """
}

expect in_full(hunt(), "bo") fails Refusal { reason: "Nobody of that name played in this game." }
