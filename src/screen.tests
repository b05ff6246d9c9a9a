import ./game { Order }
import ./lake { square_at }

const cove = lake.from_chart(
  "cove",
  """
    . . . . . . . . .
    . . . . . " " . .
    . . # . . " " . .
    . . . . . . . . .
    """,
)

const rowers: List<Text> = ["ann", "bob"]

// The bell tolls at E1, and bob hooks at C4 and rows on.
fn after_turns(count: Int) -> Game {
  var played = game.new(cove, 4, [0, square_at(1, 3)])
  played.order_boat(1, Order { steps: [:e], acts: true })
  played.play_turn()
  played.order_boat(1, Order { steps: [:w] })
  for _ in 1..count { played.play_turn() }
  played
}

// The cove's rows, without the land that fills out the chart.
fn cropped(map: Str) -> Text {
  map.lines()[1..6].map(line => "{line[..20]}{line[44..]}").join("\n")
}

test "a boat sees the surface and its own hearings" {
  expect boat_news(view.from_boat(after_turns(1), 0), rowers)
    == ["bob drops a hook at C4. The line trembles: the bell is close.", "You hear nothing."]

  seen = view.from_boat(after_turns(2), 0)
  expect boat_news(seen, rowers) == ["You hear a toll at 2.2, from the east."]
  expect cropped(boat_map(seen, rowers))
    == [
      ` 1 1 . . . . . . . .  1 ann at A1, 3 hooks`,
      ` 2 . . . . . " " . .  2 bob at B4, 2 hooks`,
      ` 3 . . # . . " " . .`,
      ` 4 . 2 x . . . . . .  You last heard:`,
      ` 5 # # # # # # # # #   2.2 at A1  from the east`,
    ].join("\n")
}

test "a hook is told by its rower's name, its square and its luck" {
  (boat, bite, line) = each(
    (0, Bite.nothing, "ann drops a hook at B1. Nothing but mud."),
    (2, Bite.trembles, "cat drops a hook at B1. The line trembles: the bell is close."),
    (3, Bite.caught, "dan drops a hook at B1. It bites on bronze!"),
  )
  expect describe_cast(Cast { turn: 1, boat, square: 1, bite }, rowers + ["cat", "dan"]) == line
}

test "the bell sees itself and its rings" {
  expect bell_news(after_turns(1), rowers).last() == "You toll at E1."
  expect bell_news(after_turns(2), rowers) == ["You keep silent."]
  expect cropped(bell_map(after_turns(1), rowers))
    == [
      ` 1 1 o . . @ o o o .  1 ann at A1, 3 hooks`,
      ` 2 . . o . o " " . .  2 bob at C4, 2 hooks`,
      ` 3 . . # o o " " . .`,
      ` 4 . . 2 . o . . . .  @ you, at E1`,
      ` 5 # # # # # # # # #  o your sound (O in weed)`,
    ].join("\n")
}
