import ./charts
import ./lake { square_at }
import ./water { Hearing }

const strait = lake.from_chart("strait", ". . . . . . . . .\n. # . . . . . . .")

fn toll_turns(game: Game) -> List<Int> { game.water.tolls.map(toll => toll.struck_at / 10) }

test "a silent bell tolls on every third turn, and wins at dawn" {
  var game = new(strait, 8, [0])
  while game.outcome() is none { game.play_turn() }
  expect toll_turns(game) == [1, 4, 7, 10, 13, 16, 19, 22]
  expect game.turn == 24 and game.outcome() == :dawn
}

test "an early toll starts the count again" {
  var game = new(strait, 8, [0])
  game.play_turn()
  game.order_bell(Order { acts: true })
  for _ in 0..4 { game.play_turn() }
  expect toll_turns(game) == [1, 2, 5]
  expect List.filled_by(7, turn => game.toll_in(turn)) == [none, 0, 1, none, none, 2, none]
}

test "a toll spreads from where it was struck, wherever the bell goes next" {
  var game = new(strait, 7, [0])
  game.order_bell(Order { steps: [:e] })
  game.play_turn()
  for _ in 0..2 {
    game.order_bell(Order { steps: [:w] })
    game.play_turn()
  }

  expect game.water.hearings(0) == [Hearing { at: 10 + 8 * 3, from: :e }]
}

test "a toll is heard on the first beat of a turn, or on the last, if that's when it's there" {
  (boat, at) = each((square_at(7, 0), 10), (square_at(4, 0), 19), (square_at(4, 1), 20))
  var game = new(strait, 7, [boat])
  for _ in 0..2 { game.play_turn() }
  expect game.water.hearings(0).map(hearing => hearing.at) == [at]
}

test "a boat that rows inside a ring hears it on beat 0" {
  var game = new(strait, 8, [3])
  game.play_turn()
  game.order_boat(0, Order { steps: [:e, :e] })
  game.play_turn()
  expect game.water.hearings(0) == [Hearing { at: 20, from: :e }]
}

test "a hook is judged after the boat and the bell have both moved" {
  (bell, bite) = each((2, Bite.caught), (3, Bite.trembles), (4, Bite.trembles), (5, Bite.nothing))
  var game = new(strait, bell, [1])
  game.order_boat(0, Order { steps: [:e], acts: true })
  game.order_bell(Order { steps: [:e] })
  game.play_turn()
  expect game.casts == [Cast { turn: 1, boat: 0, square: 2, bite }]
  expect game.outcome() == if bite is :caught { :hooked } else { none }
}

test "the bell wins when the last hook misses, but not if it catches" {
  (bell, outcome) = each((8, Outcome.out_of_hooks), (7, Outcome.hooked))
  var game = new(strait, bell, [0])
  for _ in 0..5 {
    game.order_boat(0, Order { acts: true })
    game.play_turn()
  }

  for left in reverse 0..6 {
    game.order_boat(0, Order { steps: [:e], acts: left == 0 })
    game.play_turn()
  }

  expect game.outcome() == outcome
}

test "a hook in the last turn still counts" {
  (bell, outcome) = each((1, Outcome.hooked), (2, Outcome.dawn))
  var game = new(strait, bell, [0])
  for _ in 0..23 { game.play_turn() }
  game.order_boat(0, Order { acts: true })
  game.play_turn()
  expect game.outcome() == outcome
}

test "an illegal order is refused, and leaves the earlier one standing" {
  var game = new(strait, 8, [square_at(0, 1), 0, 0])
  for _ in 0..2 {
    game.order_boat(0, Order { acts: true })
    game.play_turn()
  }

  game.order_boat(0, Order { steps: [:n] })
  expect game.order_boat(0, Order { acts: true }) fails :no_hooks
  expect game.order_boat(0, Order { steps: [:e, :e] }) fails :aground
  expect game.order_boat(0, Order { steps: [:n, :e, :e] }) fails :too_far
  expect game.order_boat(1, Order { steps: [:e, :e], acts: true }) fails :too_far
  expect game.order_bell(Order { steps: [:w, :w] }) fails :too_far
  expect game.order_bell(Order { steps: [:e] }) fails :aground
  game.play_turn()
  expect game.boats[0].square == 0 and game.bell == 8
}

test "a boat can't row through land to the water beyond it" {
  var game = new(strait, 8, [square_at(0, 1)])
  expect game.order_boat(0, Order { steps: [:ne, :se] }) fails :aground
  game.order_boat(0, Order { steps: [:n, :e] })
  game.play_turn()
  expect game.boats[0].square == 1
}

test "on every lake, the bell can make an old toll arrive after a newer one" {
  (number, bell, way, boat) = each(
    (0, square_at(15, 3), Direction.w, square_at(10, 3)),
    (1, square_at(10, 4), Direction.s, square_at(10, 10)),
    (2, square_at(10, 6), Direction.s, square_at(10, 11)),
  )
  var game = new(charts.lakes[number], bell, [boat])
  game.play_turn()
  for _ in 0..4 {
    game.order_bell(Order { steps: [way], acts: true })
    game.play_turn()
  }

  for _ in 0..8 { game.play_turn() }
  expect game.water.arrivals[0].toll > 0 and game.water.has_heard(0, 0)
}
