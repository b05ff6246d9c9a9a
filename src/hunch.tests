import random
import ./charts
import ./game { Order }
import ./helpers
import ./lake { square_at }

test "whatever the bell does, a boat never rules out the square that it goes to" (seed: u32) {
  set_time_limit(120s)
  var rng = random.new(seed)
  chart = charts.lakes[rng.below(charts.lakes.size)]
  chance_of_toll = [0.0, 0.3, 1.0][rng.below(3)]
  var played = helpers.random_game(chart, rng.between(1, 4), edit rng)
  while played.outcome() is none {
    odds = forecast(view.from_boat(played, rng.below(played.boats.size)))
    expect (odds.sum() - 1.0).abs() < 1e-9

    helpers.order_at_random(edit played, chance_of_toll, edit rng)
    played.play_turn()
    expect odds[played.bell] > 0.0
  }
}

fn chance_near(odds: Odds, place: Square, reach: Int) -> F64 {
  List
    .filled_by(area, square => if lake.distance(square, place) <= reach {
      odds[square]
    } else {
      0.0
    })
    .sum()
}

test "a hook that trembles puts the bell nearby, and one that doesn't puts it elsewhere" {
  hook = square_at(15, 3)
  (bell, is_near) = each((square_at(17, 3), true), (square_at(3, 10), false))
  var played = game.new(charts.lakes[0], bell, [hook])
  played.order_boat(0, Order { acts: true })
  played.play_turn()

  // By then the bell will have had one more move.
  odds = forecast(view.from_boat(played, 0))
  expect if is_near {
    chance_near(odds, hook, 4) > 0.999
  } else {
    chance_near(odds, hook, 2) == 0.0
  }
}

test "a boat that has listened for a while expects the bell near where it is" {
  bell = square_at(10, 3)
  var played = game.new(charts.lakes[0], bell, [square_at(10, 0)])
  expect chance_near(forecast(view.from_boat(played, 0)), bell, 2) < 0.15
  for _ in 0..4 { played.play_turn() }
  expect chance_near(forecast(view.from_boat(played, 0)), bell, 2) > 0.5
}
