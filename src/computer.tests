import ./charts
import ./game { Game }
import ./helpers

const game_count = 600

// How many games a lone computer boat wins against this bell, spread evenly over the lakes.
fn catches(bell: fn(Game, edit Rng) -> Order) -> Int {
  var caught = 0
  for number in 0..game_count {
    var rng = random.stream(1, number)
    var played = helpers.random_game(charts.lakes[number % charts.lakes.size], 1, edit rng)
    while played.outcome() is none {
      played.order_boat(0, boat_order(view.from_boat(played, 0), 0, edit rng))
      played.order_bell(bell(played, edit rng))
      played.play_turn()
    }

    if played.outcome() == :hooked { caught += 1 }
  }

  caught
}

fn still_bell(_played: Game, edit _rng: Rng) -> Order { Order {} }

fn random_bell(played: Game, edit rng: Rng) -> Order {
  Order { steps: [helpers.random_step(played.water.chart, played.bell, edit rng)] }
}

test "a lone boat catches 90% of bells that never move" {
  expect catches(still_bell) * 100 >= 90 * game_count
}

test "a lone boat catches 70% of bells that creep at random" {
  expect catches(random_bell) * 100 >= 70 * game_count
}

// The game is played at random, so the computer meets positions that it wouldn't get itself into.
test "in any position, a computer's order is legal" (seed: u32) {
  var rng = random.new(seed)
  chart = charts.lakes[rng.below(charts.lakes.size)]
  chance_of_toll = [0.0, 0.3, 1.0][rng.below(3)]
  var played = helpers.random_game(chart, rng.between(1, 4), edit rng)
  while played.outcome() is none {
    for boat in 0..played.boats.size {
      played.order_boat(boat, boat_order(view.from_boat(played, boat), boat, edit rng))
    }

    helpers.order_at_random(edit played, chance_of_toll, edit rng)
    played.play_turn()
  }
}
