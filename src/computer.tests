import ./charts
import ./game { Game }
import ./helpers

const game_count = 600

// How many games a lone computer boat wins against this bell, spread evenly over the lakes.
fn catches(bell: fn(Game, edit Rng) -> Order) -> Int {
  var caught = 0
  for number in 0..game_count {
    var rng = random.stream(1, number)
    var played = helpers.random_game(charts.lakes[number % charts.lakes.size], 1, edit rng)
    while played.outcome() is none {
      played.order_boat(0, boat_order(view.from_boat(played, 0), 0, edit rng))
      played.order_bell(bell(played, edit rng))
      played.play_turn()
    }

    if played.outcome() == :hooked { caught += 1 }
  }

  caught
}

fn still_bell(_played: Game, edit _rng: Rng) -> Order { Order {} }

fn random_bell(played: Game, edit rng: Rng) -> Order {
  Order { steps: [helpers.random_step(played.water.chart, played.bell, edit rng)] }
}

test "a lone boat catches 90% of bells that never move" {
  set_time_limit(120s)
  expect catches(still_bell) * 100 >= 90 * game_count
}

test "a lone boat catches 70% of bells that creep at random" {
  set_time_limit(120s)
  expect catches(random_bell) * 100 >= 70 * game_count
}

fn computer_bell(played: Game, edit rng: Rng) -> Order {
  bell_order(view.from_bell(played), edit rng)
}

test "the computer bell wins 15 more games in a hundred than one that creeps at random" {
  set_time_limit(120s)
  expect (catches(random_bell) - catches(computer_bell)) * 100 >= 15 * game_count
}

test "from one start, the bell takes different paths, and sometimes tolls before it's due" {
  chart = charts.lakes[each(0..charts.lakes.size)]
  var start_luck = random.new(0), paths = Set<List<Square>>(), early = 0, silent = 0
  start = helpers.random_game(chart, 1, edit start_luck)
  for seed in 0..20 {
    var rng = random.new(seed), played = copy start
    for _ in 0..12 {
      order = computer_bell(played, edit rng)
      if not played.must_toll() {
        if order.acts { early += 1 } else { silent += 1 }
      }

      played.order_bell(order)
      played.play_turn()
    }

    paths.add(played.scenes.map(scene => scene.bell))
  }

  expect paths.size > 10 and 0 < early < silent
}

// The game is played at random, so the computer meets positions that it wouldn't get itself into.
test "in any position, a computer's order is legal" (seed: u32) {
  set_time_limit(120s)
  var rng = random.new(seed)
  chart = charts.lakes[rng.below(charts.lakes.size)]
  chance_of_toll = [0.0, 0.3, 1.0][rng.below(3)]
  var played = helpers.random_game(chart, rng.between(1, 4), edit rng)
  while played.outcome() is none {
    played.order_bell(computer_bell(played, edit rng))
    for boat in 0..played.boats.size {
      played.order_boat(boat, boat_order(view.from_boat(played, boat), boat, edit rng))
    }

    helpers.order_at_random(edit played, chance_of_toll, edit rng)
    played.play_turn()
  }
}
