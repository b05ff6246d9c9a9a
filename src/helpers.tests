// What the modules' tests share: squares by name, and games that are played at random.
import random { Rng }
import ./game { Game, Order }
import ./lake { Direction, Lake, Square, area, square_name }

pub fn square_named(name: Str) -> Square {
  List.filled_by(area, square => square_name(square)).find(name) else panic("no square is {name}")
}

// The boats are at random docks, and the bell at least five squares from them, as in a real game.
pub fn random_game(chart: Lake, boats: Int, edit rng: Rng) -> Game {
  docks = rng.sample(chart.docks, boats)
  places = List.filled_by(area, square => Square(square)).filter(square => {
    chart.is_wet(square) and docks.all(dock => lake.distance(dock, square) >= 5)
  })

  game.new(chart, rng.choice(places) else panic("every lake has a hiding place"), docks)
}

// A legal step, each as likely as another.
pub fn random_step(chart: Lake, from: Square, edit rng: Rng) -> Direction {
  rng.choice(Direction.all.filter(way => chart.step(from, way) is not none))
    else panic("no water is cut off")
}

// A legal way of up to `speed` steps.
pub fn random_steps(chart: Lake, from: Square, speed: Int, edit rng: Rng) -> List<Direction> {
  var steps = List<Direction>(), at = from
  for _ in 0..rng.between(0, speed) {
    way = random_step(chart, at, edit rng)
    steps.push(way)
    at = chart.step(at, way) else panic("the step is legal")
  }

  steps
}

// Gives everyone a random legal order. The bell tolls early with this chance.
pub fn order_at_random(edit played: Game, chance_of_toll: F64, edit rng: Rng) {
  chart = played.water.chart
  steps = random_steps(chart, played.bell, 1, edit rng)
  played.order_bell(Order { steps, acts: rng.chance(chance_of_toll) })
  for number in 0..played.boats.size {
    boat = played.boats[number]
    acts = boat.hooks > 0 and rng.chance(0.1)
    way = random_steps(chart, boat.square, if acts { 1 } else { 2 }, edit rng)
    played.order_boat(number, Order { steps: way, acts })
  }
}
