// How a computer player chooses its order. It's given only its own seat's view of the game and its
// own luck, and it remembers nothing, so it has no way to cheat.
import random { Rng }
import ./atlas
import ./game { Order, boat_speed, hook_reach, hooking_speed, last_turn }
import ./hunch
import ./lake { Direction, Lake, Square, distance }
import ./view { BoatView }

// A boat with time to spare waits for this chance of a catch before it spends a hook.
const worthwhile_chance = 0.4

// Hooks if that's likely enough to catch the bell, and otherwise rows to where it's likely to be.
pub fn boat_order(seen: BoatView, boat: Int, edit luck: Rng) -> Order {
  chart = seen.surface.chart
  known = atlas.of(chart)
  hull = seen.surface.hulls[boat]
  odds = hunch.forecast(seen)

  if hull.hooks > 0 {
    (cast, chance) = best_move(chart, hull.square, hooking_speed, edit luck, to => {
      known.waters.sum(bell => if distance(to, bell) <= hook_reach { odds[bell] } else { 0.0 })
    })

    // Hooks are worth nothing at dawn, so it's less choosy as that nears.
    turns_left = last_turn - seen.surface.turn
    if chance > worthwhile_chance * F64(max(turns_left - hull.hooks, 0)) / F64(turns_left) {
      return Order { steps: cast, acts: true }
    }
  }

  // The square root has it make for one likely place, and not lie midway between two.
  (steps, _) = best_move(chart, hull.square, boat_speed, edit luck, to => {
    -known.waters.sum(bell => odds[bell] * F64(known.route(bell, to).steps).sqrt())
  })

  Order { steps }
}

// The steps to the square in reach that has the highest score, and that score. Luck breaks a tie.
fn best_move(
  chart: Lake,
  from: Square,
  speed: Int,
  edit luck: Rng,
  score: fn(Square) -> F64,
) -> (List<Direction>, F64) {
  var scored = moves(chart, from, speed).map(move => (move.steps, score(move.to)))
  luck.shuffle(edit scored)
  scored.max_by(((_, points)) => points) else panic("a piece can always stay where it is")
}

data Move { steps: List<Direction>, to: Square }

// One way to each square that's within this many steps.
fn moves(chart: Lake, from: Square, speed: Int) -> List<Move> {
  var found: List<Move> = [Move { steps: [], to: from }]
  for _ in 0..speed {
    for move in copy found {
      for way in Direction.all {
        to = chart.step(move.to, way) else continue
        if not found.any(other => other.to == to) {
          found.push(Move { steps: move.steps + [way], to })
        }
      }
    }
  }

  found
}
