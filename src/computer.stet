// How a computer player chooses its order. It's given only its own seat's view of the game and its
// own luck, and it remembers nothing, so it has no way to cheat.
import random { Rng }
import ./atlas { Atlas }
import ./game { Order, bell_speed, boat_speed, hook_reach, hooking_speed, last_turn }
import ./hunch
import ./lake { Direction, Lake, Square, distance }
import ./view { BellView, BoatView, Surface }

// A boat with time to spare waits for this chance of a catch before it spends a hook.
const worthwhile_chance = 0.4

// The bell feels safe this many steps from the nearest hook. It's drawn to weed, which delays its
// tolls, and to open water, where it can't be cornered. These are all measured in steps.
const safe_gap = 6
const worth_of_weed = 0.5
const worth_of_exit = 0.2

const chance_of_early_toll = 0.3

// How much luck may add to a square's score, so that a computer's moves can't be foreseen.
const boat_whim = 0.01
const bell_whim = 1.0

// Hooks if that's likely enough to catch the bell, and otherwise rows to where it's likely to be.
pub fn boat_order(seen: BoatView, boat: Int, edit luck: Rng) -> Order {
  chart = seen.surface.chart
  known = atlas.of(chart)
  hull = seen.surface.hulls[boat]
  odds = hunch.forecast(seen)

  if hull.hooks > 0 {
    (cast, chance) = best_move(chart, hull.square, hooking_speed, boat_whim, edit luck, to => {
      known.waters.sum(bell => if distance(to, bell) <= hook_reach { odds[bell] } else { 0.0 })
    })

    // Hooks are worth nothing at dawn, so it's less choosy as that nears.
    turns_left = last_turn - seen.surface.turn
    if chance > worthwhile_chance * F64(max(turns_left - hull.hooks, 0)) / F64(turns_left) {
      return Order { steps: cast, acts: true }
    }
  }

  // The square root has it make for one likely place, and not lie midway between two.
  (steps, _) = best_move(chart, hull.square, boat_speed, boat_whim, edit luck, to => {
    -known.waters.sum(bell => odds[bell] * F64(known.route(bell, to).steps).sqrt())
  })

  Order { steps }
}

// Keeps away from the boats that still have hooks.
pub fn bell_order(seen: BellView, edit luck: Rng) -> Order {
  chart = seen.surface.chart
  known = atlas.of(chart)
  (steps, _) = best_move(chart, seen.square, bell_speed, bell_whim, edit luck, to => {
    cover = if chart.terrain[to] is :weed { worth_of_weed } else { 0.0 }
    F64(gap(known, seen.surface, to)) + cover + worth_of_exit * F64(known.neighbors[to].size)
  })

  // An early toll from a safe place puts off the next, and the boats can't tell when it was struck.
  is_safe = gap(known, seen.surface, seen.square) == safe_gap
  Order { steps, acts: is_safe and luck.chance(chance_of_early_toll) }
}

// The steps from the nearest boat that has a hook, up to `safe_gap`.
fn gap(known: Atlas, surface: Surface, square: Square) -> Int {
  var least = safe_gap
  for hull in surface.hulls {
    if hull.hooks > 0 {
      least = min(least, Int(known.route(hull.square, square).steps))
    }
  }

  least
}

// The steps to the square in reach that has the highest score, give or take a whim, and that score.
fn best_move(
  chart: Lake,
  from: Square,
  speed: Int,
  whim: F64,
  edit luck: Rng,
  score: fn(Square) -> F64,
) -> (List<Direction>, F64) {
  options = moves(chart, from, speed)
  best = options.max_by(move => score(move.to) + whim * luck.float())
    else panic("a piece can always stay where it is")
  (best.steps, score(best.to))
}

data Move { steps: List<Direction>, to: Square }

// One way to each square that's within this many steps.
fn moves(chart: Lake, from: Square, speed: Int) -> List<Move> {
  var found: List<Move> = [Move { steps: [], to: from }]
  for _ in 0..speed {
    for move in copy found {
      for way in Direction.all {
        to = chart.step(move.to, way) else continue
        if not found.any(other => other.to == to) {
          found.push(Move { steps: move.steps + [way], to })
        }
      }
    }
  }

  found
}
