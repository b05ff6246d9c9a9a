// Where a boat should think the bell is. This follows every path that the bell could have taken, a
// turn at a time, and drops those whose tolls or hooks would have gone otherwise than they did.
import ./atlas { Atlas }
import ./game { Turn, first_beat, last_beat, toll_interval, turn_of }
import ./lake { Square, area }
import ./view { BoatView }
import ./water { Hearing }

// These are guesses about the bell's habits. None may be 0 or 1, or a bell with other habits could
// be ruled out everywhere.
const chance_of_staying = 0.3
const chance_of_early_toll = 0.1

// A weight for each square.
pub type Odds = [F64; area]

// Paths are added together if they end on the same square and have the same Tally. It counts the
// turns since the bell tolled, and how many of its tolls the boat has heard by now. Keeping track
// of which toll gave which hearing would rule out a little more, but could take exponential time.
data Tally { silence: Int, heard: Int }

type Paths = Map<Tally, Odds>

// The chance that the bell is on each square once it has made its next move.
pub fn forecast(seen: BoatView) -> Odds {
  known = atlas.of(seen.surface.chart)
  var anywhere: Odds = [0.0; area]
  for square in known.waters { anywhere[square] = 1.0 }

  // The bell starts out due to toll.
  var paths = Map.of_pairs([(Tally { silence: toll_interval - 1, heard: 0 }, anywhere)])
  for turn in 1..=seen.surface.turn { paths = follow_turn(known, seen, turn, paths) }

  var odds: Odds = [0.0; area]
  for _, ends in paths {
    for square, weight in ends { odds[square] += weight }
  }

  total = odds.sum()
  for edit weight in odds { weight /= total }
  after_move(known, odds)
}

fn follow_turn(known: Atlas, seen: BoatView, turn: Turn, before: Paths) -> Paths {
  // The squares that fit this turn's hooks, and those of them where a toll would fit the hearings.
  casts = seen.surface.casts.filter(cast => cast.turn == turn)
  places = known.waters.filter(square => {
    casts.all(cast => game.judge(cast.square, square) == cast.bite)
  })

  var unheard_from = List<Square>(), heard_from = List<Square>()
  for square in places {
    match would_hear(known, seen.track, square, turn) {
      none => unheard_from.push(square)
      some(hearing) => if seen.hearings.has(hearing) { heard_from.push(square) }
    }
  }

  var after = Paths()
  for Tally { silence, heard }, odds in before {
    moved = after_move(known, odds)
    is_due = silence == toll_interval - 1
    tolling = if is_due { 1.0 } else { chance_of_early_toll }
    add(edit after, Tally { silence: 0, heard }, moved, unheard_from, tolling)
    add(edit after, Tally { silence: 0, heard: heard + 1 }, moved, heard_from, tolling)
    if not is_due {
      add(edit after, Tally { silence: silence + 1, heard }, moved, places, 1.0 - tolling)
    }
  }

  // A later toll can't explain what had been heard by the end of this turn.
  to_explain = seen.hearings.count(hearing => turn_of(hearing.at) <= turn)
  after.retain((tally, _) => to_explain <= tally.heard <= seen.hearings.size)
  after
}

// Adds the paths that end on these squares, times the chance that the bell did as the tally says.
fn add(edit paths: Paths, tally: Tally, odds: Odds, squares: [Square], chance: F64) {
  if squares.all(square => odds[square] == 0.0) { return }
  edit ends = paths.get_or_insert(tally, [0.0; area])
  for square in squares { ends[square] += odds[square] * chance }
}

fn after_move(known: Atlas, odds: Odds) -> Odds {
  var moved: Odds = [0.0; area]
  for square, weight in odds {
    if weight == 0.0 { continue }
    moved[square] += weight * chance_of_staying
    share = weight * (1.0 - chance_of_staying) / F64(known.neighbors[square].size)
    for next in known.neighbors[square] { moved[next] += share }
  }

  moved
}

// What a boat on this track would have heard of a toll, or none if it wouldn't have come yet.
fn would_hear(known: Atlas, track: [Square], origin: Square, struck: Turn) -> Hearing? {
  for turn in struck..track.size {
    route = known.route(origin, track[turn])
    at = max(first_beat(turn), first_beat(struck) + route.delay)
    if at <= last_beat(turn) { return Hearing { at, from: route.from } }
  }

  none
}
