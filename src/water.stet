// The tolls that have been struck, and which boat has heard which.
import ./lake { Direction, Lake, Square }
import ./sound { Delays }

// A time in the game.
pub type Beat = Size

// A toll's whole future is worked out as it's struck, so it has no tie to the bell after that.
pub data Toll { origin: Square, struck_at: Beat, delays: Frozen<Delays> }

// All that a boat is told of a toll.
pub data Hearing { at: Beat, from: Direction }

// The proofs of secrecy let a boat know the whole of a hearing, so it must hold nothing more.
claim every a: Hearing, b: Hearing { (a == b) == (a.at == b.at and a.from == b.from) }

fn Hearing.sort_key(self) -> (Int, Int) { (@at, Int(@from)) }

// The truth behind a hearing, which only the replay shows.
pub data Arrival { boat: Int, toll: Int, square: Square, hearing: Hearing }

pub type Water {
  pub readonly chart: Lake,
  pub readonly tolls: List<Toll> = [],
  pub readonly arrivals: List<Arrival> = [],
}
  claim every toll in @tolls { sound.are_quickest(@chart, toll.origin, toll.delays) }

  // Each toll reaches a boat at most once.
  claim every i in 0..@arrivals.size, j in 0..i {
    @arrivals[i].boat != @arrivals[j].boat or @arrivals[i].toll != @arrivals[j].toll
  }

  // It never does so sooner than the quickest water path allows.
  claim every arrival in @arrivals {
    0 <= arrival.toll < @tolls.size
      and has_reached(@chart, @tolls[arrival.toll], arrival.square, arrival.hearing.at)
  }

  // It comes from the side that its quickest path does.
  claim every arrival in @arrivals {
    0 <= arrival.toll < @tolls.size
      and sound.is_bearing(
        @chart,
        @tolls[arrival.toll].delays,
        arrival.square,
        arrival.hearing.from,
      )
  }

  // Nothing alters a sound that's on its way.
  claim every method { keeps_sounds(old self, self) }

pub spec fn has_reached(chart: Lake, toll: Toll, square: Square, at: Int) -> Bool {
  sound.can_reach(chart, toll.origin, square, at - toll.struck_at)
}

pub spec fn keeps_sounds(before: Water, after: Water) -> Bool {
  after.chart == before.chart
    and before.tolls.size <= after.tolls.size
    and every i in 0..before.tolls.size { after.tolls[i] == before.tolls[i] }
}

pub spec fn keeps_arrivals(before: Water, after: Water) -> Bool {
  before.arrivals.size <= after.arrivals.size
    and every i in 0..before.arrivals.size { after.arrivals[i] == before.arrivals[i] }
}

pub fn calm(take chart: Lake) -> Water { Water { chart } }

pub fn Water.strike(edit self, origin: Square, at: Beat) {
  claim @tolls.size == (old @tolls).size + 1 and @arrivals == old @arrivals
  claim @tolls[@tolls.size - 1].origin == origin and @tolls[@tolls.size - 1].struck_at == at

  @tolls.push(Toll { origin, struck_at: at, delays: Frozen.of(sound.delays_from(@chart, origin)) })
}

pub fn Water.has_heard(self, boat: Int, toll: Int) -> Bool {
  @arrivals.any(arrival => arrival.boat == boat and arrival.toll == toll)
}

// Has a boat lie on a square for the beats `start..end`. If it has just rowed inside a ring that it
// hadn't heard, it hears that at `start`.
pub fn Water.listen(edit self, boat: Int, square: Square, start: Beat, end: Beat) {
  require start < end
  claim @tolls == old @tolls
  claim (old @arrivals).size <= @arrivals.size
    and @arrivals[..(old @arrivals).size] == old @arrivals

  // No toll that has got here is missed.
  claim every number in 0..@tolls.size {
    if has_reached(@chart, @tolls[number], square, end - 1) { @has_heard(boat, number) }
  }

  // What's new is heard by this boat, here, and as soon as it could be.
  claim every i in (old @arrivals).size..@arrivals.size {
    is_prompt(@chart, @tolls, @arrivals[i], boat, square, start, end)
  }

  for number in 0..@tolls.size {
    if @has_heard(boat, number) { continue }
    hearing = first_hearing(@chart, @tolls[number], square, start, end) else continue
    @record(Arrival { boat, toll: number, square, hearing })
  }
}

fn Water.record(edit self, arrival: Arrival) {
  proved require 0 <= arrival.toll < @tolls.size and not @has_heard(arrival.boat, arrival.toll)
  proved require has_reached(@chart, @tolls[arrival.toll], arrival.square, arrival.hearing.at)
  proved require sound.is_bearing(
    @chart,
    @tolls[arrival.toll].delays,
    arrival.square,
    arrival.hearing.from,
  )
  claim @chart == old @chart and @tolls == old @tolls and @arrivals == old @arrivals + [arrival]

  @arrivals.push(arrival)
}

// How the toll sounds on the first beat of `start..end` by which it has got to the square.
fn first_hearing(chart: Lake, toll: Toll, square: Square, start: Beat, end: Beat) -> Hearing? {
  proved require start < end and sound.are_quickest(chart, toll.origin, toll.delays)
  claim (result is not none) == has_reached(chart, toll, square, end - 1)
  claim if result is some(hearing) {
    start <= hearing.at < end
      and has_reached(chart, toll, square, hearing.at)
      and (hearing.at == start or not has_reached(chart, toll, square, hearing.at - 1))
      and sound.is_bearing(chart, toll.delays, square, hearing.from)
  }

  at = max(start, toll.struck_at + (try toll.delays[square]))
  if at >= end { return none }
  Hearing { at, from: sound.bearing(chart, toll.delays, square) }
}

spec fn is_prompt(
  chart: Lake,
  tolls: [Toll],
  arrival: Arrival,
  boat: Int,
  square: Square,
  start: Beat,
  end: Beat,
) -> Bool {
  at = arrival.hearing.at
  arrival.boat == boat
    and arrival.square == square
    and start <= at < end
    and 0 <= arrival.toll < tolls.size
    and (at == start or not has_reached(chart, tolls[arrival.toll], square, at - 1))
}

// All that a boat has heard. It's sorted, or the order of two hearings on one beat would show which
// toll was the older.
pub fn Water.hearings(self, boat: Int) -> List<Hearing> {
  claim every i in 1..result.size { result[i - 1].sort_key() <= result[i].sort_key() }
  claim is_permutation(result, heard_by(self, boat))

  @arrivals
    .filter(arrival => arrival.boat == boat)
    .map(arrival => arrival.hearing)
    .sorted_by(hearing => hearing.sort_key())
}

pub spec fn heard_by(waters: Water, boat: Int) -> [Hearing] {
  waters.arrivals.filter(arrival => arrival.boat == boat).map(arrival => arrival.hearing)
}

// It makes no difference which toll gave which hearing.
pub proof fn hides_the_order(a: Water, b: Water, boat: Int) {
  require is_permutation(heard_by(a, boat), heard_by(b, boat))
  claim a.hearings(boat) == b.hearings(boat)

  permutation_sorted(a.hearings(boat), b.hearings(boat), (x, y) => x.sort_key() < y.sort_key())
}
