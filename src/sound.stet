// How long sound takes to cross a lake. Time is counted in beats.
import ./lake { Direction, Lake, Square, area }

// The beats that sound takes between a square and its neighbor, the same either way. Each end that
// lies in weed slows it.
pub fn step_time(chart: Lake, from: Square, direction: Direction, to: Square) -> Int {
  claim result >= 3

  spec open_time = if direction is :n | :e | :s | :w { 3 } else { 4 }
  claim result == match (chart.terrain[from], chart.terrain[to]) {
    (:weed, :weed) => 7 * open_time
    (:weed, _) | (_, :weed) => 4 * open_time
    else => open_time
  }

  in_open_water = if direction.is_diagonal() { 4 } else { 3 }
  in_open_water * (1 + drag(chart, from) + drag(chart, to))
}

fn drag(chart: Lake, square: Square) -> Int {
  if chart.terrain[square] is :weed { 3 } else { 0 }
}

// Whether some water path from the origin to the square takes sound at most this many beats.
pub spec fn can_reach(chart: Lake, origin: Square, square: Square, beats: Int) -> Bool {
  decreases beats

  if beats < 0 { return false }
  square == origin or any back: Direction {
    chart.step(square, back) is some(before)
      and can_reach(chart, origin, before, beats - step_time(chart, square, back, before))
  }
}

// For each square, the beats that sound takes to get there, or none if it never does.
pub type Delays = [Int?; area]

pub fn is_within(delays: Delays, square: Square, beats: Int) -> Bool {
  delays[square] is some(delay) and delay <= beats
}

// Each delay is that of the quickest water path, neither shorter nor longer.
pub spec fn are_quickest(chart: Lake, origin: Square, delays: Delays) -> Bool {
  every square: Square, beats: Int {
    (delays[square] is some(delay) and delay <= beats) == can_reach(chart, origin, square, beats)
  }
}

// Shortens each square's delay by way of its neighbors, until none can be shortened.
pub fn delays_from(chart: Lake, origin: Square) -> Delays {
  claim are_quickest(chart, origin, result)

  var delays: Delays = [none; area]
  delays[origin] = 0
  loop {
    if not sweep(chart, origin, edit delays) { break }
  }

  prove every square: Square, beats: Int {
    if can_reach(chart, origin, square, beats) { delays[square] is some(delay) and delay <= beats }
  } by {
    settled_is_quickest(chart, origin, delays, square, beats)
  }

  delays
}

// Returns whether it shortened any delay.
fn sweep(chart: Lake, origin: Square, edit delays: Delays) -> Bool {
  proved require delays[origin] == 0 and are_possible(chart, origin, delays)
  claim delays[origin] == 0 and are_possible(chart, origin, delays)
  claim result or every square: Square { is_settled(chart, delays, square) }

  var has_changed = false
  for square in 0..area {
    invariant delays[origin] == 0 and are_possible(chart, origin, delays)

    // Until something changes, the squares that were found to be settled stay so.
    invariant has_changed or every done in 0..square { is_settled(chart, delays, done) }

    if shortcut(chart, delays, square) is some(delay) {
      delays[square] = delay
      has_changed = true
    }
  }

  has_changed
}

// A shorter delay for the square than the one that it has, if a neighbor offers one.
fn shortcut(chart: Lake, delays: Delays, square: Square) -> Int? {
  claim if result is none { is_settled(chart, delays, square) }
  claim if result is some(delay) {
    not is_within(delays, square, delay)
      and any back: Direction { delay_via(chart, delays, square, back) == delay }
  }

  for back in Direction.all {
    delay = delay_via(chart, delays, square, back) else continue
    if not is_within(delays, square, delay) { return delay }
  }

  none
}

// The delay of sound whose last step is from the neighbor in this direction.
fn delay_via(chart: Lake, delays: Delays, square: Square, back: Direction) -> Int? {
  before = try chart.step(square, back)
  (try delays[before]) + step_time(chart, square, back, before)
}

// The direction that the sound seems to come from, which is that of its quickest path's last step.
// At the origin there's no such step, so it's the first direction that has water. One that no other
// toll could come from would tell a boat which toll it was hearing, and where the bell had been.
pub fn bearing(chart: Lake, delays: Delays, square: Square) -> Direction {
  require delays[square] is not none
  claim is_bearing(chart, delays, square, result)

  // No toll seems to come from the land.
  claim if any way: Direction { chart.step(square, way) is not none } {
    chart.step(square, result) is not none
  }

  if delays[square] == 0 {
    return Direction.all.first_where(back => chart.step(square, back) is not none) else :n
  }

  Direction.all.first_where(back => delay_via(chart, delays, square, back) == delays[square])
    else panic("sound reaches a square from one of its neighbors")
}

// It's the first direction that the sound could have come from. On a pond of one square, there's
// none.
pub spec fn is_bearing(chart: Lake, delays: Delays, square: Square, from: Direction) -> Bool {
  every back: Direction {
    if leads_back(chart, delays, square, back) {
      leads_back(chart, delays, square, from) and Int(from) <= Int(back)
    }
  }
}

spec fn leads_back(chart: Lake, delays: Delays, square: Square, back: Direction) -> Bool {
  chart.step(square, back) is some(before)
    and delays[square] is some(delay)
    and (delay == 0
      or delays[before] is some(earlier)
        and delay == earlier + step_time(chart, square, back, before))
}

// No delay is shorter than a water path allows.
spec fn are_possible(chart: Lake, origin: Square, delays: Delays) -> Bool {
  every square: Square, beats: Int {
    if delays[square] is some(delay) and delay <= beats { can_reach(chart, origin, square, beats) }
  }
}

// No neighbor offers the square a shorter delay.
spec fn is_settled(chart: Lake, delays: Delays, square: Square) -> Bool {
  every back: Direction {
    if chart.step(square, back) is some(before) and delays[before] is some(earlier) {
      delays[square] is some(delay) and delay <= earlier + step_time(chart, square, back, before)
    }
  }
}

// If no single step is a shortcut, then by induction no path is.
proof fn settled_is_quickest(
  chart: Lake,
  origin: Square,
  delays: Delays,
  square: Square,
  beats: Int,
) {
  require delays[origin] == 0, every other: Square { is_settled(chart, delays, other) }
  claim if can_reach(chart, origin, square, beats) {
    delays[square] is some(delay) and delay <= beats
  }

  decreases beats

  if beats >= 0 {
    prove every back: Direction {
      if chart.step(square, back) is some(before)
          and can_reach(chart, origin, before, beats - step_time(chart, square, back, before)) {
        delays[square] is some(delay) and delay <= beats
      }
    } by {
      if chart.step(square, back) is some(before) {
        settled_is_quickest(
          chart,
          origin,
          delays,
          before,
          beats - step_time(chart, square, back, before),
        )
      }
    }
  }
}
