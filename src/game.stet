// The rules of one game. Everyone plans in secret, and then a turn is played: all move at once, the
// bell may toll, the sound spreads and the hooks are judged.
import ./lake { Direction, Lake, Square, distance }
import ./water { Beat, Water }

pub const last_turn = 24
const beats_per_turn = 10
pub const toll_interval = 3  // The bell tolls at least once in this many turns.
pub const bell_speed = 1
pub const boat_speed = 2

// A boat is slower in a turn that it hooks, so the bell can see it coming.
pub const hooking_speed = 1
pub const hook_reach = 1
pub const tremble_reach = 3  // A hook that misses by no more than this trembles.
pub const fleet_hooks = 6    // They're shared out evenly, rounding up.

// Turn 0 is the start, before anyone has moved.
pub type Turn = Int where 0 <= it <= last_turn

pub fn first_beat(turn: Turn) -> Beat {
  claim result == 10 * turn

  turn * beats_per_turn
}

pub fn last_beat(turn: Turn) -> Beat {
  claim result == 10 * turn + 9

  first_beat(turn) + beats_per_turn - 1
}

pub fn turn_of(at: Beat) -> Int {
  claim 10 * result <= at <= 10 * result + 9

  at / beats_per_turn
}

// How far into its turn a beat is.
pub fn beat_in_turn(at: Beat) -> Int { at % beats_per_turn }

// Steps to take, and whether to act after them. The bell acts by tolling, and a boat by hooking.
pub data Order { steps: List<Direction> = [], acts: Bool = false }

// An order that has been found to be legal.
pub data Plan { to: Square, acts: Bool }

pub type IllegalOrder = too_far | aground | no_hooks

pub data Boat { square: Square, hooks: Size, plan: Plan? = none }

pub type Bite = caught | trembles | nothing

// A hook that was dropped.
pub data Cast { turn: Turn, boat: Int, square: Square, bite: Bite }

// The proofs of secrecy let a boat know the whole of a cast, so it must hold nothing more.
claim every a: Cast, b: Cast {
  (a == b) == (a.turn == b.turn and a.boat == b.boat and a.square == b.square and a.bite == b.bite)
}

// Where everyone was at the end of a turn.
pub data Scene { bell: Square, boats: List<Square> }

pub type Outcome = hooked | dawn | out_of_hooks

pub type Game {
  pub readonly water: Water,
  pub readonly turn: Turn = 0,  // the last one that was played
  pub readonly bell: Square,
  pub readonly bell_plan: Plan? = none,
  pub readonly boats: List<Boat>,
  pub readonly casts: List<Cast> = [],
  pub readonly scenes: List<Scene>,  // one for each turn, from turn 0
}
  claim @scenes.size == @turn + 1
  claim every scene in @scenes { scene.boats.size == @boats.size }
  claim can_follow(@water.chart, @bell, @bell_plan, bell_speed)
  claim every boat in @boats { is_sound(@water.chart, boat) }

  // The bell has tolled in one of the last three turns.
  claim @turn == 0
    or @water.tolls.last() is some(toll)
      and (@turn - 2) * beats_per_turn <= toll.struck_at <= @turn * beats_per_turn

  // Whatever anyone does, the sounds that are on their way stay as they are.
  claim every method { water.keeps_sounds((old self).water, @water) }

  // Nor is a hearing ever forgotten, which would let a boat hear its toll again.
  claim every method { water.keeps_arrivals((old self).water, @water) }

spec fn can_follow(chart: Lake, from: Square, plan: Plan?, speed: Int) -> Bool {
  chart.is_wet(from)
    and if plan is some(next) {
      chart.is_wet(next.to)
        and distance(from, next.to) <= speed
        and can_travel(chart, from, next.to, speed)
    } else {
      true
    }
}

// Whether at most this many steps lead from one square to the other, all by water.
spec fn can_travel(chart: Lake, from: Square, to: Square, steps: Int) -> Bool {
  decreases steps

  from == to
    or steps > 0 and any direction: Direction {
      chart.step(from, direction) is some(next) and can_travel(chart, next, to, steps - 1)
    }
}

// Where the steps lead, or none if land is in the way.
spec fn destination(chart: Lake, from: Square, steps: [Direction]) -> Square? {
  last = steps.last() else return from
  chart.step(try destination(chart, from, steps[..steps.size - 1]), last)
}

spec fn is_legal(chart: Lake, from: Square, order: Order, speed: Int) -> Bool {
  order.steps.size <= speed and destination(chart, from, order.steps) is not none
}

pub spec fn is_plan_for(plan: Plan?, chart: Lake, from: Square, order: Order) -> Bool {
  plan is some(next)
    and next.to == destination(chart, from, order.steps)
    and next.acts == order.acts
}

spec fn is_sound(chart: Lake, boat: Boat) -> Bool {
  can_follow(chart, boat.square, boat.plan, boat_speed)
    and if boat.plan is some(next) and next.acts {
      boat.hooks > 0 and distance(boat.square, next.to) <= hooking_speed
    } else {
      true
    }
}

pub fn new(chart: Lake, bell: Square, docks: [Square]) -> Game {
  require chart.is_wet(bell), not docks.is_empty(), docks.all(dock => chart.is_wet(dock))
  claim result.turn == 0 and result.water.chart == chart and result.bell == bell
  claim result.boats.size == docks.size
  claim every number, boat in result.boats { boat.square == docks[number] }

  // Each boat has the fewest hooks that give the fleet at least six.
  claim every boat in result.boats { (boat.hooks - 1) * docks.size < 6 <= boat.hooks * docks.size }

  hooks = fleet_hooks.ceil_div(docks.size)
  Game {
    water: water.calm(chart),
    bell,
    boats: docks.map(square => Boat { square, hooks }),
    scenes: [Scene { bell, boats: docks }],
  }
}

fn make_plan(chart: Lake, from: Square, order: Order, speed: Int) -> Plan {
  proved require chart.is_wet(from) and speed <= 2
  claim succeeds == is_legal(chart, from, order, speed)
  claim if succeeds {
    can_follow(chart, from, result, speed) and is_plan_for(result, chart, from, order)
  }

  if order.steps.size > speed { fail IllegalOrder.too_far }
  var to = from
  for taken, direction in order.steps {
    invariant chart.is_wet(to) and distance(from, to) <= taken
    invariant destination(chart, from, order.steps[..taken]) == to

    to = chart.step(to, direction) else fail IllegalOrder.aground
  }

  Plan { to, acts: order.acts }
}

pub fn Game.must_toll(self) -> Bool {
  claim result
    == (@turn == 0 or @water.tolls.last() is some(toll) and toll.struck_at < 10 * (@turn - 1))

  latest = @water.tolls.last() else return true
  @turn == 0 or @turn + 1 - turn_of(latest.struck_at) >= toll_interval
}

// The number of the toll that was struck in this turn, or none if the bell kept silent.
pub fn Game.toll_in(self, turn: Turn) -> Int? {
  @water.tolls.find_last_where(toll => toll.struck_at == first_beat(turn))
}

// A new order replaces one that was given earlier in the turn.
pub fn Game.order_bell(edit self, order: Order) {
  claim succeeds == is_legal(@water.chart, @bell, order, 1)
  claim if succeeds { is_plan_for(@bell_plan, @water.chart, @bell, order) }
  claim if fails { @bell_plan == old @bell_plan }
  claim identical(self, Game { ..old self, bell_plan: @bell_plan })

  @bell_plan = make_plan(@water.chart, @bell, order, bell_speed)
}

pub fn Game.order_boat(edit self, number: Int, order: Order) {
  require 0 <= number < @boats.size

  spec boat = (old @boats)[number]
  claim succeeds
    == if order.acts {
      boat.hooks > 0 and is_legal(@water.chart, boat.square, order, 1)
    } else {
      is_legal(@water.chart, boat.square, order, 2)
    }

  claim if succeeds {
    is_plan_for(@boats[number].plan, @water.chart, boat.square, order)
  }

  claim if fails { @boats[number].plan == boat.plan }

  // An order changes nothing but its own boat's plan.
  claim identical(self, Game { ..old self, boats: @boats }) and @boats.size == (old @boats).size
  claim @boats[number].square == boat.square and @boats[number].hooks == boat.hooks
  claim every other in 0..@boats.size { other == number or @boats[other] == (old @boats)[other] }

  if order.acts and @boats[number].hooks == 0 { fail IllegalOrder.no_hooks }
  speed = if order.acts { hooking_speed } else { boat_speed }
  @boats[number].plan = make_plan(@water.chart, @boats[number].square, order, speed)
}

// The boat stays where it is, and its hooks are lost.
pub fn Game.abandon_boat(edit self, number: Int) {
  require 0 <= number < @boats.size
  claim identical(self, Game { ..old self, boats: @boats }) and @boats.size == (old @boats).size
  claim @boats[number] == Boat { square: (old @boats)[number].square, hooks: 0, plan: none }
  claim every other in 0..@boats.size { other == number or @boats[other] == (old @boats)[other] }

  @boats[number] = Boat { square: @boats[number].square, hooks: 0 }
}

pub fn Game.outcome(self) -> Outcome? {
  spec is_caught = any cast in @casts { cast.bite is :caught }
  spec has_hooks = any boat in @boats { boat.hooks > 0 }
  claim (result == :hooked) == is_caught
  claim (result is none) == (not is_caught and has_hooks and @turn < 24)

  if @casts.any(cast => cast.bite is :caught) { return :hooked }
  if @boats.all(boat => boat.hooks == 0) { return :out_of_hooks }
  if @turn == last_turn { :dawn } else { none }
}

// Whoever has no plan stays where they are.
pub fn Game.play_turn(edit self) {
  require @outcome() is none
  claim @turn == old @turn + 1 and @boats.size == (old @boats).size
  claim distance(old @bell, @bell) <= 1
  claim every number, boat in @boats { distance((old @boats)[number].square, boat.square) <= 2 }

  // Nobody crosses land.
  claim can_travel(@water.chart, old @bell, @bell, 1)
  claim every number, boat in @boats {
    can_travel(@water.chart, (old @boats)[number].square, boat.square, 2)
  }

  // Everyone does as they planned, and a plan lasts for one turn.
  claim @bell == ((old @bell_plan)?.to else old @bell) and @bell_plan is none
  claim every number, boat in @boats { has_obeyed((old @boats)[number], boat) }

  // The boats win exactly when one of them drops a hook within a square of where the bell now is.
  claim (@outcome() == :hooked) == any boat in old @boats { is_hooking(boat, @bell) }

  // Each hook that's dropped is judged, and no other.
  claim (old @casts).size <= @casts.size and @casts[..(old @casts).size] == old @casts
  claim are_judged(@casts[(old @casts).size..], old @boats, @turn, @bell)

  // The bell tolls once if it chose to or had to, and otherwise keeps silent.
  claim @water.tolls.size - (old @water).tolls.size
    == if (old @bell_plan)?.acts == true or (old self).must_toll() { 1 } else { 0 }

  // A toll comes from where the bell now is.
  claim every i in (old @water).tolls.size..@water.tolls.size {
    @water.tolls[i].origin == @bell and @water.tolls[i].struck_at == first_beat(@turn)
  }

  // Each boat hears what reaches it this turn, on the square that it has rowed to, and on the beat
  // that the sound gets there.
  claim every number, boat in @boats { has_missed_nothing(@water, number, boat.square, @turn) }
  claim are_heard_aboard(@water, (old @water).arrivals.size, @boats, @turn)

  // The record that the replay shows is what happened.
  claim @scenes[..@turn] == old @scenes and @scenes[@turn].bell == @bell
  claim @scenes[@turn].boats == @boats.map(boat => boat.square)

  turn = @turn + 1
  plan = @bell_plan else Plan { to: @bell, acts: false }
  if plan.acts or @must_toll() { @water.strike(plan.to, first_beat(turn)) }
  @turn = turn
  @bell = plan.to
  @bell_plan = none
  @casts.append(cast_hooks(@boats, turn, @bell))
  @boats = @boats.map(boat => boat.moved())
  @scenes.push(Scene { bell: @bell, boats: @boats.map(boat => boat.square) })
  listen(edit @water, @boats, turn)
}

pub spec fn has_obeyed(before: Boat, after: Boat) -> Bool {
  after.square == (before.plan?.to else before.square)
    and after.hooks == before.hooks - (if before.plan?.acts == true { 1 } else { 0 })
    and after.plan is none
}

spec fn is_hooking(boat: Boat, bell: Square) -> Bool {
  boat.plan is some(plan) and plan.acts and distance(plan.to, bell) <= 1
}

spec fn are_judged(casts: [Cast], boats: [Boat], turn: Turn, bell: Square) -> Bool {
  casts.size == boats.count(boat => boat.plan?.acts == true)
    and (every i in 1..casts.size { casts[i - 1].boat < casts[i].boat })
    and every cast in casts {
      gap = distance(cast.square, bell)
      0 <= cast.boat < boats.size
        and boats[cast.boat].plan == Plan { to: cast.square, acts: true }
        and cast.turn == turn
        and (cast.bite is :caught) == (gap <= 1)
        and (cast.bite is :nothing) == (gap > 3)
    }
}

fn Boat.moved(self) -> Boat {
  plan = @plan else return self
  Boat { square: plan.to, hooks: if plan.acts { @hooks - 1 } else { @hooks } }
}

fn cast_hooks(boats: [Boat], turn: Turn, bell: Square) -> List<Cast> {
  claim result.any(cast => cast.bite is :caught) == any boat in boats { is_hooking(boat, bell) }
  claim are_judged(result, boats, turn, bell)

  var casts = List<Cast>()
  for number, boat in boats {
    if boat.plan is some(plan) and plan.acts {
      casts.push(Cast { turn, boat: number, square: plan.to, bite: judge(plan.to, bell) })
    }
  }

  casts
}

pub fn judge(hook: Square, bell: Square) -> Bite {
  gap = distance(hook, bell)
  if gap <= hook_reach { :caught } else if gap <= tremble_reach { :trembles } else { :nothing }
}

fn listen(edit waters: Water, boats: [Boat], turn: Turn) {
  claim waters.chart == (old waters).chart and waters.tolls == (old waters).tolls
  claim water.keeps_arrivals(old waters, waters)
  claim every number, boat in boats { has_missed_nothing(waters, number, boat.square, turn) }
  claim are_heard_aboard(waters, (old waters).arrivals.size, boats, turn)

  for number, boat in boats {
    waters.listen(number, boat.square, first_beat(turn), last_beat(turn) + 1)
  }
}

spec fn has_missed_nothing(waters: Water, boat: Int, square: Square, turn: Turn) -> Bool {
  every number in 0..waters.tolls.size {
    if water.has_reached(waters.chart, waters.tolls[number], square, 10 * turn + 9) {
      waters.has_heard(boat, number)
    }
  }
}

// Each arrival from position `first` on was heard in this turn, where its boat now lies. It's on
// beat 0 if the sound had got there already, and otherwise on the beat that it did.
spec fn are_heard_aboard(waters: Water, first: Size, boats: [Boat], turn: Turn) -> Bool {
  first <= waters.arrivals.size and every i in first..waters.arrivals.size {
    arrival = waters.arrivals[i]
    at = arrival.hearing.at
    0 <= arrival.boat < boats.size
      and arrival.square == boats[arrival.boat].square
      and 10 * turn <= at <= 10 * turn + 9
      and 0 <= arrival.toll < waters.tolls.size
      and (at == 10 * turn
        or not water.has_reached(waters.chart, waters.tolls[arrival.toll], arrival.square, at - 1))
  }
}
