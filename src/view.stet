// What each seat may know. A boat's screen is drawn from this alone, so it can't show anything
// else, and it's all that a computer player is given.
import ./game { Cast, Game, Turn }
import ./lake { Lake, Square }
import ./water { Hearing }

// A boat as everyone sees it, without its plan.
pub data Hull { square: Square, hooks: Size }

// What happens above the water, in plain sight.
pub data Surface { chart: Lake, turn: Turn, hulls: List<Hull>, casts: List<Cast> }

pub data BoatView {
  surface: Surface,
  track: List<Square>,  // where this boat was in each turn
  hearings: List<Hearing>,
}

// As much of the bell's screen as a computer bell has a use for.
pub data BellView { surface: Surface, square: Square }

pub fn surface(played: Game) -> Surface {
  Surface {
    chart: played.water.chart,
    turn: played.turn,
    hulls: played.boats.map(boat => Hull { square: boat.square, hooks: boat.hooks }),
    casts: played.casts,
  }
}

pub fn from_boat(played: Game, boat: Int) -> BoatView {
  BoatView {
    surface: surface(played),
    track: track(played, boat),
    hearings: played.water.hearings(boat),
  }
}

// What the other boats know of this one.
pub fn without_hearings(played: Game, boat: Int) -> BoatView {
  BoatView { surface: surface(played), track: track(played, boat), hearings: [] }
}

pub fn from_bell(played: Game) -> BellView {
  BellView { surface: surface(played), square: played.bell }
}

fn track(played: Game, boat: Int) -> List<Square> {
  require 0 <= boat < played.boats.size
  claim never panics
  claim result.size == played.turn + 1
  claim every turn, square in result { square == played.scenes[turn].boats[boat] }

  played.scenes.map(scene => scene.boats[boat])
}

// Whether the boats lie in the same places in two games, their hooks have had the same luck, and
// this one has heard the same. The bell, its tolls, everyone's plans and what the other boats have
// heard may all differ.
pub spec fn have_same_clues(a: Game, b: Game, boat: Int) -> Bool {
  a.boats.size == b.boats.size
    and (every number in 0..a.boats.size {
      a.boats[number].square == b.boats[number].square
        and a.boats[number].hooks == b.boats[number].hooks
    })
    and a.casts == b.casts
    and is_permutation(water.heard_by(a.water, boat), water.heard_by(b.water, boat))
}

// The same, and the boats got there the same way, on the same lake.
pub spec fn look_alike(a: Game, b: Game, boat: Int) -> Bool {
  have_same_clues(a, b, boat)
    and a.water.chart == b.water.chart
    and a.turn == b.turn
    and every turn in 0..=a.turn { a.scenes[turn].boats == b.scenes[turn].boats }
}

// Games start out alike, wherever the bell is put.
pub proof fn hides_the_start(chart: Lake, one: Square, other: Square, docks: [Square], boat: Int) {
  require chart.is_wet(one), chart.is_wet(other)
  require not docks.is_empty(), docks.all(dock => chart.is_wet(dock))
  claim if game.new(chart, one, docks) returns a and game.new(chart, other, docks) returns b {
    look_alike(a, b, boat)
  }
}

pub proof fn hides_the_bell(a: Game, b: Game, boat: Int) {
  require 0 <= boat < a.boats.size, look_alike(a, b, boat)
  claim from_boat(a, boat) == from_boat(b, boat)

  water.hides_the_order(a.water, b.water, boat)
}

pub proof fn hides_other_hearings(a: Game, b: Game, boat: Int, other: Int) {
  require 0 <= other < a.boats.size, look_alike(a, b, boat)
  claim without_hearings(a, other) == without_hearings(b, other)
}

// Whether two games differ at most in everyone's plans, in what the boats have heard and in where
// the pieces were in earlier turns.
pub spec fn look_alike_to_bell(a: Game, b: Game) -> Bool {
  a.water.chart == b.water.chart
    and a.turn == b.turn
    and a.bell == b.bell
    and a.water.tolls == b.water.tolls
    and a.casts == b.casts
    and a.boats.size == b.boats.size
    and every number in 0..a.boats.size {
      a.boats[number].square == b.boats[number].square
        and a.boats[number].hooks == b.boats[number].hooks
    }
}

pub proof fn hides_the_orders(a: Game, b: Game) {
  require look_alike_to_bell(a, b)
  claim from_bell(a) == from_bell(b)
}
