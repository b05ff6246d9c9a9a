// What a boat may know. Its screen is drawn from this alone, so it can't show anything else.
import ./game { Cast, Game, Turn }
import ./lake { Lake, Square }
import ./water { Hearing }

// A boat as everyone sees it, without its plan.
pub data Hull { square: Square, hooks: Size }

// What happens above the water, in plain sight.
pub data Surface { chart: Lake, turn: Turn, hulls: List<Hull>, casts: List<Cast> }

pub data BoatView {
  surface: Surface,
  track: List<Square>,  // where this boat was in each turn
  hearings: List<Hearing>,
}

pub fn surface(played: Game) -> Surface {
  Surface {
    chart: played.water.chart,
    turn: played.turn,
    hulls: played.boats.map(boat => Hull { square: boat.square, hooks: boat.hooks }),
    casts: played.casts,
  }
}

pub fn from_boat(played: Game, boat: Int) -> BoatView {
  BoatView {
    surface: surface(played),
    track: track(played, boat),
    hearings: played.water.hearings(boat),
  }
}

fn track(played: Game, boat: Int) -> List<Square> { played.scenes.map(scene => scene.boats[boat]) }

// Take two games in which the boats did the same, the hooks had the same luck, and this boat heard
// the same. It can't tell them apart, however the bell, its tolls and the others' hearings differ.
pub proof fn hides_the_bell(a: Game, b: Game, boat: Int) {
  require a.water.chart == b.water.chart and a.turn == b.turn
  require a.boats == b.boats and a.casts == b.casts and track(a, boat) == track(b, boat)
  require a.water.hearings(boat) == b.water.hearings(boat)
  claim from_boat(a, boat) == from_boat(b, boat)
}
