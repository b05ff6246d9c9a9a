// What one player did in a game, with a line for each turn.
import ./command { refusal }
import ./game { Bite, Game, turn_of }
import ./lake { Square, square_name }
import ./named_game { NamedGame }
import ./screen { clock }
import ./view { BoatView }

// A log with nothing held back.
pub fn in_full(named: NamedGame, name: Str) -> Text {
  if name == named.bell { return of_bell(named.played, name) }
  boat = boat_named(named.rowers, name)
  of_boat(view.from_boat(named.played, boat), boat, name)
}

// What the boat `reader` may see of a log while the game is under way (rule 4 in NOTES.md).
pub fn for_boat(named: NamedGame, reader: Int, name: Str) -> Text {
  if name == named.bell {
    fail refusal("The bell's log is hidden until the game is over.")
  }

  played = named.played
  boat = boat_named(named.rowers, name)
  if boat == reader { return of_boat(view.from_boat(played, boat), boat, name) }

  // Without this note, the log would seem to say that the boat has heard nothing.
  note = if played.turn == 0 { "" } else { "\nWhat {name} heard is hidden until the game is over." }
  of_boat(view.without_hearings(played, boat), boat, name) + note
}

fn boat_named(rowers: [Text], name: Str) -> Int {
  rowers.find_where(rower => rower == name)
    else fail refusal("Nobody of that name played in this game.")
}

fn of_bell(played: Game, name: Str) -> Text {
  var text = heading(name)
  for turn, scene in played.scenes {
    text.add(new_line(turn, scene.bell))
    if played.toll_in(turn) is not none { text.add(" Tolled.") }
  }

  text
}

fn of_boat(seen: BoatView, boat: Int, name: Str) -> Text {
  var text = heading(name)
  for turn, square in seen.track {
    text.add(new_line(turn, square))
    for cast in seen.surface.casts {
      if cast.turn == turn and cast.boat == boat { text.add(" Hook: {verdict(cast.bite)}.") }
    }

    for hearing in seen.hearings {
      if turn_of(hearing.at) == turn {
        text.add(" Heard {clock(hearing.at)} from the {hearing.from.title}.")
      }
    }
  }

  text
}

fn heading(name: Str) -> Text { "== Log of {name} ==" }

fn new_line(turn: Int, square: Square) -> Text { "\nTurn {turn}: {square_name(square)}." }

table verdict(bite: Bite) -> Str {
  :caught   => "bites"
  :trembles => "trembles"
  :nothing  => "mud"
}
