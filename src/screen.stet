// What each side is shown between turns. `rowers` has the name of each boat's player.
import ./game { Bite, Cast, Game, beat_in_turn, turn_of }
import ./lake { square_name }
import ./picture { Picture }
import ./view { BoatView, Surface }
import ./water { Beat }

// A turn and the beat within it, as in 4.7.
pub fn clock(at: Beat) -> Text { "{turn_of(at)}.{beat_in_turn(at)}" }

table verdict(bite: Bite) -> Str {
  :caught   => "It bites on bronze!"
  :trembles => "The line trembles: the bell is close."
  :nothing  => "Nothing but mud."
}

pub fn describe_cast(cast: Cast, rowers: [Text]) -> Text {
  "{rowers[cast.boat]} drops a hook at {square_name(cast.square)}. {verdict(cast.bite)}"
}

// What a boat saw and heard in the last turn.
pub fn boat_news(seen: BoatView, rowers: [Text]) -> List<Text> {
  turn = seen.surface.turn
  heard = seen.hearings.filter(hearing => turn_of(hearing.at) == turn).map(hearing => {
    "You hear a toll at {clock(hearing.at)}, from the {hearing.from.title}."
  })

  var lines = cast_news(seen.surface, rowers) + heard
  if heard.is_empty() { lines.push("You hear nothing.") }
  lines
}

pub fn boat_map(seen: BoatView, rowers: [Text]) -> Text {
  var drawing = picture.of_lake(seen.surface.chart)
  draw_surface(edit drawing, seen.surface)

  var panel = fleet(seen.surface, rowers)
  if not seen.hearings.is_empty() { panel.extend(["", "You last heard:"]) }
  for hearing in seen.hearings.last_items(lake.height - panel.size) {
    place = square_name(seen.track[turn_of(hearing.at)])
    panel.push(
      "{clock(hearing.at).pad_start(4)} at {place.pad_end(3)} from the {hearing.from.title}"
    )
  }

  drawing.beside(panel)
}

// The bell's news leaves out what the boats have heard, though its rings and their logs show that.
pub fn bell_news(played: Game, rowers: [Text]) -> List<Text> {
  has_tolled = played.toll_in(played.turn) is not none
  own = if has_tolled { "You toll at {square_name(played.bell)}." } else { "You keep silent." }
  cast_news(view.surface(played), rowers) + [own]
}

pub fn bell_map(played: Game, rowers: [Text]) -> Text {
  surface = view.surface(played)
  var drawing = picture.of_lake(surface.chart)
  for toll in played.water.tolls {
    for square in picture.ring(surface.chart, toll, played.turn) {
      drawing.mark(square, if surface.chart.terrain[square] is :weed { 'O' } else { 'o' })
    }
  }

  draw_surface(edit drawing, surface)
  drawing.mark(played.bell, '@')
  drawing.beside(
    fleet(surface, rowers)
      + ["", "@ you, at {square_name(played.bell)}", "o your sound (O in weed)"]
  )
}

fn cast_news(surface: Surface, rowers: [Text]) -> List<Text> {
  surface.casts.filter(cast => cast.turn == surface.turn).map(cast => describe_cast(cast, rowers))
}

fn draw_surface(edit drawing: Picture, surface: Surface) {
  for cast in surface.casts { drawing.mark(cast.square, 'x') }
  for number, hull in surface.hulls { drawing.mark_boat(hull.square, number) }
}

fn fleet(surface: Surface, rowers: [Text]) -> List<Text> {
  List.filled_by(surface.hulls.size, number => {
    hull = surface.hulls[number]
    "{number + 1} {rowers[number]} at {square_name(hull.square)}, {hull.hooks.with_noun("hook", "hooks")}"
  })
}
