// The frames of a finished game, which show all that was hidden.
import ./game { Game, Turn, turn_of }
import ./lake { square_name }
import ./named_game { NamedGame }
import ./picture { Picture }
import ./screen { clock }
import ./water { Arrival, Water }

pub fn frame(finished: NamedGame, turn: Turn) -> Text {
  require turn <= finished.played.turn

  heading = "\n== Replay, turn {turn} of {finished.played.turn} =="
  drawing = draw_map(finished.played, turn)
  lines = [heading, drawing.beside(write_key(finished, turn, drawing))] + events(finished, turn)
  lines.join("\n")
}

// Tolls are lettered in the order that they were struck. There's at most one in each turn.
fn letter(toll: Int) -> Char { Char(u8('a' + toll)) }

fn draw_map(played: Game, turn: Turn) -> Picture {
  chart = played.water.chart
  scene = played.scenes[turn]
  var drawing = picture.of_lake(chart)
  for number, toll in played.water.tolls {
    for square in picture.ring(chart, toll, turn) { drawing.mark(square, letter(number)) }
  }

  for earlier in played.scenes[..turn] { drawing.mark(earlier.bell, '*') }
  for number, square in scene.boats { drawing.mark_boat(square, number) }
  drawing.mark(scene.bell, '@')
  drawing
}

// Later marks can cover a whole ring, so the key is made from the finished map.
fn write_key(finished: NamedGame, turn: Turn, drawing: Picture) -> List<Text> {
  scene = finished.played.scenes[turn]
  var lines = List<Text>()
  for number, square in scene.boats {
    lines.push("{number + 1} {finished.rowers[number]} at {square_name(square)}")
  }

  lines.extend(["@ the bell, at {square_name(scene.bell)}", "* its path", ""])
  for number, toll in finished.played.water.tolls {
    if drawing.shows(letter(number)) {
      origin = square_name(toll.origin)
      lines.push("{letter(number)} ring of turn {turn_of(toll.struck_at)}, from {origin}")
    }
  }

  lines
}

fn events(finished: NamedGame, turn: Turn) -> List<Text> {
  played = finished.played
  var lines = List<Text>()
  if played.toll_in(turn) is some(number) {
    origin = played.water.tolls[number].origin
    lines.push("The bell strikes toll {letter(number)} at {square_name(origin)}.")
  }

  arrivals = played.water.arrivals.filter(arrival => turn_of(arrival.hearing.at) == turn)
  for arrival in arrivals.sorted_by(arrival => arrival.hearing.at) {
    heard = "toll {letter(arrival.toll)} at {clock(arrival.hearing.at)}, from the {arrival.hearing.from.title}"
    aside = if was_overtaken(played.water, arrival) { ", after a newer one!" } else { "." }
    lines.push("{finished.rowers[arrival.boat]} hears {heard}{aside}")
  }

  for cast in played.casts {
    if cast.turn == turn { lines.push(screen.describe_cast(cast, finished.rowers)) }
  }

  lines
}

fn was_overtaken(waters: Water, arrival: Arrival) -> Bool {
  waters.arrivals.any(other => {
    other.boat == arrival.boat
      and other.toll > arrival.toll
      and other.hearing.at < arrival.hearing.at
  })
}
