// The frames of a finished game, which show all that was hidden.
import ./game { Game, Turn, beats_per_turn }
import ./lake { square_name }
import ./picture
import ./screen { clock }
import ./water { Arrival, Water }

pub data Recording { played: Game, bell: Text, rowers: List<Text> }

pub fn Recording.frame(self, turn: Turn) -> Text {
  require turn <= @played.turn

  lines = ["\n== Replay, turn {turn} of {@played.turn} ==", @map(turn)] + @events(turn)
  lines.join("\n")
}

// Tolls are lettered in the order that they were struck. There's at most one in each turn.
fn letter(toll: Int) -> Char { Char(u8('a' + toll)) }

fn Recording.map(self, turn: Turn) -> Text {
  chart = @played.water.chart
  scene = @played.scenes[turn]
  var drawing = picture.of_lake(chart)
  for number, toll in @played.water.tolls {
    for square in picture.ring(chart, toll, turn) { drawing.mark(square, letter(number)) }
  }

  for earlier in @played.scenes[..turn] { drawing.mark(earlier.bell, '*') }
  var panel = List<Text>()
  for number, square in scene.boats {
    drawing.mark_boat(square, number)
    panel.push("{number + 1} {@rowers[number]} at {square_name(square)}")
  }

  drawing.mark(scene.bell, '@')
  panel.extend(["@ the bell, at {square_name(scene.bell)}", "* its path", ""])

  // Later marks can cover a whole ring, so the key is made from the finished map.
  for number, toll in @played.water.tolls {
    if drawing.shows(letter(number)) {
      panel.push(
        "{letter(number)} ring of turn {toll.struck_at / beats_per_turn}, from {square_name(toll.origin)}"
      )
    }
  }

  drawing.beside(panel)
}

fn Recording.events(self, turn: Turn) -> List<Text> {
  var lines = List<Text>()
  for number, toll in @played.water.tolls {
    if toll.struck_at == game.first_beat(turn) {
      lines.push("The bell strikes toll {letter(number)} at {square_name(toll.origin)}.")
    }
  }

  arrivals = @played.water.arrivals.filter(arrival => arrival.hearing.at / beats_per_turn == turn)
  for arrival in arrivals.sorted_by(arrival => arrival.hearing.at) {
    heard = "toll {letter(arrival.toll)} at {clock(arrival.hearing.at)}, from the {arrival.hearing.from.title}"
    aside = if was_overtaken(@played.water, arrival) { ", after a newer one!" } else { "." }
    lines.push("{@rowers[arrival.boat]} hears {heard}{aside}")
  }

  for cast in @played.casts {
    if cast.turn == turn { lines.push(screen.describe_cast(cast, @rowers)) }
  }

  lines
}

fn was_overtaken(waters: Water, arrival: Arrival) -> Bool {
  waters.arrivals.any(other => {
    other.boat == arrival.boat
      and other.toll > arrival.toll
      and other.hearing.at < arrival.hearing.at
  })
}
