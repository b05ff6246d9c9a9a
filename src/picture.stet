// Draws a lake in plain ASCII, with a character for each square.
import ./game { Turn }
import ./lake { Direction, Lake, Square, Terrain, area, height, width }
import ./sound
import ./water { Toll }

pub type Picture { marks: List<Char> }

table symbol(terrain: Terrain) -> Char {
  :water => '.'
  :weed  => '"'
  :land  => '#'
}

pub fn of_lake(chart: Lake) -> Picture {
  Picture { marks: chart.terrain.map(terrain => symbol(terrain)) }
}

pub fn Picture.mark(edit self, square: Square, mark: Char) { @marks[square] = mark }

pub fn Picture.shows(self, mark: Char) -> Bool { @marks.has(mark) }

// Boats are numbered from 0 in the code, and from 1 for the players.
pub fn Picture.mark_boat(edit self, square: Square, boat: Int) {
  @mark(square, Char(u8('1' + boat)))
}

// The furthest squares that a toll has reached by the end of a turn.
pub fn ring(chart: Lake, toll: Toll, turn: Turn) -> List<Square> {
  beats = game.last_beat(turn) - toll.struck_at
  var squares = List<Square>()
  for square in 0..area {
    is_edge = sound.is_within(toll.delays, square, beats) and Direction.all.any(direction => {
      not direction.is_diagonal()
        and chart.step(square, direction) is some(next)
        and not sound.is_within(toll.delays, next, beats)
    })

    if is_edge { squares.push(square) }
  }

  squares
}

// Puts a line of the panel beside each row. The rest go on under the map, in the same column.
pub fn Picture.beside(self, panel: [Text]) -> Text {
  var text = "  "
  for column in 0..width { text.add(" {lake.column_letter(column)}") }
  for row in 0..height {
    text.add("\n" + "{row + 1}".pad_start(2))
    for column in 0..width { text.add(" {@marks[lake.square_at(column, row)]}") }
    if panel.get(row) is some(line) and not line.is_empty() { text.add("  {line}") }
  }

  for row in height..panel.size { text.add("\n{" ".repeat(2 + 2 * width)}  {panel[row]}") }

  text
}
