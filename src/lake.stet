// The squares of a lake, and the steps between them that boats, the bell and sound all take.

pub const width = 21
pub const height = 13
pub const area = width * height

pub type Column = Int where 0 <= it < width
pub type Row = Int where 0 <= it < height

// Squares are numbered in reading order, from the north-west corner.
pub type Square = Int where 0 <= it < area

pub fn square_at(column: Column, row: Row) -> Square { row * width + column }
pub fn column_of(square: Square) -> Column { square % width }
pub fn row_of(square: Square) -> Row { square / width }

pub fn column_letter(column: Column) -> Char { Char(u8('A' + column)) }

pub fn square_name(square: Square) -> Text {
  "{column_letter(column_of(square))}{row_of(square) + 1}"
}

// The number of king's moves between two squares, whatever lies between them.
pub fn distance(a: Square, b: Square) -> Int {
  claim every moves: Int {
    (result <= moves) == (-moves <= a % 21 - b % 21 <= moves and -moves <= a / 21 - b / 21 <= moves)
  }

  max((column_of(a) - column_of(b)).abs(), (row_of(a) - row_of(b)).abs())
}

pub table Direction | east: Int | south: Int | title: Str {
  n                 | 0         | -1         | "north"
  e                 | 1         | 0          | "east"
  s                 | 0         | 1          | "south"
  w                 | -1        | 0          | "west"
  ne                | 1         | -1         | "north-east"
  se                | 1         | 1          | "south-east"
  sw                | -1        | 1          | "south-west"
  nw                | -1        | -1         | "north-west"
}

pub fn Direction.is_diagonal(self) -> Bool { @east != 0 and @south != 0 }

pub type Terrain = water | weed | land

pub data Lake { name: Text, terrain: [Terrain; area], docks: List<Square> }

pub fn Lake.is_wet(self, square: Square) -> Bool { @terrain[square] is not :land }

// The square that's one step away, or none if the step would touch land, even at a corner.
pub fn Lake.step(self, from: Square, direction: Direction) -> Square? {
  claim if result is some(to) { @is_wet(to) and distance(from, to) == 1 }
  claim if result is some(to) { to == from + direction.south * 21 + direction.east }

  spec x = from % 21
  spec y = from / 21
  claim (result is not none)
    == (is_open(self, x, y)
      and is_open(self, x + direction.east, y)
      and is_open(self, x, y + direction.south)
      and is_open(self, x + direction.east, y + direction.south))

  column = try Column.of(column_of(from) + direction.east)
  row = try Row.of(row_of(from) + direction.south)
  to = square_at(column, row)
  is_clear = @is_wet(from)
    and @is_wet(to)
    and @is_wet(square_at(column, row_of(from)))
    and @is_wet(square_at(column_of(from), row))
  if is_clear { to } else { none }
}

// Whether this place is on the chart, and isn't land.
spec fn is_open(chart: Lake, x: Int, y: Int) -> Bool {
  0 <= x < 21 and 0 <= y < 13 and chart.terrain[y * 21 + x] is :water | :weed
}

// Reads a chart with a line for each row: `#` is land, `"` is weed, `.` is open water and `D` is
// open water where a boat starts. Missing rows and columns are land.
pub fn from_chart(name: Str, chart: Str) -> Lake {
  var lake = Lake { name, terrain: [Terrain.land; area], docks: [] }
  for row, line in chart.lines() {
    for column, symbol in line.words().list() {
      square = square_at(column, row)
      lake.terrain[square] = match symbol {
        "." | "D" => :water
        "\"" => :weed
        "#" => :land
        else => panic("a chart has an unknown symbol")
      }

      if symbol == "D" { lake.docks.push(square) }
    }
  }

  lake
}
