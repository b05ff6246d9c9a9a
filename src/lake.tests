const pond = from_chart("pond", "D . .\n. \" #\n. . .")

expect square_name(0) == "A1" and square_name(area - 1) == "U13"
expect distance(square_at(1, 1), square_at(4, 3)) == 3
expect pond.docks == [0] and pond.terrain[square_at(1, 1)] == :weed

test "a step may enter weed, but not land, and can't cut a corner or leave the chart" {
  expect pond.step(square_at(0, 0), :se) == square_at(1, 1)
  expect pond.step(square_at(1, 1), :e) is none
  expect pond.step(square_at(1, 1), :ne) is none
  expect pond.step(square_at(0, 1), :w) is none
  expect pond.step(square_at(0, 0), :n) is none
}

test "each direction leads the way that its name says" {
  open = from_chart("open", ". . .\n. . .\n. . .")
  (name, title, square) = each(
    ("n", "north", "B1"),
    ("ne", "north-east", "C1"),
    ("e", "east", "C2"),
    ("se", "south-east", "C3"),
    ("s", "south", "B3"),
    ("sw", "south-west", "A3"),
    ("w", "west", "A2"),
    ("nw", "north-west", "A1"),
  )
  direction = Direction.from_name(name) else panic("it's a direction")
  expect direction.title == title
  expect open.step(square_at(1, 1), direction).map(to => square_name(to)) == square
}
