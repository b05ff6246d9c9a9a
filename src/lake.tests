const pond = from_chart("pond", "D . .\n. \" #\n. . .")

expect square_name(0) == "A1" and square_name(area - 1) == "U13"
expect distance(square_at(1, 1), square_at(4, 3)) == 3
expect pond.docks == [0] and pond.terrain[square_at(1, 1)] == :weed

test "a step may enter weed, but not land, and can't cut a corner or leave the chart" {
  expect pond.step(square_at(0, 0), :se) == square_at(1, 1)
  expect pond.step(square_at(1, 1), :e) is none
  expect pond.step(square_at(1, 1), :ne) is none
  expect pond.step(square_at(0, 1), :w) is none
  expect pond.step(square_at(0, 0), :n) is none
}
