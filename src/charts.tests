import ./lake { Direction, Square, area }

test "every lake has four docks, and no water that's cut off" {
  chart = lakes[each(0..lakes.size)]
  expect chart.docks.size == 4

  var found: List<Square> = [chart.docks[0]], next = 0
  while next < found.size {
    for direction in Direction.all {
      if chart.step(found[next], direction) is some(square) { found.push_unique(square) }
    }

    next += 1
  }

  expect found.size == area - chart.terrain.count(terrain => terrain is :land)
}
