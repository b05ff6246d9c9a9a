import ./charts
import ./lake { square_at }

fn delay(chart: Str, column: Int, row: Int) -> Int? {
  delays_from(lake.from_chart("test", chart), 0)[square_at(column, row)]
}

const open = ". . . .\n. . . ."
const island = ". # .\n. # .\n. . ."

test "sound takes 3 beats for a straight step, and 4 for a diagonal one" {
  expect delay(open, 0, 0) == 0 and delay(open, 3, 0) == 9 and delay(open, 3, 1) == 10
}

test "sound bends around an island, and doesn't pass through land or its corners" {
  expect delay(island, 2, 0) == 18
  expect delay(island, 1, 0) is none
  expect delay(". #\n# .", 1, 1) is none
}

test "sound lags in weed, and goes around it if that's quicker" {
  expect delay(". \" \" .", 3, 0) == 12 + 21 + 12
  expect delay(". \" \" .\n. . . .", 3, 0) == 4 + 3 + 4
}

test "a bearing points back along the path, and not straight at the origin" {
  around = lake.from_chart("test", island)
  expect bearing(around, delays_from(around, 0), square_at(2, 0)) == :s

  across = lake.from_chart("test", open)
  delays = delays_from(across, 0)
  expect bearing(across, delays, square_at(3, 1)) == :w
  expect bearing(across, delays, square_at(1, 1)) == :nw
  expect bearing(across, delays, 0) == :e
  expect bearing(across, delays_from(across, square_at(1, 1)), square_at(1, 1)) == :n
}

test "on each lake, sound takes as long there as back" (a: Square, b: Square) {
  for chart in charts.lakes { expect delays_from(chart, a)[b] == delays_from(chart, b)[a] }
}

// Otherwise a boat that heard that direction would know that the toll was struck right under it.
test "a toll under a boat sounds like one from further off, even with land to the north" {
  chart = charts.lakes[each(0..charts.lakes.size)]
  dock = chart.docks[each(0..4)]
  heard = bearing(chart, delays_from(chart, dock), dock)
  expect chart.step(dock, heard) is some(next)
    and bearing(chart, delays_from(chart, next), dock) == heard
}
