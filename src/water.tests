fn channel(chart: Str) -> Water { calm(lake.from_chart("channel", chart)) }

fn times(water: Water, boat: Int) -> List<Int> { water.hearings(boat).map(hearing => hearing.at) }

test "each boat hears a toll once, when it gets there" {
  var water = channel(". . . . . .")
  water.strike(0, 10)
  for start in 10..50 by 10 {
    water.listen(0, 1, start, start + 10)
    water.listen(1, 5, start, start + 10)
    expect times(water, 1) == if start == 10 { [] } else { [25] }
  }

  expect water.hearings(0) == [Hearing { at: 13, from: :w }]
}

test "an old toll from deep in the weed arrives after a newer one" {
  var water = channel("\" \" . .")
  water.strike(0, 10)
  water.strike(2, 30)
  for start in 30..60 by 10 { water.listen(0, 3, start, start + 10) }
  expect water.arrivals.map(arrival => (arrival.toll, arrival.hearing.at)) == [(1, 33), (0, 46)]
}

test "a boat that outruns a sound in the weed doesn't hear it again" {
  var water = channel("\" \" \" \"")
  water.strike(0, 10)
  water.listen(0, 0, 10, 20)
  for start in 20..100 by 10 { water.listen(0, 2, start, start + 10) }
  expect times(water, 0) == [10]
}

test "a boat that rows through a ring hears it on the way" {
  var water = channel(". . . . . .")
  water.strike(0, 10)
  water.listen(0, 4, 10, 20)
  water.listen(0, 2, 20, 30)
  expect times(water, 0) == [20]
}

test "hearings on one beat don't show which toll was the older" {
  (older, newer) = each((0, 8), (8, 0))
  var water = channel(". . . . . . . . .")
  water.strike(older, 10)
  water.strike(newer, 20)
  water.listen(0, 4, 40, 50)
  expect water.hearings(0) == [Hearing { at: 40, from: :e }, Hearing { at: 40, from: :w }]
}
