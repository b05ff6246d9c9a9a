import ./lake { square_at }

test "a toll sounds as the atlas says" {
  chart = charts.lakes[each(0..charts.lakes.size)]
  known = of(chart)
  expect known.waters.size == area - chart.terrain.count(terrain => terrain is :land)
  for from in known.waters {
    delays = sound.delays_from(chart, from)
    for to in known.waters {
      route = known.route(from, to)
      expect Int(route.delay) == delays[to] and route.from == sound.bearing(chart, delays, to)
    }
  }
}

test "a boat rows around land, and straight through weed" {
  horseshoe = of(charts.lakes[1])
  expect horseshoe.route(square_at(10, 4), square_at(10, 4)).steps == 0
  expect horseshoe.route(square_at(10, 4), square_at(10, 8)).steps == 4
  expect horseshoe.route(square_at(5, 6), square_at(7, 6)).steps == 6
}
