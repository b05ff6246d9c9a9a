// What anyone could work out from a lake's chart: how a toll on one square sounds on another, and
// how far it is to row between them. Computer players look these up thousands of times in a turn,
// so they're worked out when the program is built.
import ./charts
import ./lake { Direction, Lake, Square, area }
import ./sound

// The way from one square to another. Sound takes `delay` beats, and then seems to come from the
// side `from`. The shortest way to row has `steps` steps.
pub data Route { delay: u8, from: Direction, steps: u8 }

pub type Atlas {
  pub readonly chart: Lake,
  pub readonly waters: List<Square>,           // the squares that aren't land
  pub readonly neighbors: List<List<Square>>,  // for each square, those that are one step away
  routes: List<Route?>,                        // for each pair of squares, unless one is land
}

// `stet build` warns that this is slow to work out, though it takes under a second. It stays, since
// working it out at run time would add about 10 ms to startup or to a turn, and embedding it would
// mean committing half a megabyte of generated routes. Sound's delays alone set off the warning.
const atlases: List<Atlas> = charts.lakes.map(chart => survey(chart))

pub fn of(chart: Lake) -> read Atlas {
  atlases.first_where(each => each.chart == chart) else panic("games are played on the charts")
}

pub fn Atlas.route(self, from: Square, to: Square) -> Route {
  @routes[to * area + from] else panic("a route's ends are both on water")
}

// A step to a neighbor, and what it costs.
data Link { to: Square, cost: Int }

fn survey(chart: Lake) -> Atlas {
  squares = List.filled_by(area, square => Square(square))
  waters = squares.filter(square => chart.is_wet(square))
  by_sound = squares.map(square => Direction.all.filter_map(way => {
    to = try chart.step(square, way)
    Link { to, cost: sound.step_time(chart, square, way, to) }
  }))

  by_boat = by_sound.map(links => links.map(link => Link { ..link, cost: 1 }))
  var routes = List<Route?>.filled(area * area, none)
  for from in waters {
    delays = least_costs(by_sound, from)
    steps = least_costs(by_boat, from)
    for to in waters {
      routes[to * area + from] = Route {
        delay: u8(delays[to] else panic("no water is cut off")),
        from: sound.bearing(chart, delays, to),
        steps: u8(steps[to] else panic("no water is cut off")),
      }
    }
  }

  Atlas { chart, waters, neighbors: by_boat.map(links => links.map(link => link.to)), routes }
}

// The cost of the cheapest way to each square. Calling `sound.delays_from` for every square would
// take more work than a build allows a constant.
fn least_costs(links: [List<Link>], start: Square) -> [Int?; area] {
  var costs: [Int?; area] = [none; area], pending = Deque<(Square, Int)>()
  costs[start] = 0
  pending.push_back((start, 0))
  while pending.pop_front() is some((square, cost)) {
    if costs[square] != cost { continue }  // A cheaper way has been found since.
    for link in links[square] {
      further = cost + link.cost
      if costs[link.to] is some(known) and known <= further { continue }
      costs[link.to] = further
      pending.push_back((link.to, further))
    }
  }

  costs
}
