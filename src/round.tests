import ./charts
import ./game { Order }
import ./lake { Direction, square_at }

// A channel, with a creek of weed that runs south from C1.
const creek = lake.from_chart("creek", ". . . . . . . . . . . . .\n# # \"\n# # \"\n# # \"")

// Plays six turns, in which bob waits at A1 and the bell takes these steps from turn 2 on. Returns
// all that bob was sent, and the toll that he really heard.
fn bobs_night(bell: Square, steps: [Direction]) -> (Text, Int) {
  var mail = List<Letter>()
  var round = Round {
    played: game.new(creek, bell, [0]),
    bell: Player { id: 0, name: "ann" },
    rowers: [Player { id: 1, name: "bob" }],
    turn_time: 90s,
    deadline: Clock.monotonic() + 90s,
  }

  for turn in 1..=6 {
    order = if steps.get(turn - 2) is some(step) { Order { steps: [step] } } else { Order {} }
    round.order_bell(edit mail, 0, order)
    round.look(edit mail, 1, Clock.monotonic())
    round.wait(edit mail, 1)
    round.play_turn(edit mail, Clock.monotonic())
  }

  told = mail.filter(letter => letter.to == 1).map(letter => letter.text).join("\n")
  (told, round.played.water.arrivals[0].toll)
}

test "a boat is sent the same for an old toll from afar as for a new one from nearby" {
  (far, old_toll) = bobs_night(square_at(12, 0), [])
  (near, new_toll) = bobs_night(square_at(2, 3), [:n, :n, :n])
  expect old_toll == 0 and new_toll == 1
  expect far.contains("You hear a toll at 4.6, from the east.")
  expect far == near
}

fn player(id: ClientId) -> Player { Player { id, name: "p{id}" } }

fn random_start(chart: Lake, boats: Int) -> Game {
  var mail = List<Letter>()
  begin(
    edit mail,
    chart,
    player(0),
    List.filled_by(boats, boat => player(boat + 1)),
    90s,
    Clock.monotonic(),
  ).played
}

test "each boat starts at a dock of its own, with its share of the hooks" {
  chart = charts.lakes[each(0..charts.lakes.size)]
  (count, hooks) = each((1, 6), (2, 3), (3, 2), (4, 2))
  boats = random_start(chart, count).boats
  expect boats.all(boat => boat.hooks == hooks and chart.docks.has(boat.square))
  expect Set.of(boats.map(boat => boat.square)).size == count
}

// If the bell's start could be guessed, keeping it out of the boats' messages would hide nothing.
test "the bell is put in each of its hiding places by lot, even with every dock taken" {
  chart = charts.lakes[each(0..charts.lakes.size)]
  places = hiding_places(chart, chart.docks)
  expect places.size >= 20
  for lot, place in places {
    for _ in 0..4 { Random.below.answer_next(0) }
    Random.below.answer_next(lot)
    expect random_start(chart, 4).bell == place
    expect Random.below.calls.last()?.args.n == places.size
  }
}

test "a lone boat can start at any dock" {
  chart = charts.lakes[0]
  starts = List.filled_by(40, _ => random_start(chart, 1).boats[0].square)
  expect Set.of(starts) == Set.of(chart.docks)
}

test "the bell is told where it will go, and whether it will toll" {
  now = Clock.monotonic()
  var round = Round {
    played: game.new(creek, 12, [0]),
    bell: player(0),
    rowers: [player(1)],
    turn_time: 90s,
    deadline: now + 90s,
  }

  for (order, promise, is_forced) in [
    (Order { steps: [:w] }, "creep to L1 and toll", true),
    (Order { acts: true }, "stay at L1 and toll", false),
    (Order { steps: [:w] }, "creep to K1", false),
    (Order {}, "stay at K1", false),
    (Order {}, "stay at K1 and toll", true),
  ] {
    var mail = List<Letter>()
    expect round.prompt(0, now).ends_with("You will toll, whichever you choose.") == is_forced
    expect round.obey(edit mail, 0, :bell_order(Order { steps: [:s] }), now) fails Refusal {
      reason: "Land is in the way. You can't cut its corners either.",
    }

    round.obey(edit mail, 0, :bell_order(order), now)
    expect mail == [Letter { to: 0, text: "You will {promise}. Waiting for p1." }]
    round.play_turn(edit mail, now)
  }
}

const marsh = lake.from_chart("marsh", "\" ".repeat(21))

// Plays five turns in the weed, in which one boat rows and hooks at the west end and the others lie
// at F1. Returns all that this boat was sent, and how many tolls the others heard.
fn marsh_night(boats: Int, own: Int, bell: Square, tolls_early: Bool) -> (Text, Int) {
  now = Clock.monotonic()
  var round = Round {
    played: game.new(marsh, bell, List.filled_by(boats, boat => if boat == own { 0 } else { 5 })),
    bell: player(0),
    rowers: List.filled_by(boats, boat => player(boat + 1)),
    turn_time: 90s,
    deadline: now + 90s,
  }

  var mail = round.greetings(now)
  for turn in 1..=5 {
    order = if turn % 2 == 1 { Order { steps: [:e] } } else { Order { steps: [:w], acts: true } }
    round.obey(edit mail, 0, :bell_order(Order { acts: tolls_early }), now)
    round.obey(edit mail, own + 1, :boat_order(order), now)
    round.obey(edit mail, own + 1, :look, now)
    round.play_turn(edit mail, now)
  }

  told = mail.filter(letter => letter.to == own + 1).map(letter => letter.text).join("\n")
  (told, round.played.water.arrivals.size)
}

test "a boat can't tell how near an unheard bell is, how often it tolls, or who else hears it" {
  boats = each(1..=4)
  own = each(0..boats)
  (far, heard_far) = marsh_night(boats, own, 20, false)
  (near, heard_near) = marsh_night(boats, own, 4, each(false, true))
  expect heard_far == 0 and heard_near >= boats - 1
  expect far.count("drops a hook") == 2 and far.count("You hear nothing.") == 5
  expect far == near
}
