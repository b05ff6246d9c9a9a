import ./charts
import ./game { Order }
import ./helpers
import ./lake { Direction, square_at }
import ./player { Computer, Side }

// A channel, with a creek of weed that runs south from C1.
const creek = lake.from_chart("creek", ". . . . . . . . . . . . .\n# # \"\n# # \"\n# # \"")
const marsh = lake.from_chart("marsh", "\" ".repeat(21))

fn person(id: ClientId) -> Player { :person(Person { id, name: "p{id}" }) }

fn crew_of(count: Int) -> List<Player> { List.filled_by(count, boat => person(boat + 1)) }

fn bot(number: Int, side: Side) -> Player { :computer(Computer { number, side }) }

fn seated(played: Game, bell: Player, rowers: [Player], luck: Int = 0) -> Round {
  Round { played, bell, rowers, turn_time: 90s, deadline: Clock.monotonic() + 90s, luck }
}

// Plays six turns, in which a boat waits at A1 and the bell takes these steps from turn 2 on.
// Returns all that the boat was sent, and the toll that it really heard.
fn creek_night(bell: Square, steps: [Direction]) -> (Text, Int) {
  var mail = List<Letter>()
  var round = seated(game.new(creek, bell, [0]), person(0), [person(1)])
  for turn in 1..=6 {
    order = if steps.get(turn - 2) is some(step) { Order { steps: [step] } } else { Order {} }
    round.order_bell(edit mail, 0, order)
    round.look(edit mail, 1, Clock.monotonic())
    round.wait(edit mail, 1)
    round.play_turn(edit mail, Clock.monotonic())
  }

  told = mail.filter(letter => letter.to == 1).map(letter => letter.text).join("\n")
  (told, round.played.water.arrivals[0].toll)
}

test "a boat is sent the same for an old toll from afar as for a new one from nearby" {
  (far, old_toll) = creek_night(square_at(12, 0), [])
  (near, new_toll) = creek_night(square_at(2, 3), [:n, :n, :n])
  expect old_toll == 0 and new_toll == 1
  expect far.contains("You hear a toll at 4.6, from the east.")
  expect far == near
}

fn random_start(chart: Lake, boats: Int) -> Game {
  var mail = List<Letter>()
  begin(edit mail, chart, person(0), crew_of(boats), 90s, Clock.monotonic()).played
}

test "each boat starts at a dock of its own, with its share of the hooks" {
  chart = charts.lakes[each(0..charts.lakes.size)]
  (count, hooks) = each((1, 6), (2, 3), (3, 2), (4, 2))
  boats = random_start(chart, count).boats
  expect boats.all(boat => boat.hooks == hooks and chart.docks.has(boat.square))
  expect Set.of(boats.map(boat => boat.square)).size == count
}

// If the bell's start could be guessed, keeping it out of the boats' messages would hide nothing.
test "the bell is put in each of its hiding places by lot, even with every dock taken" {
  chart = charts.lakes[each(0..charts.lakes.size)]
  places = hiding_places(chart, chart.docks)
  expect places.size >= 20
  for lot, place in places {
    for _ in 0..4 { Random.below.answer_next(0) }
    Random.below.answer_next(lot)
    expect random_start(chart, 4).bell == place

    // The last lot is the computers' luck.
    expect Random.below.calls.last_items(2)[0].args.n == places.size
  }
}

test "a lone boat can start at any dock" {
  chart = charts.lakes[0]
  starts = List.filled_by(40, _ => random_start(chart, 1).boats[0].square)
  expect Set.of(starts) == Set.of(chart.docks)
}

test "the bell is told where it will go, and whether it will toll" {
  now = Clock.monotonic()
  var round = seated(game.new(creek, 12, [0]), person(0), [person(1)])
  for (order, promise, is_forced) in [
    (Order { steps: [:w] }, "creep to L1 and toll", true),
    (Order { acts: true }, "stay at L1 and toll", false),
    (Order { steps: [:w] }, "creep to K1", false),
    (Order {}, "stay at K1", false),
    (Order {}, "stay at K1 and toll", true),
  ] {
    var mail = List<Letter>()
    expect round.prompt(0, now).ends_with("You will toll, whichever you choose.") == is_forced
    expect round.obey(edit mail, 0, :bell_order(Order { steps: [:s] }), now) fails Refusal {
      reason: "Land is in the way. You can't cut its corners either.",
    }

    round.obey(edit mail, 0, :bell_order(order), now)
    expect mail == [Letter { to: 0, text: "You will {promise}. Waiting for p1." }]
    round.play_turn(edit mail, now)
  }
}

// Plays five turns in the weed, in which one boat rows and hooks at the west end and the others lie
// at F1. Returns all that this boat was sent, and how many tolls the others heard.
fn marsh_night(boats: Int, own: Int, bell: Square, tolls_early: Bool) -> (Text, Int) {
  now = Clock.monotonic()
  docks = List.filled_by(boats, boat => Square(if boat == own { 0 } else { 5 }))
  var round = seated(game.new(marsh, bell, docks), person(0), crew_of(boats))
  var mail = round.greetings(now)
  for turn in 1..=5 {
    order = if turn % 2 == 1 { Order { steps: [:e] } } else { Order { steps: [:w], acts: true } }
    round.obey(edit mail, 0, :bell_order(Order { acts: tolls_early }), now)
    round.obey(edit mail, own + 1, :boat_order(order), now)
    round.obey(edit mail, own + 1, :look, now)
    round.play_turn(edit mail, now)
  }

  told = mail.filter(letter => letter.to == own + 1).map(letter => letter.text).join("\n")
  (told, round.played.water.arrivals.size)
}

test "a boat can't tell how near an unheard bell is, how often it tolls, or who else hears it" {
  boats = each(1..=4)
  own = each(0..boats)
  (far, heard_far) = marsh_night(boats, own, 20, false)
  (near, heard_near) = marsh_night(boats, own, 4, each(false, true))
  expect heard_far == 0 and heard_near >= boats - 1
  expect far.count("drops a hook") == 2 and far.count("You hear nothing.") == 5
  expect far == near
}

test "computers move, but aren't waited for or written to" {
  now = Clock.monotonic()
  var mail = List<Letter>()
  var round = begin(edit mail, charts.lakes[0], bot(1, :bell), [bot(2, :boat), person(7)], 90s, now)
  expect mail[0].text.contains("bot-1 is the bell.") and mail[0].text.contains("1 bot-2 at ")
  for _ in 0..2 {
    expect not round.is_due(now)
    round.obey(edit mail, 7, :wait, now)
    expect round.is_due(now)
    round.play_turn(edit mail, now)
  }

  expect mail.size == 5 and mail.all(letter => letter.to == 7)
  expect mail.all(
    letter => not letter.text.contains("Waiting") and not letter.text.contains("Time is")
  )
  expect round.played.boats[0].square != round.played.scenes[0].boats[0]
}

// Five turns on stillwater, in which two boats lie at K1 and A7, and the bell takes these steps
// from turn 2 on.
fn quiet_night(bell: Square, steps: [Direction]) -> Game {
  chart = charts.lakes[0]
  var played = game.new(chart, bell, chart.docks[..2])
  for turn in 1..=5 {
    if steps.get(turn - 2) is some(step) { played.order_bell(Order { steps: [step] }) }
    played.play_turn()
  }

  played
}

fn tolls_heard(played: Game, boat: Int) -> List<Int> {
  played.water.arrivals.filter(arrival => arrival.boat == boat).map(arrival => arrival.toll)
}

fn after_computers_play(played: Game, luck: Int) -> Game {
  var round = seated(played, bot(1, :bell), [bot(2, :boat), bot(3, :boat)], luck)
  var mail = List<Letter>()
  round.play_turn(edit mail, Clock.monotonic())
  round.played
}

test "a computer boat that has been shown the same does the same, whatever the truth is" (
  luck: Int,
) {
  east = quiet_night(square_at(15, 3), [:w, :w, :w])
  west = quiet_night(square_at(3, 7), [])
  expect east.water.hearings(0) == west.water.hearings(0)
  expect tolls_heard(east, 0) == [1] and tolls_heard(west, 0) == [0]
  expect tolls_heard(east, 1).is_empty() and tolls_heard(west, 1) == [0, 1]

  expect after_computers_play(east, luck).boats[0] == after_computers_play(west, luck).boats[0]
}

test "a computer's order doesn't depend on those that people have given this turn" (seed: u32) {
  set_time_limit(120s)
  var rng = random.new(seed)
  var played = helpers.random_game(charts.lakes[rng.below(charts.lakes.size)], 3, edit rng)
  while played.outcome() is none {
    var moves = List<(Plan?, Plan?)>()
    for _ in 0..2 {
      helpers.order_at_random(edit played, 0.3, edit rng)
      var hunted = seated(played, bot(1, :bell), crew_of(3), seed)
      var hunting = seated(played, person(0), [person(1), bot(1, :boat), person(3)], seed)
      hunted.order_computers()
      hunting.order_computers()
      moves.push((hunted.played.bell_plan, hunting.played.boats[1].plan))
    }

    expect moves[0] == moves[1]
    played.play_turn()
  }
}

test "a computer bell doesn't play alike in every game from the same start" {
  chart = charts.lakes[0]
  now = Clock.monotonic()
  paths = List.filled_by(10, _ => {
    for _ in 0..2 { Random.below.answer_next(0) }  // the dock and the hiding place
    var mail = List<Letter>()
    var round = begin(edit mail, chart, bot(1, :bell), [person(1)], 90s, now)
    for _ in 0..8 { round.play_turn(edit mail, now) }
    round.played.scenes.map(scene => scene.bell)
  })

  expect Set.of(paths.map(path => path[0])).size == 1 and Set.of(paths).size > 1
}
