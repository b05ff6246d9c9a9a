import random
import ./charts
import ./game { Order }
import ./helpers { square_named }
import ./lake

// The bell tolls deep in the weed, creeps out and tolls again.
fn escape() -> NamedGame {
  var played = game.new(lake.from_chart("creek", `" " " . . . . . . . .`), 0, [10])
  played.play_turn()
  for _ in 0..3 {
    played.order_bell(Order { steps: [:e] })
    played.play_turn()
  }

  for _ in 0..4 { played.play_turn() }
  NamedGame { played, bell: "bob", rowers: ["ann"] }
}

// On stillwater, nobody moves until dawn.
fn still_night(bell: Str, boats: [Str], always_tolls: Bool) -> NamedGame {
  var played = game.new(charts.lakes[0], square_named(bell), boats.map(boat => square_named(boat)))
  while played.outcome() is none {
    played.order_bell(Order { acts: always_tolls })
    played.play_turn()
  }

  NamedGame { played, bell: "ann", rowers: List.filled(boats.size, "bob") }
}

// A whole game of random orders, on any lake. Every boat's player has this name.
fn random_night(boats: Int, chance_of_toll: F64, name: Str, edit rng: random.Rng) -> NamedGame {
  var played = helpers.random_game(charts.lakes[rng.below(charts.lakes.size)], boats, edit rng)
  while played.outcome() is none {
    helpers.order_at_random(edit played, chance_of_toll, edit rng)
    played.play_turn()
  }

  NamedGame { played, bell: "ann", rowers: List.filled(boats, "{name}") }
}

// The lines of a frame, from its map's first row on.
fn rows(shown: Str) -> List<Text> { shown.lines()[3..].map(line => "{line}") }

fn key(shown: Str) -> List<Text> {
  rows(shown).filter(row => row.contains(" ring of turn ")).map(row => "{row[46..]}")
}

test "a frame shows the path so far, and each ring by its toll" {
  expect frame(escape(), 0).lines()[3].starts_with(` 1 @ " " . . . . . . . 1 #`)
  expect frame(escape(), 5).lines()[3].starts_with(` 1 * * * @ . . . . . b 1 #`)
  expect frame(escape(), 6).lines()[3].starts_with(` 1 * * * @ a . . . . . 1 #`)
  expect frame(escape(), 6).contains("a ring of turn 1, from A1")
}

test "a frame says which toll each hearing was" {
  expect frame(escape(), 4).ends_with("\nThe bell strikes toll b at D1.")
  expect frame(escape(), 6).ends_with("\nann hears toll b at 6.1, from the west.")
  expect frame(escape(), 8)
    .ends_with("\nann hears toll a at 8.5, from the west, after a newer one!")
}

test "a key leaves out a ring that the bell covers, and goes on under the map" {
  night = still_night("F12", ["K13", "A7", "U7", "K1"], always_tolls: true)
  lines = List.filled_by(8, toll => "{Char(u8('a' + toll))} ring of turn {toll + 1}, from F12")
  expect key(frame(night, 7)) == lines[..6]
  for turn in [7, 9] {
    expect rows(frame(night, turn))[7..13].map(row => "{row[46..]}") == lines[..6]
  }

  margin = " ".repeat(46)
  expect rows(frame(night, 9))[13..16]
    == [margin + lines[6], margin + lines[7], "The bell strikes toll i at F12."]
}

test "a key leaves out a ring that's still in the weed under the bell" {
  night = still_night("P4", ["K1", "U7"], always_tolls: false)
  for turn in [1, 2] { expect key(frame(night, turn)).is_empty() }
  expect frame(night, 1).ends_with("\nThe bell strikes toll a at P4.")
  for turn in [3, 4] {
    expect key(frame(night, turn)) == ["a ring of turn 1, from P4"]
  }
}

test "any game replays in full, with each hearing once, and fits in 80 columns" (seed: u32) {
  var rng = random.new(seed)
  night = random_night(4, 0.7, "w".repeat(16), edit rng)
  played = night.played
  frames = List.filled_by(played.turn + 1, turn => frame(night, turn)).join("\n")
  expect frames.count(" hears toll ") == played.water.arrivals.size
  expect frames.count(" strikes toll ") == played.water.tolls.size
  expect frames.lines().all(line => line.size <= 80)
}

test "a key explains every ring on its map, oldest first, and no other" (seed: u32) {
  var rng = random.new(seed)
  boats = rng.between(1, 4)
  chance_of_toll = rng.float()
  night = random_night(boats, chance_of_toll, "bob", edit rng)
  var meanings = Map<u8, Text>()  // by letter, from the events so far
  for turn in 0..=night.played.turn {
    shown = frame(night, turn)
    if shown.cut_text("The bell strikes toll ").1 is some(strike) {
      origin = strike["a at ".size..].cut('.').0
      meanings[strike[0]] = "{strike[..1]} ring of turn {turn}, from {origin}"
    }

    map = rows(shown)[..lake.height].map(row => "{row[..44]}").join("")
    drawn = Set.of(map.bytes.filter(mark => mark.is_letter())).keys().sorted()
    expect key(shown) == drawn.map(mark => meanings.get(mark) else panic("it has been struck"))
  }
}
