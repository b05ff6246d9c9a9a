// Proves that a computer plays fair. Each proof takes two rounds that look alike from a computer's
// seat, plays a turn in both with the same luck, and shows that it does the same. The server runs
// none of this.
part of round

// The bell, its tolls, everyone's orders and what the other boats have heard may all differ.
pub proof fn computer_boat_plays_fair(a: Sent, b: Sent, boat: Int, now: MonotonicTime) {
  require 0 <= boat < a.round.rowers.size, view.look_alike(a.round.played, b.round.played, boat)
  require a.round.rowers[boat] is :computer(_), b.round.rowers[boat] is :computer(_)
  require a.round.luck == b.round.luck
  claim if a.after_turn(now) returns x and b.after_turn(now) returns y {
    x.round.played.boats[boat] == y.round.played.boats[boat]
  }

  boat_chooses_alike(a.round, b.round, boat)
}

// The boats' orders, and what they have heard, may differ.
pub proof fn computer_bell_plays_fair(a: Sent, b: Sent, now: MonotonicTime) {
  require view.look_alike_to_bell(a.round.played, b.round.played)
  require a.round.bell is :computer(_), b.round.bell is :computer(_)
  require a.round.luck == b.round.luck
  claim if a.after_turn(now) returns x and b.after_turn(now) returns y {
    x.round.played.bell == y.round.played.bell
      and x.round.played.water.tolls.size == y.round.played.water.tolls.size
  }

  bell_chooses_alike(a.round, b.round)
}

// No computer's order is given to a person's piece.
pub proof fn people_keep_their_orders(before: Sent, now: MonotonicTime) {
  claim if before.after_turn(now) returns after {
    was = before.round.played
    played = after.round.played
    (if before.round.bell is :person(_) { played.bell == (was.bell_plan?.to else was.bell) })
      and every number, rower in before.round.rowers {
        if rower is :person(_) { game.has_obeyed(was.boats[number], played.boats[number]) }
      }
  }
}

proof fn boat_chooses_alike(a: Round, b: Round, boat: Int) {
  require 0 <= boat < a.rowers.size, view.look_alike(a.played, b.played, boat), a.luck == b.luck
  claim if a.computer_boat_order(boat) returns x and b.computer_boat_order(boat) returns y {
    x == y
  }

  view.hides_the_bell(a.played, b.played, boat)
}

proof fn bell_chooses_alike(a: Round, b: Round) {
  require view.look_alike_to_bell(a.played, b.played), a.luck == b.luck
  claim if a.computer_bell_order() returns x and b.computer_bell_order() returns y { x == y }

  view.hides_the_orders(a.played, b.played)
}
