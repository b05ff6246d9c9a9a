// Proves that a round tells a boat nothing but its clues. Each proof takes two rounds that look
// alike to one boat's player, has the same thing happen in both, and shows that the player is sent
// the same. The server runs none of this.
part of round

// Whether this player rows in both rounds, and their boat has the same clues in both.
pub spec fn have_same_clues(a: Round, b: Round, id: ClientId) -> Bool {
  not a.bell.is_client(id)
    and a.rowers.find_where(rower => rower.is_client(id)) is some(boat)
    and view.have_same_clues(a.played, b.played, boat)
}

// The same, and nothing else that they may know differs. That includes who has given an order, but
// not the computers' luck.
pub spec fn look_alike(a: Round, b: Round, id: ClientId) -> Bool {
  identical(a, Round { ..b, played: a.played, luck: a.luck })
    and not a.bell.is_client(id)
    and a.rowers.find_where(rower => rower.is_client(id)) is some(boat)
    and view.look_alike(a.played, b.played, boat)
    and (a.played.bell_plan is none) == (b.played.bell_plan is none)
    and every number in 0..a.rowers.size {
      (a.played.boats[number].plan is none) == (b.played.boats[number].plan is none)
    }
}

// Whether two lots of mail have the same letters for this player, in the same places.
pub spec fn read_alike(a: [Letter], b: [Letter], id: ClientId) -> Bool {
  a.size == b.size and every i in 0..a.size {
    a[i].to == b[i].to and (a[i].to != id or a[i].text == b[i].text)
  }
}

pub proof fn screens_agree(a: Round, b: Round, id: ClientId, was_late: Bool, now: MonotonicTime) {
  require look_alike(a, b, id)
  claim a.prompt(id, now) == b.prompt(id, now)
  claim a.report(id, was_late, now) == b.report(id, was_late, now)

  if a.rowers.find_where(rower => rower.is_client(id)) is some(boat) {
    view.hides_the_bell(a.played, b.played, boat)
  }
}

// Whoever's log a boat asks for, it's shown the same or refused in the same words.
pub proof fn logs_agree(a: Round, b: Round, id: ClientId, name: Str) {
  require look_alike(a, b, id)
  claim if a.read_log(id, name) returns x and b.read_log(id, name) returns y { x == y }

  if a.rowers.find_where(rower => rower.is_client(id)) is some(boat) {
    view.hides_the_bell(a.played, b.played, boat)
    if a.rower_names().find_where(rower => rower == name) is some(other) {
      view.hides_other_hearings(a.played, b.played, boat, other)
    }
  }
}

pub type Reading = shown(Text) | refused(Refusal)

pub fn Round.read_log(self, id: ClientId, name: Str) -> Reading {
  :shown(@log(id, name) catch why { return :refused(why) })
}

// Starting a game sends these greetings, and nothing else.
pub proof fn start_keeps_secrets(a: Round, b: Round, id: ClientId, now: MonotonicTime) {
  require look_alike(a, b, id)
  claim if a.greetings(now) returns x and b.greetings(now) returns y { read_alike(x, y, id) }

  screens_agree(a, b, id, false, now)
  prove a.people() == b.people()
}

pub proof fn waits_agree(a: Round, b: Round, id: ClientId, count: Int) {
  require look_alike(a, b, id), 0 <= count <= a.rowers.size
  claim awaited_among(a, count) == awaited_among(b, count)

  if count > 0 { waits_agree(a, b, id, count - 1) }
}

// Neither when a turn is played nor when the game ends depends on a secret.
pub proof fn timing_keeps_secrets(a: Round, b: Round, id: ClientId, now: MonotonicTime) {
  require look_alike(a, b, id)
  claim a.is_due(now) == b.is_due(now) and a.ending() == b.ending()
}

// A round and its mail. A lemma can't edit them, so it calls these methods, which edit a copy.
pub data Sent { round: Round, mail: List<Letter> }

pub fn Sent.after_turn(self, now: MonotonicTime) -> Sent {
  var next = copy self
  next.round.play_turn(edit next.mail, now)
  next
}

pub spec fn are_alike(a: Sent, b: Sent, id: ClientId) -> Bool {
  look_alike(a.round, b.round, id) and read_alike(a.mail, b.mail, id)
}

pub proof fn turn_keeps_secrets(a: Sent, b: Sent, id: ClientId, now: MonotonicTime) {
  require are_alike(a, b, id)
  claim if a.after_turn(now) returns x
      and b.after_turn(now) returns y
      and have_same_clues(x.round, y.round, id) {
    are_alike(x, y, id)
  }

  waits_agree(a.round, b.round, id, a.round.rowers.size)
  if a.after_turn(now) returns x
      and b.after_turn(now) returns y
      and have_same_clues(x.round, y.round, id) {
    prove look_alike(x.round, y.round, id)
    prove a.round.awaited() == b.round.awaited()
    reports_agree(x.round, y.round, id, a.round.awaited(), now)
    joined_mail_agrees(
      a.mail,
      b.mail,
      x.round.reports(a.round.awaited(), now),
      y.round.reports(b.round.awaited(), now),
      id,
    )
  }
}

proof fn reports_agree(a: Round, b: Round, id: ClientId, late: [Player], now: MonotonicTime) {
  require look_alike(a, b, id)
  claim if a.reports(late, now) returns x and b.reports(late, now) returns y {
    read_alike(x, y, id)
  }

  screens_agree(a, b, id, true, now)
  screens_agree(a, b, id, false, now)
}

pub proof fn joined_mail_agrees(
  a: [Letter],
  b: [Letter],
  more_a: [Letter],
  more_b: [Letter],
  id: ClientId,
) {
  claim if read_alike(a, b, id) and read_alike(more_a, more_b, id) {
    read_alike(a + more_a, b + more_b, id)
  }
}

pub type Answer = obeyed(Sent) | refused(Refusal)

pub fn Sent.after_command(
  self,
  sender: ClientId,
  command: GameCommand,
  now: MonotonicTime,
) -> Answer {
  var next = copy self
  next.round.obey(edit next.mail, sender, command, now) catch why { return :refused(why) }
  :obeyed(next)
}

pub proof fn own_command_keeps_secrets(
  a: Sent,
  b: Sent,
  id: ClientId,
  command: GameCommand,
  now: MonotonicTime,
) {
  require are_alike(a, b, id)
  claim if a.after_command(id, command, now) returns x
      and b.after_command(id, command, now) returns y {
    answer_alike(x, y, id)
  }

  // Taking orders apart from the other commands keeps each search short.
  if is_order(command) {
    own_order_keeps_secrets(a, b, id, command, now)
  } else {
    own_look_or_talk_keeps_secrets(a, b, id, command, now)
  }
}

spec fn answer_alike(a: Answer, b: Answer, id: ClientId) -> Bool {
  match (a, b) {
    (:obeyed(one), :obeyed(other)) => are_alike(one, other, id)
    (:refused(one), :refused(other)) => one == other
    else => false
  }
}

proof fn own_order_keeps_secrets(
  a: Sent,
  b: Sent,
  id: ClientId,
  command: GameCommand,
  now: MonotonicTime,
) {
  require are_alike(a, b, id), is_order(command)
  claim if a.after_command(id, command, now) returns x
      and b.after_command(id, command, now) returns y {
    answer_alike(x, y, id)
  }

  order_is_sealed(a, id, command, now)
  order_is_sealed(b, id, command, now)
  if a.after_command(id, command, now) returns :obeyed(x)
      and b.after_command(id, command, now) returns :obeyed(y) {
    prove look_alike(x.round, y.round, id)
    waits_agree(x.round, y.round, id, x.round.rowers.size)
  }
}

proof fn own_look_or_talk_keeps_secrets(
  a: Sent,
  b: Sent,
  id: ClientId,
  command: GameCommand,
  now: MonotonicTime,
) {
  require are_alike(a, b, id), command is :look | :crew(_)
  claim if a.after_command(id, command, now) returns x
      and b.after_command(id, command, now) returns y {
    answer_alike(x, y, id)
  }

  screens_agree(a.round, b.round, id, false, now)
  prove a.round.crew() == b.round.crew()
}

pub spec fn is_order(command: GameCommand) -> Bool {
  command is :wait | :bell_order(_) | :boat_order(_)
}

pub proof fn other_command_keeps_secrets(
  a: Sent,
  b: Sent,
  id: ClientId,
  sender: ClientId,
  one: GameCommand,
  other: GameCommand,
  now: MonotonicTime,
) {
  require are_alike(a, b, id), sender != id, one == other or is_order(one) and is_order(other)
  claim if a.after_command(sender, one, now) returns :obeyed(x)
      and b.after_command(sender, other, now) returns :obeyed(y) {
    are_alike(x, y, id)
  }

  if is_order(one) {
    order_is_sealed(a, sender, one, now)
    order_is_sealed(b, sender, other, now)
  }
}

// An order only sets its sender's plan, and only they are told of it.
proof fn order_is_sealed(before: Sent, sender: ClientId, command: GameCommand, now: MonotonicTime) {
  require is_order(command)
  claim if before.after_command(sender, command, now) returns :obeyed(after) {
    was = before.round.played
    played = after.round.played
    boat = before.round.boat_of(sender)
    identical(after.round, Round { ..before.round, played })
      and identical(played.water, was.water)
      and played.turn == was.turn
      and played.casts == was.casts
      and played.scenes == was.scenes
      and (played.bell_plan is none) == (was.bell_plan is none and boat is not none)
      and (every number in 0..was.boats.size {
        played.boats[number].square == was.boats[number].square
          and played.boats[number].hooks == was.boats[number].hooks
          and (played.boats[number].plan is none)
            == (was.boats[number].plan is none and boat != number)
      })
      and after.mail.size == before.mail.size + 1
      and after.mail[..before.mail.size] == before.mail
      and after.mail[before.mail.size].to == sender
  }
}

pub fn Sent.after_leaving(self, leaver: ClientId) -> Sent {
  var next = copy self
  next.round.leave(leaver)
  next
}

pub proof fn leaving_keeps_secrets(a: Sent, b: Sent, id: ClientId, leaver: ClientId) {
  require are_alike(a, b, id)
  claim if a.after_leaving(leaver) returns x and b.after_leaving(leaver) returns y {
    are_alike(x, y, id)
  }
}
