// Carries the proofs in secrecy/round.stet on to all that state.stet can ask of a room during a
// game: a tick of the clock, a departure or a command. Joining is refused. The server runs none of
// this.
part of room

// A room and its mail.
pub data Posted { room: Room, mail: List<Letter> }

pub type Answer = obeyed(Posted) | refused(Refusal)

// Whether both rooms are in a game, and look alike to this player, who has been sent the same.
pub spec fn are_alike(a: Posted, b: Posted, id: ClientId) -> Bool {
  identical(a.room, Room { ..b.room, phase: a.room.phase, game_began: a.room.game_began })
    and a.room.phase is :playing(one)
    and b.room.phase is :playing(other)
    and round.look_alike(one, other, id)
    and round.read_alike(a.mail, b.mail, id)
}

// What's proved of each event: the rooms are still alike, unless a game has ended or a clue
// differs.
pub spec fn stay_alike(a: Posted, b: Posted, id: ClientId) -> Bool {
  if a.room.phase is :playing(one)
      and b.room.phase is :playing(other)
      and round.have_same_clues(one, other, id) {
    are_alike(a, b, id)
  } else {
    true
  }
}

pub fn Posted.after_tick(self, now: MonotonicTime) -> Posted {
  var next = copy self
  next.room.advance(edit next.mail, now)
  next
}

pub proof fn tick_keeps_secrets(a: Posted, b: Posted, id: ClientId, now: MonotonicTime) {
  require are_alike(a, b, id)
  claim if a.after_tick(now) returns x and b.after_tick(now) returns y { stay_alike(x, y, id) }

  if a.room.phase is :playing(one) and b.room.phase is :playing(other) {
    round.timing_keeps_secrets(one, other, id, now)
    round.turn_keeps_secrets(
      round.Sent { round: one, mail: a.mail },
      round.Sent { round: other, mail: b.mail },
      id,
      now,
    )
  }
}

pub fn Posted.after_leaving(self, leaver: ClientId, now: MonotonicTime) -> Posted {
  var next = copy self
  next.room.leave(edit next.mail, leaver, now)
  next
}

fn Posted.after_unseating(self, leaver: ClientId) -> Posted {
  var next = copy self
  next.room.unseat(edit next.mail, leaver)
  next
}

pub proof fn leaving_keeps_secrets(
  a: Posted,
  b: Posted,
  id: ClientId,
  leaver: ClientId,
  now: MonotonicTime,
) {
  require are_alike(a, b, id)
  claim if a.after_leaving(leaver, now) returns x and b.after_leaving(leaver, now) returns y {
    stay_alike(x, y, id)
  }

  if a.room.phase is :playing(one) and b.room.phase is :playing(other) {
    round.leaving_keeps_secrets(
      round.Sent { round: one, mail: a.mail },
      round.Sent { round: other, mail: b.mail },
      id,
      leaver,
    )
  }

  if a.after_unseating(leaver) returns x and b.after_unseating(leaver) returns y {
    tick_keeps_secrets(x, y, id, now)
  }
}

fn Posted.after_play(self, sender: ClientId, command: GameCommand, now: MonotonicTime) -> Answer {
  var next = copy self
  next.room.play(edit next.mail, sender, command, now) catch why { return :refused(why) }
  :obeyed(next)
}

// The player's own command is refused in the same words, or obeyed in both rooms. Another player's
// refusal goes only to them, and changes nothing.
spec fn answer_alike(a: Answer, b: Answer, id: ClientId, sender: ClientId) -> Bool {
  match (a, b) {
    (:obeyed(x), :obeyed(y)) => stay_alike(x, y, id)
    (:refused(x), :refused(y)) => sender != id or x == y
    else => sender != id
  }
}

// A room passes a game's command to its round, and then plays the turn if that's due.
proof fn play_ends_with_tick(
  before: Posted,
  sender: ClientId,
  command: GameCommand,
  now: MonotonicTime,
) {
  claim if before.room.phase is :playing(current)
      and before.after_play(sender, command, now) returns _ {
    sent = round.Sent { round: current, mail: before.mail }
    sent.after_command(sender, command, now) returns _
  }

  claim if before.room.phase is :playing(current)
      and before.after_play(sender, command, now) returns answer
      and round.Sent { round: current, mail: before.mail }.after_command(
        sender, command, now,
      ) returns :refused(why) {
    answer is :refused(told) and told == why
  }

  claim if before.room.phase is :playing(current)
      and before.after_play(sender, command, now) returns answer
      and round.Sent { round: current, mail: before.mail }.after_command(
        sender, command, now,
      ) returns :obeyed(next) {
    midway = Posted { room: Room { ..before.room, phase: :playing(next.round) }, mail: next.mail }
    midway.after_tick(now) returns _
      and answer is :obeyed(after)
      and identical(after, midway.after_tick(now))
  }
}

proof fn play_keeps_secrets(
  a: Posted,
  b: Posted,
  id: ClientId,
  sender: ClientId,
  first: GameCommand,
  second: GameCommand,
  now: MonotonicTime,
) {
  require are_alike(a, b, id)
  require first == second or sender != id and round.is_order(first) and round.is_order(second)
  claim if a.after_play(sender, first, now) returns x
      and b.after_play(sender, second, now) returns y {
    answer_alike(x, y, id, sender)
  }

  play_ends_with_tick(a, sender, first, now)
  play_ends_with_tick(b, sender, second, now)
  if a.room.phase is :playing(one) and b.room.phase is :playing(other) {
    here = round.Sent { round: one, mail: a.mail }
    there = round.Sent { round: other, mail: b.mail }
    if sender == id {
      round.own_command_keeps_secrets(here, there, id, first, now)
    } else {
      round.other_command_keeps_secrets(here, there, id, sender, first, second, now)
    }

    if here.after_command(sender, first, now) returns :obeyed(x)
        and there.after_command(sender, second, now) returns :obeyed(y) {
      tick_keeps_secrets(
        Posted { room: Room { ..a.room, phase: :playing(x.round) }, mail: x.mail },
        Posted { room: Room { ..b.room, phase: :playing(y.round) }, mail: y.mail },
        id,
        now,
      )
    }
  }
}

fn Posted.after_command(
  self,
  sender: ClientId,
  command: RoomCommand,
  now: MonotonicTime,
) -> Answer {
  var next = copy self
  next.room.obey(edit next.mail, sender, command, now) catch why { return :refused(why) }
  :obeyed(next)
}

// This isn't a lemma, because `start` draws lots and a claim can't.
pub fn command_keeps_secrets(
  a: Posted,
  b: Posted,
  id: ClientId,
  sender: ClientId,
  first: RoomCommand,
  second: RoomCommand,
  now: MonotonicTime,
) -> ProofOnly<Bool> fails nothing {
  proved require are_alike(a, b, id)
  proved require first == second or sender != id and is_order(first) and is_order(second)
  claim result

  // Taking the game's own commands apart from the room's keeps each search short.
  if first is :in_game(one) and second is :in_game(other) {
    proof play_keeps_secrets(a, b, id, sender, one, other, now)
    x = a.after_command(sender, :in_game(one), now)
    y = b.after_command(sender, :in_game(other), now)
    prove a.after_play(sender, one, now) returns _ and identical(x, a.after_play(sender, one, now))

    // The same goes for the other room.
    prove b.after_play(sender, other, now) returns _
      and identical(y, b.after_play(sender, other, now))
    return proof_only(answer_alike(x, y, id, sender))
  }

  // A bare `log` asks for the sender's own name, which is the same in both rooms.
  if first is :log(name)
      and a.room.phase is :playing(one)
      and b.room.phase is :playing(other)
      and a.room.players.find_where(player => player.is_client(sender)) is some(seat)
      and a.room.players[seat] is :person(person) {
    proof round.logs_agree(one, other, id, name else person.name)
  }

  // During a game, the only others that the room obeys are `who` and `say`, and neither looks at
  // the game.
  prove first == second and first is not :in_game(_)
  x = a.after_command(sender, first, now)
  y = b.after_command(sender, first, now)
  proof_only(answer_alike(x, y, id, sender))
}

spec fn is_order(command: RoomCommand) -> Bool {
  command is :in_game(what) and round.is_order(what)
}
