// A room and its players. Its methods send nothing themselves: they add to the mail. They're
// told the time, so that a proof can compare two rooms at the same moment.
part secrecy/room

import ./charts
import ./command { GameCommand, Name, Refusal, RoomCommand, refusal }
import ./lake { Lake }
import ./mail { Letter, tell_each }
import ./playback { Playback }
import ./player { ClientId, Computer, Person, Player, Side, people_among }
import ./round { Round }

const max_players = 5

type Phase = gathering | playing(Round) | finished(Playback)

pub type Room {
  turn_time: Duration,
  players: List<Player> = [],
  volunteer: ClientId? = none,  // the person who has asked to be the bell in the next game
  phase: Phase = :gathering,
  pub readonly game_began: MonotonicTime? = none,  // when its latest game did
}

pub fn new(turn_time: Duration) -> Room { Room { turn_time } }

// Computers don't keep a room open.
pub fn Room.is_empty(self) -> Bool { @people().is_empty() }

fn Room.people(self) -> List<Person> { people_among(@players) }

pub fn Room.join(edit self, edit mail: List<Letter>, id: ClientId, name: Name, is_busy: Bool) {
  claim if old @phase is :playing(_) {
    fails Refusal { reason: "A game is under way in that room." }
  }

  // A refused join removes nobody, and no join removes anyone but a computer boat.
  claim if fails { identical(self, old self) and mail == old mail }
  claim if succeeds {
    every player in old @players {
      @players.has(player) or player is :computer(Computer { side: :boat, .. })
    }
  }

  if @phase is :playing(_) { fail refusal("A game is under way in that room.") }
  var replaced: Int? = none
  if @players.size >= max_players {
    replaced = @last_computer_boat() else fail refusal("That room is full.")
  }

  if @players.any(player => player.name() == name) { fail refusal("That name is taken there.") }

  // This comes last, so that nobody is told to try again when they'd be refused anyway.
  if is_busy {
    fail refusal("That room is too busy. Try again in a few seconds.")
  }

  if replaced is some(seat) { @vacate(edit mail, seat) }
  @seat(edit mail, :person(Person { id, name }))
  if hint(@people().size, @bell_seat() is not none) is some(text) { @tell_all(edit mail, text) }
}

// What a room is told when a person has joined it.
table hint(people: Int, is_bell_taken: Bool) -> Str? {
  1 | _     => "Wait for friends, or type bot bell or bot boat to play the computer."
  2 | false => "Type bell to be the bell, and start when everyone is here."
  2 | true  => "Type start when everyone is here."
  _ | _     => none
}

// The seat of the computer boat that has the highest number.
fn Room.last_computer_boat(self) -> Int? {
  claim if result is some(seat) {
    0 <= seat < @players.size and @players[seat] is :computer(Computer { side: :boat, .. })
  }

  var found: Int? = none, highest = 0
  for seat, player in @players {
    if player is :computer(computer) and computer.side is :boat and computer.number > highest {
      (found, highest) = (seat, computer.number)
    }
  }

  found
}

fn Room.seat(edit self, edit mail: List<Letter>, player: Player) {
  @players.push(player)
  @tell_all(edit mail, "{player.name()} joins. {@roster()}")
}

fn Room.vacate(edit self, edit mail: List<Letter>, seat: Int) {
  player = @players.remove(seat)
  @tell_all(edit mail, "{player.name()} leaves.")
}

pub fn Room.leave(edit self, edit mail: List<Letter>, id: ClientId, now: MonotonicTime) {
  claim keeps_time(old self, self, now)

  @unseat(edit mail, id)
  @advance(edit mail, now)
}

fn Room.unseat(edit self, edit mail: List<Letter>, id: ClientId) {
  @vacate(edit mail, @seat_of(id))
  if @volunteer == id { @volunteer = none }
  if edit @phase is :playing(current) { current.leave(id) }
  if edit @phase is :finished(showing) { showing.stop(id) }
}

pub fn Room.obey(
  edit self,
  edit mail: List<Letter>,
  id: ClientId,
  command: RoomCommand,
  now: MonotonicTime,
) {
  claim keeps_time(old self, self, now)

  // Asking for a log changes nothing, and only whoever asked is answered.
  claim if command is :log(_) {
    sent = (old mail).size
    identical(self, old self)
      and if succeeds {
        mail.size == sent + 1 and mail[..sent] == old mail and mail[sent].to == id
      } else {
        mail == old mail
      }
  }

  :person(sender) = @players[@seat_of(id)] else panic("a client is a person")
  match command {
    :who => mail.push(Letter { to: id, text: @roster() })
    :say(message) => @tell_all(edit mail, "<{sender.name}> {message}")
    :be_bell => @choose_bell(edit mail, sender)
    :be_boat => @choose_boat(edit mail, sender)
    :bot(side) => @seat_computer(edit mail, side)
    :dismiss(name) => @dismiss(edit mail, name)
    :start(lake) => @start(edit mail, choose_lake(lake), now)
    :in_game(what) => @play(edit mail, id, what, now)
    :replay(turn) => @replay(edit mail, id, turn, now)
    :stop => @stop_replay(edit mail, id)
    :log(name) => mail.push(Letter { to: id, text: @log(id, name else sender.name) })
  }
}

fn Room.choose_bell(edit self, edit mail: List<Letter>, person: Person) {
  @refuse_during_game()
  if @volunteer != person.id { @refuse_if_bell_is_taken() }
  @volunteer = person.id
  @tell_all(edit mail, "{person.name} will be the bell.")
}

fn Room.choose_boat(edit self, edit mail: List<Letter>, person: Person) {
  @refuse_during_game()
  if @volunteer != person.id { fail refusal("You haven't taken the bell.") }
  @volunteer = none
  @tell_all(edit mail, "{person.name} gives up the bell.")
}

fn Room.refuse_if_bell_is_taken(self) {
  if @bell_seat() is some(seat) { fail refusal("{@players[seat].name()} has taken the bell.") }
}

fn Room.seat_computer(edit self, edit mail: List<Letter>, side: Side) {
  claim identical(self, Room { ..old self, players: @players })

  @refuse_during_game()
  if side is :bell { @refuse_if_bell_is_taken() }
  if @players.size >= max_players { fail refusal("That room is full.") }
  var number = 1
  while @players.any(player => player is :computer(other) and other.number == number) {
    number += 1
  }

  @seat(edit mail, :computer(Computer { number, side }))
}

fn Room.dismiss(edit self, edit mail: List<Letter>, name: Str) {
  claim identical(self, Room { ..old self, players: @players })
  claim every player in old @players { @players.has(player) or player is :computer(_) }

  @refuse_during_game()
  seat = @players.find_where(player => player is :computer(_) and player.name() == name)
    else fail refusal("No computer player here has that name.")
  @vacate(edit mail, seat)
}

fn choose_lake(wanted: Text?) -> Lake {
  name = wanted else return charts.lakes[Random.below(charts.lakes.size)]
  charts.lakes.first_where(chart => chart.name == name)
    else fail refusal("The lakes are {charts.lakes.map(chart => chart.name).join(", ")}.")
}

fn Room.start(edit self, edit mail: List<Letter>, chart: Lake, now: MonotonicTime) {
  claim if old @phase is :playing(_) { fails Refusal { reason: "A game is under way." } }
  claim if succeeds {
    @phase is :playing(current) and mail == old mail + current.greetings(now)
  }

  @refuse_during_game()
  if @players.size < 2 { fail refusal("A game takes a bell and at least one boat.") }
  var rowers = copy @players
  bell = rowers.remove(@bell_seat() else @draw_lots())
  @phase = :playing(round.begin(edit mail, chart, bell, rowers, @turn_time, now))
  @game_began = now
  @volunteer = none
}

// A computer keeps its side, so only people draw lots for the bell. Returns the winner's seat.
fn Room.draw_lots(self) -> Int {
  people = @people()
  @seat_of(people[Random.below(people.size)].id)
}

fn Room.refuse_during_game(self) {
  if @phase is :playing(_) { fail refusal("A game is under way.") }
}

fn Room.play(
  edit self,
  edit mail: List<Letter>,
  id: ClientId,
  command: GameCommand,
  now: MonotonicTime,
) {
  :playing(current) =
    edit @phase else fail refusal("No game is under way. Type start to begin one.")
  current.obey(edit mail, id, command, now)
  @advance(edit mail, now)
}

// Whether `advance` has anything to do.
pub fn Room.is_due(self, now: MonotonicTime) -> Bool {
  claim if @phase is :playing(current) { result == round.is_ready(current, now) }

  match @phase {
    :gathering => false
    :playing(current) => current.is_due(now)
    :finished(showing) => showing.is_due(now)
  }
}

// Plays the turn if everyone is ready or time is up, ends the game if it's over, and sends the
// replay's frames as they fall due.
pub fn Room.advance(edit self, edit mail: List<Letter>, now: MonotonicTime) {
  claim keeps_time(old self, self, now)

  // A turn is played when it's ready, and no sooner.
  claim if old @phase is :playing(before) and @phase is :playing(after) {
    round.is_next_turn(before, after, now) == round.is_ready(before, now)
  }

  // That goes for a game's last turn too.
  claim if old @phase is :playing(before) and before.ending() is none {
    @phase is :playing(_) or round.is_ready(before, now)
  }

  // While the game goes on, the room adds nothing to what its round does and sends.
  claim if old @phase is :playing(before) and @phase is :playing(after) {
    was = round.Sent { round: before, mail: old mail }
    identical(self, Room { ..old self, phase: @phase })
      and if round.is_ready(before, now) {
        was.after_turn(now) returns _
          and identical(was.after_turn(now), round.Sent { round: after, mail })
      } else {
        identical(after, before) and mail == old mail
      }
  }

  // A game that's over doesn't linger.
  claim if @phase is :playing(current) { current.ending() is none }

  if edit @phase is :finished(showing) { showing.advance(edit mail, now) }

  :playing(current) = edit @phase else return
  if current.ending() is none and current.is_due(now) { current.play_turn(edit mail, now) }
  ending = current.ending() else return
  var showing = playback.new(current.recording())
  @tell_all(edit mail, "\n== {ending} ==")
  for person in @people() { showing.play(edit mail, person.id, now) }
  @phase = :finished(showing)
}

// Nothing puts off a turn's deadline, except playing that turn.
spec fn keeps_time(before: Room, after: Room, now: MonotonicTime) -> Bool {
  :playing(was) = before.phase else return true
  match after.phase {
    :playing(current) => round.is_same_turn(was, current) or round.is_next_turn(was, current, now)
    :finished(_) => true
    :gathering => false
  }
}

fn Room.replay(edit self, edit mail: List<Letter>, id: ClientId, turn: Int?, now: MonotonicTime) {
  :finished(showing) = edit @phase else fail refusal("There's no replay until a game has ended.")
  if turn is some(wanted) {
    showing.show(edit mail, id, wanted)
  } else {
    showing.play(edit mail, id, now)
  }
}

fn Room.stop_replay(edit self, edit mail: List<Letter>, id: ClientId) {
  :finished(showing) = edit @phase else fail refusal("There's no replay to stop.")
  showing.stop(id)
  mail.push(Letter { to: id, text: "The replay is stopped." })
}

fn Room.log(self, id: ClientId, name: Str) -> Text {
  match @phase {
    :gathering => fail refusal("There's no log until a game has begun.")
    :playing(current) => current.log(id, name)
    :finished(showing) => showing.log(name)
  }
}

fn Room.seat_of(self, id: ClientId) -> Int {
  @players.find_where(player => player.is_client(id))
    else panic("a client is in the room that it joined")
}

fn Room.roster(self) -> Text {
  names = @players.map(player => "{player.name()}{if @has_bell(player) { " (bell)" } else { "" }}")
  "Here: {names.join(", ")}."
}

// Whether this player is to be the bell in the next game.
fn Room.has_bell(self, player: Player) -> Bool {
  match player {
    :person(person) => @volunteer == person.id
    :computer(computer) => computer.side is :bell
  }
}

fn Room.bell_seat(self) -> Int? { @players.find_where(player => @has_bell(player)) }

fn Room.tell_all(self, edit mail: List<Letter>, text: Str) {
  claim mail == old mail + @people().map(person => Letter { to: person.id, text })

  tell_each(edit mail, @people(), text)
}
