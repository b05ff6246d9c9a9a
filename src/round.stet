// A game with its players: who moves which piece, and who is told what.
part secrecy/computers, secrecy/round

import random
import ./command { GameCommand, Refusal, refusal }
import ./computer
import ./game { Game, IllegalOrder, Order, Outcome, Plan }
import ./lake { Lake, Square, area, square_name }
import ./logbook
import ./mail { Letter, tell_each }
import ./named_game { NamedGame }
import ./player { ClientId, Person, Player, people_among }
import ./screen
import ./view

const head_start = 5  // The bell starts at least this many squares from every boat.

pub type Round {
  played: Game,
  bell: Player,
  rowers: List<Player>,  // by boat
  departed: List<ClientId> = [],
  turn_time: Duration,
  deadline: MonotonicTime,  // when this turn is played without those who have given no order
  luck: Int,                // the seed of all that the computers leave to chance
}
  claim @rowers.size == @played.boats.size

// The boats get random docks, and the bell a random hiding place.
pub fn begin(
  edit mail: List<Letter>,
  chart: Lake,
  bell: Player,
  rowers: [Player],
  turn_time: Duration,
  now: MonotonicTime,
) -> Round {
  claim mail == old mail + result.greetings(now)
  claim result.bell == bell and result.rowers == rowers and result.departed.is_empty()
  claim result.turn_time == turn_time and result.deadline == now + turn_time
  claim identical(result.played, game.new(chart, result.played.bell, result.played.scenes[0].boats))
  claim every boat in result.played.boats { lake.distance(boat.square, result.played.bell) >= 5 }

  var free = copy chart.docks, docks = List<Square>()
  for _ in rowers { docks.push(free.remove(Random.below(free.size))) }

  places = hiding_places(chart, docks)
  played = game.new(chart, places[Random.below(places.size)], docks)
  luck = Random.below(Int.max_value())
  round = Round { played, bell, rowers, turn_time, deadline: now + turn_time, luck }
  mail.append(round.greetings(now))
  round
}

pub fn Round.greetings(self, now: MonotonicTime) -> List<Letter> {
  @people().map(person => Letter { to: person.id, text: @greeting(person.id, now) })
}

fn Round.greeting(self, id: ClientId, now: MonotonicTime) -> Text {
  "\n== Night falls on {@played.water.chart.name}. {@bell.name()} is the bell. ==\n{@prompt(id, now)}"
}

fn hiding_places(chart: Lake, docks: [Square]) -> List<Square> {
  claim every square: Square {
    result.has(square)
      == (chart.is_wet(square) and every dock in docks { lake.distance(dock, square) >= 5 })
  }

  var places = List<Square>()
  for square in 0..area {
    is_far = docks.all(dock => lake.distance(dock, square) >= head_start)
    if is_far and chart.is_wet(square) { places.push(square) }
  }

  places
}

fn Round.has_left(self, player: Player) -> Bool {
  player is :person(person) and @departed.has(person.id)
}

fn Round.people(self) -> List<Person> {
  people_among(([@bell] + @rowers).filter(player => not @has_left(player)))
}

fn Round.crew(self) -> List<Player> { @rowers.filter(rower => not @has_left(rower)) }

fn Round.rower_names(self) -> List<Text> { @rowers.map(rower => rower.name()) }

// This must stay private, so that the room can get a game to replay only from `recording`.
fn Round.named_game(self) -> NamedGame {
  NamedGame { played: @played, bell: @bell.name(), rowers: @rower_names() }
}

// Returns none for the bell.
fn Round.boat_of(self, id: ClientId) -> Int? {
  if @bell.is_client(id) { return none }
  @rowers.find_where(rower => rower.is_client(id)) else panic("everyone in the room is in its game")
}

pub fn Round.obey(
  edit self,
  edit mail: List<Letter>,
  id: ClientId,
  command: GameCommand,
  now: MonotonicTime,
) {
  match command {
    :look => @look(edit mail, id, now)
    :crew(message) => @tell_crew(edit mail, id, message)
    :wait => @wait(edit mail, id)
    :bell_order(order) => @order_bell(edit mail, id, order)
    :boat_order(order) => @order_boat(edit mail, id, order)
  }
}

fn Round.look(self, edit mail: List<Letter>, id: ClientId, now: MonotonicTime) {
  mail.push(Letter { to: id, text: @prompt(id, now) })
}

// A player's map, and what they can do next.
fn Round.prompt(self, id: ClientId, now: MonotonicTime) -> Text {
  seconds = max((@deadline - now).ms(), 0).ceil_div(1000)
  turn = "Turn {@played.turn + 1} of {game.last_turn}, {seconds}s left."
  if @boat_of(id) is some(boat) {
    map = screen.boat_map(view.from_boat(@played, boat), @rower_names())
    "{map}\n{turn} You are boat {boat + 1}: row, hook or wait?"
  } else {
    map = screen.bell_map(@played, @rower_names())
    duty = if @played.must_toll() { " You will toll, whichever you choose." } else { "" }
    "{map}\n{turn} You are the bell: creep, toll or wait?{duty}"
  }
}

// As much of the log of `name` as this player may read. Nothing that has been played is kept from
// the bell.
pub fn Round.log(self, id: ClientId, name: Str) -> Text {
  named = @named_game()
  boat = @boat_of(id) else return logbook.in_full(named, name)
  logbook.for_boat(named, boat, name)
}

fn Round.tell_crew(self, edit mail: List<Letter>, id: ClientId, message: Str) {
  sender = @rowers[@boat_of(id) else fail refusal("Only the boats have a crew.")]
  tell_each(edit mail, people_among(@crew()), "<{sender.name()} to crew> {message}")
}

fn Round.order_bell(edit self, edit mail: List<Letter>, id: ClientId, order: Order) {
  if not @bell.is_client(id) { fail refusal("You're a boat. You can row, hook or wait.") }
  @played.order_bell(order) catch illegal { fail refusal(explain(illegal, is_row: false)) }
  plan = @played.bell_plan else panic("the order was taken")
  deed = if plan.acts or @played.must_toll() { " and toll" } else { "" }
  @confirm(edit mail, id, "You will {describe_move("creep", @played.bell, plan)}{deed}.")
}

fn Round.order_boat(edit self, edit mail: List<Letter>, id: ClientId, order: Order) {
  number = @boat_of(id) else fail refusal("You're the bell. You can creep, toll or wait.")
  @played.order_boat(number, order) catch illegal {
    fail refusal(explain(illegal, is_row: not order.acts))
  }

  boat = @played.boats[number]
  plan = boat.plan else panic("the order was taken")
  deed = if plan.acts { " and drop a hook" } else { "" }
  @confirm(edit mail, id, "You will {describe_move("row", boat.square, plan)}{deed}.")
}

fn Round.wait(edit self, edit mail: List<Letter>, id: ClientId) {
  if @bell.is_client(id) {
    @order_bell(edit mail, id, Order {})
  } else {
    @order_boat(edit mail, id, Order {})
  }
}

table explain(illegal: IllegalOrder, is_row: Bool) -> Str {
  :too_far  | true  => "That's too far. A boat rows two steps at most."
  :too_far  | false => "That's too far. Only row takes two steps."
  :aground  | _     => "Land is in the way. You can't cut its corners either."
  :no_hooks | _     => "You have no hooks left."
}

fn describe_move(verb: Str, from: Square, plan: Plan) -> Text {
  if plan.to == from { "stay at {square_name(from)}" } else { "{verb} to {square_name(plan.to)}" }
}

fn Round.confirm(self, edit mail: List<Letter>, id: ClientId, text: Str) {
  awaited = @awaited().map(player => player.name())
  rest = if awaited.is_empty() { "" } else { " Waiting for {awaited.join(", ")}." }
  mail.push(Letter { to: id, text: "{text}{rest}" })
}

// Computers are never waited for, and nor is anyone who has left.
fn Round.waits_for(self, player: Player, plan: Plan?) -> Bool {
  player is :person(_) and plan is none and not @has_left(player)
}

// The players who have yet to give an order this turn.
fn Round.awaited(self) -> List<Player> {
  claim result == awaited_among(self, @rowers.size)

  var players = List<Player>()
  if @waits_for(@bell, @played.bell_plan) { players.push(@bell) }
  for number, rower in @rowers {
    if @waits_for(rower, @played.boats[number].plan) { players.push(rower) }
  }

  players
}

// Those of them who are the bell, or in one of the first `count` boats.
spec fn awaited_among(round: Round, count: Int) -> [Player] {
  claim if 0 <= count <= round.rowers.size {
    result.is_empty()
      == (is_settled(round, round.bell, round.played.bell_plan) and every number in 0..count {
        is_settled(round, round.rowers[number], round.played.boats[number].plan)
      })
  }

  if count <= 0 or count > round.rowers.size {
    return if is_settled(round, round.bell, round.played.bell_plan) { [] } else { [round.bell] }
  }

  rower = round.rowers[count - 1]
  if is_settled(round, rower, round.played.boats[count - 1].plan) {
    awaited_among(round, count - 1)
  } else {
    awaited_among(round, count - 1) + [rower]
  }
}

// The turn needs nothing more from a computer, or a person who has given an order or left.
spec fn is_settled(round: Round, player: Player, plan: Plan?) -> Bool {
  :person(person) = player else return true
  plan is not none or round.departed.has(person.id)
}

pub fn Round.is_due(self, now: MonotonicTime) -> Bool {
  claim result == is_ready(self, now)

  now >= @deadline or @awaited().is_empty()
}

// Time is up, or every person who's still here has given an order.
pub spec fn is_ready(round: Round, now: MonotonicTime) -> Bool {
  now >= round.deadline
    or is_settled(round, round.bell, round.played.bell_plan)
      and every number in 0..round.rowers.size {
        is_settled(round, round.rowers[number], round.played.boats[number].plan)
      }
}

pub spec fn is_same_turn(before: Round, after: Round) -> Bool {
  after.played.turn == before.played.turn
    and after.deadline == before.deadline
    and after.turn_time == before.turn_time
}

pub spec fn is_next_turn(before: Round, after: Round, now: MonotonicTime) -> Bool {
  after.played.turn == before.played.turn + 1
    and after.deadline == now + before.turn_time
    and after.turn_time == before.turn_time
}

pub fn Round.play_turn(edit self, edit mail: List<Letter>, now: MonotonicTime) {
  claim mail == old mail + @reports((old self).awaited(), now)

  late = @awaited()
  @order_computers()

  // allow(slow-guard): a game has at most eight casts and four boats to look through.
  @played.play_turn()
  @deadline = now + @turn_time
  mail.append(@reports(late, now))
}

// Every computer chooses from the round as it was before any of them gave an order.
fn Round.order_computers(edit self) {
  spec was = old @played
  claim identical(self, Round { ..old self, played: @played })
  claim identical(@played.water, was.water)
    and @played.turn == was.turn
    and @played.bell == was.bell
  claim @played.casts == was.casts and @played.scenes == was.scenes
  claim if @bell is :computer(_) {
    (old self).computer_bell_order() returns _
      and game.is_plan_for(
        @played.bell_plan,
        was.water.chart,
        was.bell,
        (old self).computer_bell_order(),
      )
  } else {
    @played.bell_plan == was.bell_plan
  }

  claim every number in 0..@rowers.size { has_its_order(old self, number, @played.boats[number]) }

  before = copy self
  if @bell is :computer(_) {
    @played.order_bell(before.computer_bell_order()) catch _ {
      panic("a computer's order is legal")
    }
  }

  for number, rower in @rowers {
    if rower is :person(_) { continue }
    @played.order_boat(number, before.computer_boat_order(number)) catch _ {
      panic("a computer's order is legal")
    }
  }
}

spec fn has_its_order(before: Round, number: Int, boat: game.Boat) -> Bool {
  was = before.played.boats[number]
  if before.rowers[number] is :person(_) { return boat == was }
  boat.square == was.square
    and boat.hooks == was.hooks
    and before.computer_boat_order(number) returns _
    and game.is_plan_for(
      boat.plan,
      before.played.water.chart,
      was.square,
      before.computer_boat_order(number),
    )
}

fn Round.computer_bell_order(self) -> Order {
  var luck = @luck_of(0)
  computer.bell_order(view.from_bell(@played), edit luck)
}

fn Round.computer_boat_order(self, boat: Int) -> Order {
  var luck = @luck_of(boat + 1)
  computer.boat_order(view.from_boat(@played, boat), boat, edit luck)
}

// Each seat has its own generator in each turn. If they shared one, the numbers that one computer
// got would depend on how many another had drawn, and so on what that one knew.
fn Round.luck_of(self, seat: Int) -> random.Rng {
  random.stream(@luck, seat * game.last_turn + @played.turn)
}

fn Round.reports(self, late: [Player], now: MonotonicTime) -> List<Letter> {
  @people().map(person => Letter {
    to: person.id,
    text: @report(person.id, late.has(:person(person)), now),
  })
}

// What a player is told of the turn that has just been played.
fn Round.report(self, id: ClientId, was_late: Bool, now: MonotonicTime) -> Text {
  news = if @boat_of(id) is some(boat) {
    screen.boat_news(view.from_boat(@played, boat), @rower_names())
  } else {
    screen.bell_news(@played, @rower_names())
  }

  warning = if was_late { "Time is up, so you stay where you are.\n" } else { "" }
  next = if @ending() is none { "\n{@prompt(id, now)}" } else { "" }
  "{warning}\n== Turn {@played.turn} ==\n{news.join("\n")}{next}"
}

pub fn Round.leave(edit self, id: ClientId) {
  if @boat_of(id) is some(boat) { @played.abandon_boat(boat) }
  @departed.push(id)
}

// Says who won, once the game is over.
pub fn Round.ending(self) -> Text? {
  claim (result is none)
    == (@played.outcome() is none
      and not (@bell is :person(person) and @departed.has(person.id))
      and any rower in @rowers { not (rower is :person(person) and @departed.has(person.id)) })

  if @has_left(@bell) { return "The bell has left the game. The boats win!" }
  if @crew().is_empty() { return "The boats have all gone home. The bell wins!" }
  announce(try @played.outcome())
}

pub fn Round.recording(self) -> NamedGame {
  proved require @ending() is not none  // It gives everything away.
  require @ending() is not none

  @named_game()
}

table announce(outcome: Outcome) -> Str {
  :hooked       => "The bell is hauled up, streaming weed. The boats win!"
  :dawn         => "Dawn breaks, and the lake keeps its bell. The bell wins!"
  :out_of_hooks => "The boats have no hooks left. The bell wins!"
}
