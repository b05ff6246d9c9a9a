// The lines that a player can type.
import ./game { Order }
import ./lake { Direction }
import ./player { Side }

// Everyone sees a name, so it mustn't be able to pass for a message.
pub type Name = Text where 1 <= it.size <= 16 and it.bytes.all(b => b is 'a'..='z' | '0'..='9')

pub type Command = join(room: Name, name: Name) | leave | help | rules | quit | in_room(RoomCommand)

// The commands that only make sense once a player has joined a room.
pub type RoomCommand =
  | who
  | say(Text)
  | be_bell
  | be_boat
  | bot(Side)
  | dismiss(name: Text)
  | start(lake: Text?)
  | in_game(GameCommand)
  | replay(turn: Int?)
  | stop
  | log(name: Text?)

pub type GameCommand = look | crew(Text) | wait | bell_order(Order) | boat_order(Order)

// A line that can't be obeyed. It changes nothing, and only its sender is told the reason.
pub data Refusal { reason: Text }

pub fn refusal(reason: Str) -> Refusal { Refusal { reason } }

pub const help = """
  join ROOM NAME    enter a room, which is made if it's new
  bell, boat        take the bell or give it up (by default, lots are drawn)
  bot bell          seat a computer player as the bell
  bot boat          seat a computer player in a boat
  dismiss NAME      remove a computer player
  start [LAKE]      begin a game for 2 to 5, on stillwater, horseshoe or skerries
  row DIR [DIR]     boat: take one or two steps, such as n or se
  hook [DIR]        boat: take one step if you like, and then drop a hook
  creep DIR         bell: take one step
  toll [DIR]        bell: take one step if you like, and then toll
  wait              stay where you are this turn
  replay [TURN]     watch the last game again, or see one turn of it
  stop              stop the replay
  log [NAME]        list a player's turns in this game or the last, or your own
  look, who         show the lake, or the players in your room
  say TEXT          talk to everyone in the room
  crew TEXT         talk to the other boats only
  rules             explain the game
  leave, quit       leave the room, or the server
  """

pub const rules = """
  One player is a sunken bell, and the rest row boats. Everyone gives an order
  in secret, and then all move at once. The bell sees the boats, but they can't
  see it. On the chart, . is water, " is weed, # is land and x is a spent hook.

  The bell creeps one square a turn. It tolls on turn 1 and then at least every
  third turn, or more often to confuse the boats.

  A turn has 10 beats, so 4.7 is beat 7 of turn 4. Sound takes 3 beats to cross
  a square of water, or 4 diagonally, and seven times as long in weed. It bends
  around land. A boat hears each toll once, and learns only when it came and
  from which side. It isn't told which toll that was, and an old one can come
  after a newer one. A toll right under a boat seems to come from the north,
  or if that's land, from the next side clockwise that isn't.

  A boat rows two squares a turn, or one if it drops a hook. The hook catches
  the bell on its own square or the eight around it, and trembles if the bell
  is within three. The boats win if they catch it. The bell wins if it lasts
  24 turns, or if the hooks run out.
  """

pub fn parse(line: [u8]) -> Command {
  text = line.utf8() else fail refusal("That isn't UTF-8 text.")

  // With a control character, such as CR, a message could pass for the server's.
  for char in text.chars {
    if char.is_unsafe_to_print() { fail refusal("A line can't hold control characters.") }
  }

  message = (text.trim().cut(' ').1 else "").trim()
  lowered = text.lower_ascii()
  words = lowered.words().list()
  match words {
    ["join", room, name] => :join(parse_name(room), parse_name(name))
    ["join", ..] => fail refusal("Type: join ROOM NAME")
    ["leave"] => :leave
    ["help"] => :help
    ["rules"] => :rules
    ["quit"] => :quit
    ["who"] => :in_room(:who)
    ["say"] => fail refusal("Type: say TEXT")
    ["say", ..] => :in_room(:say(message))
    ["bell"] => :in_room(:be_bell)
    ["boat"] => :in_room(:be_boat)
    ["bot", "bell"] => :in_room(:bot(:bell))
    ["bot", "boat"] => :in_room(:bot(:boat))
    ["bot", ..] => fail refusal("Type: bot bell, or bot boat")
    ["dismiss", name] => :in_room(:dismiss(name))
    ["dismiss", ..] => fail refusal("Type: dismiss NAME")
    ["start"] => :in_room(:start(none))
    ["start", lake] => :in_room(:start(lake))
    ["replay"] => :in_room(:replay(none))
    ["replay", turn] => :in_room(:replay(turn.to_int() else fail refusal("Type: replay [TURN]")))
    ["stop"] => :in_room(:stop)
    ["log"] => :in_room(:log(none))
    ["log", name] => :in_room(:log(name))
    ["log", ..] => fail refusal("Type: log [NAME]")
    else => :in_room(:in_game(parse_game_command(words, message)))
  }
}

fn parse_game_command(words: [Str], message: Str) -> GameCommand {
  match words {
    ["look"] => :look
    ["crew"] => fail refusal("Type: crew TEXT")
    ["crew", ..] => :crew(message)
    ["wait"] => :wait
    ["row" | "creep"] => fail refusal("Which way? Add a direction, such as n or se.")
    ["row" | "hook", ..] => :boat_order(parse_order(words[1..], words[0] == "hook"))
    ["creep" | "toll", ..] => :bell_order(parse_order(words[1..], words[0] == "toll"))
    else => fail refusal("That isn't a command. Type help for the list.")
  }
}

fn parse_order(directions: [Str], acts: Bool) -> Order {
  steps = directions.map(word => {
    Direction.all.first_where(direction => word == direction.name or word == direction.title)
      else fail refusal("A direction is n, ne, e, se, s, sw, w or nw.")
  })

  Order { steps, acts }
}

fn parse_name(word: Str) -> Name {
  Name.of(word) else fail refusal("A name is 1 to 16 letters or digits.")
}
