// The lines that a player can type.

// Everyone sees a name, so it mustn't be able to pass for a message.
pub type Name = Text where 1 <= it.size <= 16 and it.bytes.all(b => b is 'a'..='z' | '0'..='9')

pub type Command = join(room: Name, name: Name) | leave | help | quit | in_room(RoomCommand)

// The commands that only make sense once a player has joined a room.
pub type RoomCommand = who | say(Text)

// A line that can't be obeyed. It changes nothing, and only its sender is told the reason.
pub data Refusal { reason: Text }

pub fn refusal(reason: Str) -> Refusal { Refusal { reason } }

pub const help = """
  join ROOM NAME   enter a room, which is made if it's new
  who              list the players in your room
  say TEXT         talk to everyone in the room
  leave, quit      leave the room, or the server
  """

pub fn parse(line: [u8]) -> Command {
  text = line.utf8() else fail refusal("That isn't UTF-8 text.")

  // With a control character, such as CR, a message could pass for the server's.
  for char in text.chars {
    if char.is_unsafe_to_print() { fail refusal("A line can't hold control characters.") }
  }

  message = (text.trim().cut(' ').1 else "").trim()
  lowered = text.lower_ascii()
  match lowered.words().list() {
    ["join", room, name] => :join(parse_name(room), parse_name(name))
    ["join", ..] => fail refusal("Type: join ROOM NAME")
    ["leave"] => :leave
    ["help"] => :help
    ["quit"] => :quit
    ["who"] => :in_room(:who)
    ["say", _, ..] => :in_room(:say(message))
    else => fail refusal("That isn't a command. Type help for the list.")
  }
}

fn parse_name(word: Str) -> Name {
  Name.of(word) else fail refusal("A name is 1 to 16 letters or digits.")
}
