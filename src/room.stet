// A room and its players. Its methods send nothing themselves: they add to the mail.
import ./command { Name, RoomCommand, refusal }

const max_players = 5

pub type ClientId = Int

// Text for one client, without its last newline.
pub data Letter { to: ClientId, text: Text }

data Player { id: ClientId, name: Name }

pub type Room { players: List<Player> = [] }

pub fn new() -> Room { Room {} }

pub fn Room.is_empty(self) -> Bool { @players.is_empty() }

pub fn Room.join(edit self, edit mail: List<Letter>, id: ClientId, name: Name) {
  if @players.size >= max_players { fail refusal("That room is full.") }
  if @players.any(player => player.name == name) { fail refusal("That name is taken there.") }
  @players.push(Player { id, name })
  @tell_all(edit mail, "{name} joins. {@roster()}")
}

pub fn Room.leave(edit self, edit mail: List<Letter>, id: ClientId) {
  player = @players.remove(@seat_of(id))
  @tell_all(edit mail, "{player.name} leaves.")
}

pub fn Room.obey(edit self, edit mail: List<Letter>, id: ClientId, command: RoomCommand) {
  seat = @seat_of(id)
  match command {
    :who => mail.push(Letter { to: id, text: @roster() })
    :say(message) => @tell_all(edit mail, "<{@players[seat].name}> {message}")
  }
}

fn Room.seat_of(self, id: ClientId) -> Int {
  @players.find_where(player => player.id == id)
    else panic("a client is in the room that it joined")
}

fn Room.roster(self) -> Text {
  "Here: {@players.map(player => "{player.name}").join(", ")}."
}

fn Room.tell_all(self, edit mail: List<Letter>, text: Str) {
  for player in @players { mail.push(Letter { to: player.id, text }) }
}
