// The state that all connections share. A change runs on a draft, so if it's refused or panics, the
// state stays as it was and nobody is sent anything.
import shared_state { SharedState, Table, Tx, Visitor }
import tasks
import ./command { Name, RoomCommand, refusal }
import ./player { ClientId }
import ./room { Letter, Room }

const max_outbox_size = 64 << 10  // A client that falls further behind than this is disconnected.
const tick = 500ms                // how often the rooms' deadlines are checked

pub const output_added = tasks.Notify.new()

pub shared port Shared = SharedState<State>

// What a client has yet to be sent. If `is_last` is set, its connection ends after that.
pub data Outbox { text: Text = "", is_last: Bool = false }

data Client { room: Name? = none, outbox: Outbox = Outbox {} }

// A room is removed with its last player, so the listener's limit on connections bounds both
// tables.
pub type State {
  clients: Table<ClientId, Client> = Table(),
  rooms: Table<Text, Room> = Table(),
  next_id: ClientId = 0,
  turn_time: Duration,
}

fn State.visit_tables(edit self, edit visitor: Visitor) {
  @clients.visit(edit visitor)
  @rooms.visit(edit visitor)
}

pub fn new(turn_time: Duration) -> SharedState<State> {
  shared_state.new(State { turn_time }, State.visit_tables)
}

pub fn State.connect(edit self) -> ClientId {
  id = @next_id
  @next_id += 1
  @clients.put(id, Client {})
  id
}

pub fn State.disconnect(edit self, edit tx: Tx, id: ClientId) {
  if @clients.at(id).room is some(name) { @remove_from_room(edit tx, id, name) }
  @clients.remove(id)
}

pub fn State.join(edit self, edit tx: Tx, id: ClientId, room_name: Name, name: Name) {
  if @clients.at(id).room is not none { fail refusal("Leave this room first.") }
  var mail = List<Letter>()
  @rooms.get_or_insert(room_name, room.new(@turn_time)).join(edit mail, id, name)
  @clients.at_to_edit(id).room = room_name
  @deliver(edit tx, mail)
}

pub fn State.leave(edit self, edit tx: Tx, id: ClientId) {
  name = @room_of(id)
  @remove_from_room(edit tx, id, name)
  @tell(edit tx, id, "You leave {name}.")
}

pub fn State.obey(edit self, edit tx: Tx, id: ClientId, command: RoomCommand) {
  var mail = List<Letter>()
  name = @room_of(id)
  @rooms.at_to_edit(name).obey(edit mail, id, command, Clock.monotonic())
  @deliver(edit tx, mail)
}

// Runs until it's canceled, and does what's due in each room. A panic affects only that room.
pub fn keep_time() {
  while tasks.sleep(tick) is :woke {
    now = Clock.monotonic()
    due = shared_state.read(Shared, state => state.rooms.keys_where((_, each) => each.is_due(now)))
    for name in due {
      tasks.isolated(
        () => shared_state.change(Shared, (state, tx) => state.advance(edit tx, name))
      ) catch why {
        Log.line("room {name} couldn't advance: {why}")
      }
    }
  }
}

fn State.advance(edit self, edit tx: Tx, name: Str) {
  var mail = List<Letter>()
  edit due = @rooms.get_to_edit(name) else return  // Its last player has just left.
  due.advance(edit mail, Clock.monotonic())
  @deliver(edit tx, mail)
}

fn State.room_of(self, id: ClientId) -> Name {
  @clients.at(id).room else fail refusal("You aren't in a room. Type: join ROOM NAME")
}

fn State.remove_from_room(edit self, edit tx: Tx, id: ClientId, name: Name) {
  var mail = List<Letter>()
  @rooms.at_to_edit(name).leave(edit mail, id, Clock.monotonic())
  if @rooms.at(name).is_empty() { @rooms.remove(name) }
  @clients.at_to_edit(id).room = none
  @deliver(edit tx, mail)
}

fn State.deliver(edit self, edit tx: Tx, mail: [Letter]) {
  for letter in mail { @tell(edit tx, letter.to, letter.text) }
}

pub fn State.tell(edit self, edit tx: Tx, id: ClientId, text: Str) {
  edit outbox = @clients.at_to_edit(id).outbox
  if outbox.is_last { return }
  outbox.is_last = outbox.text.size + text.size > max_outbox_size
  outbox.text.add(if outbox.is_last { "! You fell too far behind." } else { text })
  outbox.text.push('\n')
  tx.wake_all(output_added.derive(id))
}

pub fn State.has_output(self, id: ClientId) -> Bool { not @clients.at(id).outbox.text.is_empty() }

pub fn State.take_outbox(edit self, id: ClientId) -> Outbox {
  replace(edit @clients.at_to_edit(id).outbox, Outbox {})
}
