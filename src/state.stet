// The state that all connections share. A change runs on a draft, so if it's refused or panics, the
// state stays as it was and nobody is sent anything.
import shared_state { SharedState, Table, Tx, Visitor }
import tasks
import ./backlog { Backlog }
import ./command { Name, RoomCommand, refusal }
import ./mail { Letter }
import ./player { ClientId }
import ./room { Room }

const tick = 500ms  // how often the rooms' deadlines are checked

pub const output_added = tasks.Notify.new()

pub shared port Shared = SharedState<State>

// What a client has yet to be sent. If `is_last` is set, its connection ends after that.
pub data Outbox { text: Text = "", is_last: Bool = false }

data Client { room: Name? = none, outbox: Outbox = Outbox {} }

data OpenRoom { room: Room, backlog: Backlog }

// A room is removed with its last player, so the listener's limit on connections bounds both
// tables.
pub type State {
  clients: Table<ClientId, Client> = Table(),
  rooms: Table<Text, OpenRoom> = Table(),
  next_id: ClientId = 0,
  turn_time: Duration,
}

fn State.visit_tables(edit self, edit visitor: Visitor) {
  @clients.visit(edit visitor)
  @rooms.visit(edit visitor)
}

pub fn new(turn_time: Duration) -> SharedState<State> {
  shared_state.new(State { turn_time }, State.visit_tables)
}

pub fn State.connect(edit self) -> ClientId {
  id = @next_id
  @next_id += 1
  @clients.put(id, Client {})
  id
}

pub fn State.disconnect(edit self, edit tx: Tx, id: ClientId) {
  if @clients.at(id).room is some(name) { @remove_from_room(edit tx, id, name) }
  @clients.remove(id)
}

pub fn State.join(edit self, edit tx: Tx, id: ClientId, room_name: Name, name: Name) {
  if @clients.at(id).room is not none { fail refusal("Leave this room first.") }
  var mail = List<Letter>()
  now = Clock.monotonic()
  fresh = OpenRoom { room: room.new(@turn_time), backlog: backlog.empty(now) }
  edit open = @rooms.get_or_insert(room_name, fresh)
  open.room.join(edit mail, id, name, is_busy: open.backlog.is_busy(now))
  @clients.at_to_edit(id).room = room_name
  @deliver(edit tx, room_name, mail, sender: id)
}

pub fn State.leave(edit self, edit tx: Tx, id: ClientId) {
  name = @room_of(id)
  @remove_from_room(edit tx, id, name)
  @tell(edit tx, id, "You leave {name}.")
}

pub fn State.obey(edit self, edit tx: Tx, id: ClientId, command: RoomCommand) {
  var mail = List<Letter>()
  name = @room_of(id)
  @rooms.at_to_edit(name).room.obey(edit mail, id, command, Clock.monotonic())
  @deliver(edit tx, name, mail, sender: id)
}

// Runs until it's canceled, and does what's due in each room. A panic affects only that room.
pub fn keep_time() {
  while tasks.sleep(tick) is :woke {
    now = Clock.monotonic()
    due = shared_state.read(
      Shared,
      state => state.rooms.keys_where((_, each) => each.room.is_due(now)),
    )
    for name in due {
      tasks.isolated(
        () => shared_state.change(Shared, (state, tx) => state.advance(edit tx, name))
      ) catch why {
        Log.line("room {name} couldn't advance: {why}")
      }
    }
  }
}

fn State.advance(edit self, edit tx: Tx, name: Str) {
  var mail = List<Letter>()
  edit due = @rooms.get_to_edit(name) else return  // Its last player has just left.
  due.room.advance(edit mail, Clock.monotonic())
  @deliver(edit tx, name, mail, sender: none)
}

fn State.room_of(self, id: ClientId) -> Name {
  @clients.at(id).room else fail refusal("You aren't in a room. Type: join ROOM NAME")
}

fn State.remove_from_room(edit self, edit tx: Tx, id: ClientId, name: Name) {
  var mail = List<Letter>()
  @rooms.at_to_edit(name).room.leave(edit mail, id, Clock.monotonic())
  @deliver(edit tx, name, mail, sender: id)
  if @rooms.at(name).room.is_empty() { @rooms.remove(name) }
  @clients.at_to_edit(id).room = none
}

fn State.deliver(edit self, edit tx: Tx, room_name: Str, mail: [Letter], sender: ClientId?) {
  now = Clock.monotonic()
  edit open = @rooms.at_to_edit(room_name)
  open.backlog.add_news(mail, sender, now)
  max_waiting = open.backlog.max_waiting(now)
  for letter in mail {
    if @clients.at(letter.to).outbox.text.size + letter.text.size <= max_waiting {
      @tell(edit tx, letter.to, letter.text)
    } else {
      @tell(edit tx, letter.to, "! You fell too far behind.")
      @clients.at_to_edit(letter.to).outbox.is_last = true
    }
  }
}

pub fn State.tell(edit self, edit tx: Tx, id: ClientId, text: Str) {
  edit outbox = @clients.at_to_edit(id).outbox
  if outbox.is_last { return }
  outbox.text.add(text)
  outbox.text.push('\n')
  tx.wake_all(output_added.derive(id))
}

pub fn State.has_output(self, id: ClientId) -> Bool { not @clients.at(id).outbox.text.is_empty() }

// When the latest game began in this client's room.
pub fn State.game_began(self, id: ClientId) -> MonotonicTime? {
  @rooms.at(try @clients.at(id).room).room.game_began
}

pub fn State.take_outbox(edit self, id: ClientId) -> Outbox {
  replace(edit @clients.at_to_edit(id).outbox, Outbox {})
}
