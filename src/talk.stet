// Handles one connection: it obeys each line, and sends whatever reaches the client's outbox.
import net
import shared_state
import tasks
import server/listener
import ./command { Refusal, refusal }
import ./connection/lines { Assembler, Line }
import ./connection/outbox
import ./connection/pace { Pace }
import ./connection/silence
import ./player { ClientId }
import ./state { Shared }

// A hang-up arrives behind all that the client has sent, so that has to be read ahead of the pace.
// This limit must stay under the 64 KB that `Connection.wait_for` will read.
const max_unread_size = 60 << 10

const write_slice = 100ms  // how long a write may wait before we look for a hang-up
const parting_time = 2s    // how long a client that's going has to take its last answers

const greeting = """
  THE BELL UNDER THE LAKE
  Type join ROOM NAME to play, rules to learn how, or help for the commands.
  """

pub const options: listener.Options = listener.Options {
  idle_timeout: silence.limit,
  shutdown_timeout: 4s,
  files_per_connection: 0,
  memory_per_connection: 512 << 10,  // its input and output, and its share of a room
  limits: tasks.Limits { cpu: :per_slice(10s), memory: 8 << 20 },
}

// A client that has hung up or sent too much still has the rest of its burst obeyed. Nothing more
// is written to it after the deadline.
data Parting { reason: listener.EndReason, deadline: MonotonicTime }

// However the connection ends, even in a panic, its Session is dropped, and that runs the cleanup.
unique type Session { id: ClientId, pace: Pace, assembler: Assembler, parting: Parting? = none }
  cleanup disconnect(id)

fn connect() -> Session {
  id = shared_state.change(Shared, (state, _) => state.connect())
  Session { id, pace: pace.new(Clock.monotonic()), assembler: lines.assembler() }
}

fn disconnect(id: ClientId) {
  shared_state.change(Shared, (state, tx) => state.disconnect(edit tx, id))
}

pub fn handle_connection(edit connection: listener.Connection) {
  var session = connect()
  outbox.tell(session.id, greeting)
  loop {
    output = outbox.collect(session.id)
    session.send(edit connection, output.text)
    if output.is_last { return }

    connection.mark_idle()
    line = session.next_line(edit connection) else continue
    if answer(session.id, line) is :hang_up { return session.send(edit connection, "Goodbye.\n") }
  }
}

// Waits for a line to answer. It often returns none, as when there's something to send first.
fn Session.next_line(edit self, edit connection: listener.Connection) -> Line? {
  if @pace.delay(Clock.monotonic()) is some(delay) {
    @watch(edit connection, delay)
    if @parting is some(parting) { fail parting.reason }
    return none
  }

  arrived = lines.read_piece(edit connection, @id) catch :idle {
    silence.wait_out(edit connection, @id)
    return none
  }

  piece = try arrived
  @pace.count_line(Clock.monotonic())

  // An answer to a client that has closed resets the connection, and may lose its unread lines.
  if connection.buffered_size() > 0 { @read_ahead(edit connection, 0s) }

  @assembler.add(piece)
}

// Reads ahead for a client whose lines are being held up, and notes if it has sent too much.
fn Session.watch(edit self, edit connection: listener.Connection, timeout: Duration) {
  @read_ahead(edit connection, timeout)
  if connection.buffered_size() > max_unread_size { @part(:too_long) }
}

// Buffers the client's input, and notes if it has hung up. It waits for up to `timeout`, or until
// there's something to send.
fn Session.read_ahead(edit self, edit connection: listener.Connection, timeout: Duration) {
  if @parting is not none { return }

  // A wait that's over before it begins reads nothing, so a mere look mustn't stop for output.
  woke = connection.wait_for(
    outbox.alert(@id),
    timeout,
    () => timeout > 0s and outbox.has_output(@id),
  ) catch :aborted {
    :peer_closed
  }

  if woke is :peer_closed { @part(:closed) }
}

fn Session.part(edit self, reason: listener.EndReason) {
  @parting = Parting {
    reason,
    deadline: @parting?.deadline else (Clock.monotonic() + parting_time),
  }
}

// `Connection.send` wouldn't see a hang-up while it waited for the client to read. And when it
// found the client gone, it would lose the lines that were still to be obeyed.
fn Session.send(edit self, edit connection: listener.Connection, text: Str) {
  var rest = text.bytes, last_progress = Clock.monotonic()
  while not rest.is_empty() {
    if @parting is some(parting) and Clock.monotonic() >= parting.deadline { return }
    (result, size) =
      tasks.limit_waits(write_slice, () => net.write_counted(connection.socket, rest, forever))
    if result is :sent | :closed { return }

    rest = rest[size..]
    if size > 0 { last_progress = Clock.monotonic() }
    has_stalled = Clock.monotonic() - last_progress >= options.write_timeout
    if has_stalled or tasks.is_canceled() { fail listener.EndReason.aborted }
    @watch(edit connection, 0s)
  }
}

type Next = carry_on | hang_up

fn answer(id: ClientId, line: Line) -> Next {
  obey(id, line) catch Refusal(refused) {
    outbox.tell(id, "! {refused.reason}")
    :carry_on
  }
}

fn obey(id: ClientId, line: Line) -> Next {
  :whole(bytes) = line else fail refusal("A line can't be over {lines.max_size} bytes.")
  if bytes.trim().is_empty() { return :carry_on }
  match command.parse(bytes) {
    :join(room, name) =>
      shared_state.change(Shared, (state, tx) => state.join(edit tx, id, room, name))
    :leave => shared_state.change(Shared, (state, tx) => state.leave(edit tx, id))
    :in_room(what) => shared_state.change(Shared, (state, tx) => state.obey(edit tx, id, what))
    :help => outbox.tell(id, command.help)
    :rules => outbox.tell(id, command.rules)
    :quit => return :hang_up
  }

  :carry_on
}

// The listener calls this whenever a connection ends, unless handle_connection returned normally.
pub fn send_goodbye(socket: net.Conn, reason: listener.EndReason) {
  match reason {
    :full => _ = Net.write(socket, "! The server is full.\n")
    :draining => _ = Net.write(socket, "! The server is shutting down.\n")
    :idle => _ = Net.write(socket, "! You were silent for too long.\n")
    :too_long => _ = Net.write(socket, "! You sent too much at once.\n")
    :stopped(_) | :closed | :aborted => {}
  }
}
