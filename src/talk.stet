// A connection's life. It greets the client, and then takes turns at sending whatever has reached
// the client's outbox and answering a line. Each of its limits has a module in connection/.
import net
import shared_state
import tasks
import server/listener
import ./command { Refusal, refusal }
import ./connection/lines { Assembler, Line }
import ./connection/outbox
import ./connection/pace { Pace }
import ./connection/parting { Lookout }
import ./connection/sending { send_until_parted }
import ./connection/silence
import ./player { ClientId }
import ./state { Shared }

const greeting = """
  THE BELL UNDER THE LAKE
  Type join ROOM NAME to play, rules to learn how, or help for the commands.
  """

pub const options: listener.Options = listener.Options {
  idle_timeout: silence.limit,
  write_timeout: sending.max_stall,
  shutdown_timeout: 4s,
  files_per_connection: 0,
  memory_per_connection: 512 << 10,  // its input and output, and its share of a room
  limits: tasks.Limits { cpu: :per_slice(10s), memory: 8 << 20 },
}

// However the connection ends, even in a panic, its Session is dropped, and that runs the cleanup.
unique type Session { id: ClientId, pace: Pace, assembler: Assembler, lookout: Lookout }
  cleanup disconnect(id)

fn connect() -> Session {
  id = shared_state.change(Shared, (state, _) => state.connect())
  Session {
    id,
    pace: pace.new(Clock.monotonic()),
    assembler: lines.assembler(),
    lookout: parting.lookout(id),
  }
}

fn disconnect(id: ClientId) {
  shared_state.change(Shared, (state, tx) => state.disconnect(edit tx, id))
}

pub fn handle_connection(edit connection: listener.Connection) {
  var session = connect()
  outbox.tell(session.id, greeting)
  loop {
    output = outbox.collect(session.id)
    send_until_parted(edit connection, edit session.lookout, output.text)
    if output.is_last { return }

    connection.mark_idle()
    line = session.next_line(edit connection) else continue
    if answer(session.id, line) is :quit {
      return send_until_parted(edit connection, edit session.lookout, "Goodbye.\n")
    }
  }
}

// Waits for a line to answer. It often returns none, as when there's something to send first.
fn Session.next_line(edit self, edit connection: listener.Connection) -> Line? {
  if @pace.delay(Clock.monotonic()) is some(delay) {
    @wait_for_pace(edit connection, delay)
    return none
  }

  arrived = lines.read_piece(edit connection, @id) catch :idle {
    silence.wait_out(edit connection, @id)
    return none
  }

  piece = try arrived
  @pace.count_line(Clock.monotonic())

  // An answer to a client that has closed resets the connection, and may lose its unread lines.
  if connection.buffered_size() > 0 { @lookout.part_if_hung_up(edit connection, 0s) }

  @assembler.add(piece)
}

// The client has used up its burst, so if it's parting, its connection ends here. One that hangs up
// within its burst ends when there's nothing more to read.
fn Session.wait_for_pace(edit self, edit connection: listener.Connection, delay: Duration) {
  @lookout.part_if_hung_up(edit connection, delay)
  @lookout.part_if_too_far_ahead(connection)
  if @lookout.parting_reason() is some(reason) { fail reason }
}

type Next = carry_on | quit

fn answer(id: ClientId, line: Line) -> Next {
  obey(id, line) catch Refusal(refused) {
    outbox.tell(id, "! {refused.reason}")
    :carry_on
  }
}

fn obey(id: ClientId, line: Line) -> Next {
  :whole(bytes) = line else fail refusal("A line can't be over {lines.max_size} bytes.")
  if bytes.trim().is_empty() { return :carry_on }
  match command.parse(bytes) {
    :join(room, name) =>
      shared_state.change(Shared, (state, tx) => state.join(edit tx, id, room, name))
    :leave => shared_state.change(Shared, (state, tx) => state.leave(edit tx, id))
    :in_room(what) => shared_state.change(Shared, (state, tx) => state.obey(edit tx, id, what))
    :help => outbox.tell(id, command.help)
    :rules => outbox.tell(id, command.rules)
    :quit => return :quit
  }

  :carry_on
}

// The listener calls this whenever a connection ends, unless handle_connection returned normally.
pub fn send_goodbye(socket: net.Conn, reason: listener.EndReason) {
  match reason {
    :full => _ = Net.write(socket, "! The server is full.\n")
    :draining => _ = Net.write(socket, "! The server is shutting down.\n")
    :idle => _ = Net.write(socket, "! You were silent for too long.\n")
    :too_long => _ = Net.write(socket, "! You sent too much at once.\n")  // parting.sent_too_much
    :stopped(_) | :closed | :aborted => {}
  }
}
