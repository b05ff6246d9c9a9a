// Handles one connection: it obeys each line, and sends whatever reaches the client's outbox.
import net
import rate_limit { Bucket, BucketLimit }
import shared_state
import tasks
import server/listener
import ./command { Refusal }
import ./room { ClientId }
import ./state { Shared, output_added }

const max_line_size = 400

// Without this, a player could win by flooding the room until a rival fell behind and was dropped.
const pace = BucketLimit { n: 5, per: 1s, burst: 40 }

const greeting = """
  THE BELL UNDER THE LAKE
  Type join ROOM NAME to play, rules to learn how, or help for the commands.
  """

pub const options: listener.Options = listener.Options {
  idle_timeout: 1h,
  shutdown_timeout: 4s,
  files_per_connection: 0,
  memory_per_connection: 256 << 10,  // its outbox, and its share of a room
  limits: tasks.Limits { cpu: :per_slice(10s), memory: 8 << 20 },
}

// However the connection ends, even in a panic, its Session is dropped, and that runs the cleanup.
unique type Session { id: ClientId } cleanup disconnect(id)

fn disconnect(id: ClientId) {
  shared_state.change(Shared, (state, tx) => state.disconnect(edit tx, id))
}

pub fn handle_connection(edit connection: listener.Connection) {
  session = Session { id: shared_state.change(Shared, (state, _) => state.connect()) }
  tell(session.id, greeting)
  var allowance = Bucket.full(pace, Clock.monotonic())
  var is_skipping = false  // whether the line that's arriving has been refused as too long
  loop {
    outbox = shared_state.change(Shared, (state, _) => state.take_outbox(session.id))
    connection.send(outbox.text)
    if outbox.is_last { return }

    connection.mark_idle()
    line = next_line(edit connection, session.id, edit is_skipping) else continue
    keep_pace(edit connection, edit allowance)
    next = obey(session.id, line) catch Refusal(refused) {
      tell(session.id, "! {refused.reason}")
      continue
    }

    if next is :hang_up { return connection.send("Goodbye.\n") }
  }
}

// Returns none if there's something to send first, or if the line was blank or too long.
fn next_line(
  edit connection: listener.Connection,
  id: ClientId,
  edit is_skipping: Bool,
) -> List<u8>? {
  line = connection.read_line_or(
    max_line_size,
    output_added.derive(id),
    () => shared_state.read(Shared, state => state.has_output(id)),
  ) catch :too_long {
    // It's skipped a piece at a time, since nothing could be sent while we waited for its end.
    connection.skip(max_line_size)
    if not is_skipping { tell(id, "! A line can't be over {max_line_size} bytes.") }
    is_skipping = true
    return none
  }

  if (try line).trim().is_empty() or is_skipping {
    is_skipping = false
    return none
  }

  line
}

fn keep_pace(edit connection: listener.Connection, edit allowance: Bucket) {
  while allowance.try_take(pace, Clock.monotonic()) is :wait(delay) {
    connection.flush()
    if tasks.sleep(delay) is not :woke { fail listener.EndReason.draining }
  }
}

type Next = carry_on | hang_up

fn obey(id: ClientId, line: [u8]) -> Next {
  match command.parse(line) {
    :join(room, name) =>
      shared_state.change(Shared, (state, tx) => state.join(edit tx, id, room, name))
    :leave => shared_state.change(Shared, (state, tx) => state.leave(edit tx, id))
    :in_room(what) => shared_state.change(Shared, (state, tx) => state.obey(edit tx, id, what))
    :help => tell(id, command.help)
    :rules => tell(id, command.rules)
    :quit => return :hang_up
  }

  :carry_on
}

// Replies go through the outbox too, so that they stay in order with the room's news.
fn tell(id: ClientId, text: Str) {
  shared_state.change(Shared, (state, tx) => state.tell(edit tx, id, text))
}

// The listener calls this whenever a connection ends, unless handle_connection returned normally.
pub fn send_goodbye(socket: net.Conn, reason: listener.EndReason) {
  match reason {
    :full => _ = Net.write(socket, "! The server is full.\n")
    :draining => _ = Net.write(socket, "! The server is shutting down.\n")
    :idle => _ = Net.write(socket, "! You were silent for too long.\n")
    :too_long | :stopped(_) | :closed | :aborted => {}
  }
}
