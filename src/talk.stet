// Handles one connection: it obeys each line, and sends whatever reaches the client's outbox.
import net
import rate_limit { Bucket, BucketLimit }
import shared_state
import tasks
import server/listener
import ./command { Refusal, refusal }
import ./player { ClientId }
import ./state { Shared, output_added }

const max_line_size = 400

// Without this, a player could keep the server busy, or win by flooding the room until a rival fell
// behind and was dropped.
const pace = BucketLimit { n: 5, per: 1s, burst: 40 }

const greeting = """
  THE BELL UNDER THE LAKE
  Type join ROOM NAME to play, rules to learn how, or help for the commands.
  """

pub const options: listener.Options = listener.Options {
  idle_timeout: 1h,
  shutdown_timeout: 4s,
  files_per_connection: 0,
  memory_per_connection: 256 << 10,  // its outbox, and its share of a room
  limits: tasks.Limits { cpu: :per_slice(10s), memory: 8 << 20 },
}

// However the connection ends, even in a panic, its Session is dropped, and that runs the cleanup.
unique type Session { id: ClientId } cleanup disconnect(id)

fn disconnect(id: ClientId) {
  shared_state.change(Shared, (state, tx) => state.disconnect(edit tx, id))
}

pub fn handle_connection(edit connection: listener.Connection) {
  session = Session { id: shared_state.change(Shared, (state, _) => state.connect()) }
  tell(session.id, greeting)
  var allowance = Bucket.full(pace, Clock.monotonic())
  var is_skipping = false  // whether the line that's arriving has been refused as too long
  loop {
    outbox = shared_state.change(Shared, (state, _) => state.take_outbox(session.id))
    connection.send(outbox.text)
    if outbox.is_last { return }

    connection.mark_idle()
    input = next_input(edit connection, session.id) else continue
    keep_pace(edit connection, edit allowance)
    was_skipping = replace(edit is_skipping, input is :too_long)
    if was_skipping { continue }

    next = obey(session.id, input) catch Refusal(refused) {
      tell(session.id, "! {refused.reason}")
      continue
    }

    if next is :hang_up { return connection.send("Goodbye.\n") }
  }
}

// A line that's too long comes as one or more of `too_long`, and then a `line` that holds its end.
// Skipping it in one go would hold back the client's news, and escape the pace.
type Input = line(List<u8>) | too_long

// Returns none if there's something to send first.
fn next_input(edit connection: listener.Connection, id: ClientId) -> Input? {
  line = connection.read_line_or(
    max_line_size,
    output_added.derive(id),
    () => shared_state.read(Shared, state => state.has_output(id)),
  ) catch :too_long {
    connection.skip(max_line_size)
    return :too_long
  }

  :line(try line)
}

fn keep_pace(edit connection: listener.Connection, edit allowance: Bucket) {
  while allowance.try_take(pace, Clock.monotonic()) is :wait(delay) {
    connection.flush()
    if tasks.sleep(delay) is not :woke { fail listener.EndReason.draining }
  }
}

type Next = carry_on | hang_up

fn obey(id: ClientId, input: Input) -> Next {
  :line(line) = input else fail refusal("A line can't be over {max_line_size} bytes.")
  if line.trim().is_empty() { return :carry_on }
  match command.parse(line) {
    :join(room, name) =>
      shared_state.change(Shared, (state, tx) => state.join(edit tx, id, room, name))
    :leave => shared_state.change(Shared, (state, tx) => state.leave(edit tx, id))
    :in_room(what) => shared_state.change(Shared, (state, tx) => state.obey(edit tx, id, what))
    :help => tell(id, command.help)
    :rules => tell(id, command.rules)
    :quit => return :hang_up
  }

  :carry_on
}

// Replies go through the outbox too, so that they stay in order with the room's news.
fn tell(id: ClientId, text: Str) {
  shared_state.change(Shared, (state, tx) => state.tell(edit tx, id, text))
}

// The listener calls this whenever a connection ends, unless handle_connection returned normally.
pub fn send_goodbye(socket: net.Conn, reason: listener.EndReason) {
  match reason {
    :full => _ = Net.write(socket, "! The server is full.\n")
    :draining => _ = Net.write(socket, "! The server is shutting down.\n")
    :idle => _ = Net.write(socket, "! You were silent for too long.\n")
    :too_long | :stopped(_) | :closed | :aborted => {}
  }
}
