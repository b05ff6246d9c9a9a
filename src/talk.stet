// Handles one connection: it obeys each line, and sends whatever reaches the client's outbox.
import net
import rate_limit { Bucket, BucketLimit }
import shared_state
import tasks
import server/listener
import ./command { Refusal, refusal }
import ./player { ClientId }
import ./state { Shared, output_added }

const max_line_size = 400
const max_silence = 1h

// Without this, a player could keep the server busy, or add to their room's backlog without limit.
const pace = BucketLimit { n: 5, per: 1s, burst: 40 }

// A hang-up arrives behind all that the client has sent, so that has to be read ahead of the pace.
// This limit must stay under the 64 KB that `Connection.wait_for` will read.
const max_unread_size = 60 << 10

const write_slice = 100ms  // how long a write may wait before we look for a hang-up
const parting_time = 2s    // how long a client that's going has to take its last answers

const greeting = """
  THE BELL UNDER THE LAKE
  Type join ROOM NAME to play, rules to learn how, or help for the commands.
  """

pub const options: listener.Options = listener.Options {
  idle_timeout: max_silence,
  shutdown_timeout: 4s,
  files_per_connection: 0,
  memory_per_connection: 512 << 10,  // its input and output, and its share of a room
  limits: tasks.Limits { cpu: :per_slice(10s), memory: 8 << 20 },
}

// A client that has hung up or sent too much still has the rest of its burst obeyed. Nothing more
// is written to it after the deadline.
data Parting { reason: listener.EndReason, deadline: MonotonicTime }

// However the connection ends, even in a panic, its Session is dropped, and that runs the cleanup.
unique type Session { id: ClientId, parting: Parting? = none } cleanup disconnect(id)

fn disconnect(id: ClientId) {
  shared_state.change(Shared, (state, tx) => state.disconnect(edit tx, id))
}

pub fn handle_connection(edit connection: listener.Connection) {
  var session = Session { id: shared_state.change(Shared, (state, _) => state.connect()) }
  tell(session.id, greeting)
  var allowance = Bucket.full(pace, Clock.monotonic())
  var is_skipping = false  // whether the line that's arriving has been refused as too long
  loop {
    outbox = shared_state.change(Shared, (state, _) => state.take_outbox(session.id))
    session.send(edit connection, outbox.text)
    if outbox.is_last { return }

    connection.mark_idle()
    now = Clock.monotonic()
    if allowance.remaining(pace, now) == 0 {
      session.watch(edit connection, allowance.time_until_refill(pace, now))
      if session.parting is some(parting) { fail parting.reason }
      continue
    }

    input = next_input(edit connection, session.id) else continue
    _ = allowance.try_take(pace, Clock.monotonic())

    // An answer to a client that has closed resets the connection, and may lose its unread lines.
    if connection.buffered_size() > 0 { session.read_ahead(edit connection, 0s) }

    was_skipping = replace(edit is_skipping, input is :too_long)
    if was_skipping { continue }

    next = obey(session.id, input) catch Refusal(refused) {
      tell(session.id, "! {refused.reason}")
      continue
    }

    if next is :hang_up { return session.send(edit connection, "Goodbye.\n") }
  }
}

// A line that's too long comes as one or more of `too_long`, and then a `line` that holds its end.
// Skipping it in one go would hold back the client's news, and escape the pace.
type Input = line(List<u8>) | too_long

// Returns none if there's no line yet, as when there's something to send first.
fn next_input(edit connection: listener.Connection, id: ClientId) -> Input? {
  line = connection.read_line_or(
    max_line_size,
    output_added.derive(id),
    () => has_output(id),
  ) catch reason {
    match reason {
      :too_long => {
        connection.skip(max_line_size)
        return :too_long
      }
      :idle => {
        wait_out_silence(edit connection, id)
        return none
      }
      else => fail reason
    }
  }

  :line(try line)
}

// The listener has found the client silent for too long, but it doesn't know when their game began.
// This waits for input or output during the time that they have left, and fails if they have none.
fn wait_out_silence(edit connection: listener.Connection, id: ClientId) {
  began = shared_state.read(Shared, state => state.game_began(id)) else fail listener.EndReason.idle
  left = began + max_silence - Clock.monotonic()
  if left <= 0s { fail listener.EndReason.idle }

  connection.idle_timeout = forever  // It would still apply to a line that's unfinished.
  _ = connection.wait_for_more_input_or(output_added.derive(id), left, () => has_output(id))
  connection.idle_timeout = max_silence
}

// Reads ahead for a client whose lines are being held up, and notes if it has sent too much.
fn Session.watch(edit self, edit connection: listener.Connection, timeout: Duration) {
  @read_ahead(edit connection, timeout)
  if connection.buffered_size() > max_unread_size { @part(:too_long) }
}

// Buffers the client's input, and notes if it has hung up. It waits for up to `timeout`, or until
// there's something to send.
fn Session.read_ahead(edit self, edit connection: listener.Connection, timeout: Duration) {
  if @parting is not none { return }

  // A wait that's over before it begins reads nothing, so a mere look mustn't stop for output.
  woke = connection.wait_for(
    output_added.derive(@id),
    timeout,
    () => timeout > 0s and has_output(@id),
  ) catch :aborted {
    :peer_closed
  }

  if woke is :peer_closed { @part(:closed) }
}

fn Session.part(edit self, reason: listener.EndReason) {
  @parting = Parting {
    reason,
    deadline: @parting?.deadline else (Clock.monotonic() + parting_time),
  }
}

// `Connection.send` wouldn't see a hang-up while it waited for the client to read. And when it
// found the client gone, it would lose the lines that were still to be obeyed.
fn Session.send(edit self, edit connection: listener.Connection, text: Str) {
  var rest = text.bytes, last_progress = Clock.monotonic()
  while not rest.is_empty() {
    if @parting is some(parting) and Clock.monotonic() >= parting.deadline { return }
    (result, size) =
      tasks.limit_waits(write_slice, () => net.write_counted(connection.socket, rest, forever))
    if result is :sent | :closed { return }

    rest = rest[size..]
    if size > 0 { last_progress = Clock.monotonic() }
    has_stalled = Clock.monotonic() - last_progress >= options.write_timeout
    if has_stalled or tasks.is_canceled() { fail listener.EndReason.aborted }
    @watch(edit connection, 0s)
  }
}

type Next = carry_on | hang_up

fn obey(id: ClientId, input: Input) -> Next {
  :line(line) = input else fail refusal("A line can't be over {max_line_size} bytes.")
  if line.trim().is_empty() { return :carry_on }
  match command.parse(line) {
    :join(room, name) =>
      shared_state.change(Shared, (state, tx) => state.join(edit tx, id, room, name))
    :leave => shared_state.change(Shared, (state, tx) => state.leave(edit tx, id))
    :in_room(what) => shared_state.change(Shared, (state, tx) => state.obey(edit tx, id, what))
    :help => tell(id, command.help)
    :rules => tell(id, command.rules)
    :quit => return :hang_up
  }

  :carry_on
}

// Replies go through the outbox too, so that they stay in order with the room's news.
fn tell(id: ClientId, text: Str) {
  shared_state.change(Shared, (state, tx) => state.tell(edit tx, id, text))
}

fn has_output(id: ClientId) -> Bool { shared_state.read(Shared, state => state.has_output(id)) }

// The listener calls this whenever a connection ends, unless handle_connection returned normally.
pub fn send_goodbye(socket: net.Conn, reason: listener.EndReason) {
  match reason {
    :full => _ = Net.write(socket, "! The server is full.\n")
    :draining => _ = Net.write(socket, "! The server is shutting down.\n")
    :idle => _ = Net.write(socket, "! You were silent for too long.\n")
    :too_long => _ = Net.write(socket, "! You sent too much at once.\n")
    :stopped(_) | :closed | :aborted => {}
  }
}
