// Writes to a client that may read slowly, or not at all. `Connection.send` wouldn't see a hang-up
// while it waited for the client to read. And when it found the client gone, it would lose the
// lines that were still to be obeyed.
import net
import tasks
import server/listener
import ./parting { Lookout }

pub const max_stall = 60s  // how long a client may go without taking any of its output

const write_slice = 100ms  // how long a write may wait before we look for a hang-up

// While the client keeps this waiting, the lookout may begin a parting. The rest of the text is
// dropped once that has run its time, or the connection has closed.
pub fn send_until_parted(edit connection: listener.Connection, edit lookout: Lookout, text: Str) {
  var rest = text.bytes, last_progress = Clock.monotonic()
  while not rest.is_empty() and not lookout.has_parted() {
    (result, size) =
      tasks.limit_waits(write_slice, () => net.write_counted(connection.socket, rest, forever))
    if result is :sent | :closed { return }

    rest = rest[size..]
    if size > 0 { last_progress = Clock.monotonic() }
    has_stalled = Clock.monotonic() - last_progress >= max_stall
    if has_stalled or tasks.is_canceled() { fail listener.EndReason.aborted }

    lookout.part_if_hung_up(edit connection, 0s)
    lookout.part_if_too_far_ahead(connection)
  }
}
