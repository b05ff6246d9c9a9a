// How a connection ends when its client hangs up, or gets too far ahead of the pace. Either begins
// a parting, in which the rest of the client's burst is still obeyed and answered.
import server/listener
import ../player { ClientId }
import ./outbox

// A hang-up arrives behind all that the client has sent, so that has to be read ahead of the pace.
// This limit must stay under the 64 KB that `Connection.wait_for` will read.
const max_unread_size = 60 << 10

const parting_time = 2s  // how long a client that's going has to take its last answers

// The listener has no word for a client that has sent too much. Its `too_long` is free for that,
// because lines.stet never lets a long line end a connection.
const sent_too_much = listener.EndReason.too_long

data Parting { reason: listener.EndReason, deadline: MonotonicTime }

pub type Lookout { id: ClientId, parting: Parting? = none }

pub fn lookout(id: ClientId) -> Lookout { Lookout { id } }

// Buffers the client's input, to see if it has hung up. It waits for up to `timeout`, or until
// there's something to send.
pub fn Lookout.part_if_hung_up(edit self, edit connection: listener.Connection, timeout: Duration) {
  if @parting is not none { return }

  // A wait that's over before it begins reads nothing, so a mere look mustn't stop for output.
  woke = connection.wait_for(
    outbox.alert(@id),
    timeout,
    () => timeout > 0s and outbox.has_output(@id),
  ) catch :aborted {
    :peer_closed
  }

  if woke is :peer_closed { @part(:closed) }
}

// This is for a client whose lines are being held up, so that its input is piling up unread.
pub fn Lookout.part_if_too_far_ahead(edit self, connection: listener.Connection) {
  if connection.buffered_size() > max_unread_size { @part(sent_too_much) }
}

// A second reason replaces the first, but doesn't put off the deadline.
fn Lookout.part(edit self, reason: listener.EndReason) {
  @parting = Parting {
    reason,
    deadline: @parting?.deadline else (Clock.monotonic() + parting_time),
  }
}

// Why the client is going, or none if it isn't.
pub fn Lookout.parting_reason(self) -> listener.EndReason? { @parting?.reason }

// Whether the client is going, and its time to take its answers is up.
pub fn Lookout.has_parted(self) -> Bool {
  @parting is some(parting) and Clock.monotonic() >= parting.deadline
}
