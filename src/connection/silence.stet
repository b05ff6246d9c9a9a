// How long a client may be silent. The hour starts afresh with its own input, which the listener
// keeps track of, and when a game of its begins, which the listener knows nothing about.
import shared_state
import server/listener
import ../player { ClientId }
import ../state { Shared }
import ./outbox

pub const limit = 1h

// Call this when the listener has had no input for an hour. It waits for input or output during
// the time that the client has left, and fails if there's none.
pub fn wait_out(edit connection: listener.Connection, id: ClientId) {
  left = time_left(id) else fail listener.EndReason.idle
  connection.idle_timeout = forever  // It would still apply to a line that's unfinished.
  _ = connection.wait_for_more_input_or(outbox.alert(id), left, () => outbox.has_output(id))
  connection.idle_timeout = limit
}

// What's left of the hour since the client's game began. It takes a line to join or leave a room,
// so any game of the last hour is one that the client was in, in the room where it still is.
fn time_left(id: ClientId) -> Duration? {
  began = try shared_state.read(Shared, state => state.game_began(id))
  left = began + limit - Clock.monotonic()
  if left > 0s { left } else { none }
}
