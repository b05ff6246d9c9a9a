// How long a client may be silent. The hour starts afresh with its own input, which the listener
// keeps track of, and when a game of its begins, which the listener knows nothing about.
import shared_state
import server/listener
import ../player { ClientId }
import ../state { Shared }
import ./outbox

pub const limit = 1h

// Call this when the listener has had no input for an hour. It waits for input or output during
// the time that the client has left, and fails if there's none.
pub fn wait_out(edit connection: listener.Connection, id: ClientId) {
  began = shared_state.read(Shared, state => state.game_began(id)) else fail listener.EndReason.idle
  left = began + limit - Clock.monotonic()
  if left <= 0s { fail listener.EndReason.idle }

  connection.idle_timeout = forever  // It would still apply to a line that's unfinished.
  _ = connection.wait_for_more_input_or(outbox.alert(id), left, () => outbox.has_output(id))
  connection.idle_timeout = limit
}
