// A connection's side of its client's outbox, which is in the shared state.
import shared_state
import tasks
import ../player { ClientId }
import ../state { Outbox, Shared, output_added }

// Replies go through the outbox too, so that they stay in order with the room's news.
pub fn tell(id: ClientId, text: Str) {
  shared_state.change(Shared, (state, tx) => state.tell(edit tx, id, text))
}

pub fn collect(id: ClientId) -> Outbox {
  shared_state.change(Shared, (state, _) => state.take_outbox(id))
}

// A wait that should stop for output is woken by this, and then asks `has_output`.
pub fn alert(id: ClientId) -> tasks.Notify { output_added.derive(id) }

pub fn has_output(id: ClientId) -> Bool { shared_state.read(Shared, state => state.has_output(id)) }
