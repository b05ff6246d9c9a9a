// How many bytes of a room's news a slow client would have yet to read. It goes by the clock, so a
// client that has stopped reading doesn't add to it.

// This is 250 kbit/s. It's well under the 1 Mbit/s at which a player must be safe, and well over
// what five players can cause at their pace.
const time_per_byte = 32us

// Each connection has a burst of its own, so only closing the door bounds a room's backlog. Five
// players' bursts of talk come to 85 KB, and leave it open.
const busy_size = 96 << 10

pub type Backlog { cleared_at: MonotonicTime }

pub fn empty(now: MonotonicTime) -> Backlog { Backlog { cleared_at: now } }

pub fn Backlog.size(self, now: MonotonicTime) -> Int {
  max(@cleared_at - now, 0s).micros() / time_per_byte.micros()
}

pub fn Backlog.add(edit self, bytes: Int, now: MonotonicTime) {
  @cleared_at = max(@cleared_at, now) + time_per_byte * bytes
}

// A busy room takes no newcomers.
pub fn Backlog.is_busy(self, now: MonotonicTime) -> Bool { @size(now) > busy_size }
