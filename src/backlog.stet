// How many bytes of a room's news a slow client would have yet to read. It goes by the clock, so a
// client that has stopped reading doesn't add to it. It decides how far a player may fall behind,
// and when a room is too busy to join.
import ./mail { Letter }
import ./player { ClientId }

// This is 250 kbit/s. It's well under the 1 Mbit/s at which a player must be safe, and well over
// what five players can cause at their pace.
const time_per_byte = 32us

const max_lag = 64 << 10  // how much further behind than that slow client a player may fall

// Each connection has a burst of its own, so only closing the door bounds a room's backlog. Five
// players' bursts of talk come to 85 KB, and leave it open.
const busy_size = 96 << 10

pub type Backlog { cleared_at: MonotonicTime }

pub fn empty(now: MonotonicTime) -> Backlog { Backlog { cleared_at: now } }

fn Backlog.size(self, now: MonotonicTime) -> Int {
  max(@cleared_at - now, 0s).micros() / time_per_byte.micros()
}

pub fn Backlog.add_news(edit self, mail: [Letter], sender: ClientId?, now: MonotonicTime) {
  @cleared_at = max(@cleared_at, now) + time_per_byte * news_size(mail, sender)
}

// The most that anyone but the sender is sent. A client's own replies can't pile up, because its
// outbox is sent before its next line is obeyed.
fn news_size(mail: [Letter], sender: ClientId?) -> Int {
  var sizes = Map<ClientId, Int>()
  for letter in mail {
    if letter.to != sender { sizes.get_or_insert(letter.to, 0) += letter.text.size + 1 }
  }

  sizes.values().max() else 0
}

// A player who would have more bytes than this waiting for them is disconnected.
pub fn Backlog.max_waiting(self, now: MonotonicTime) -> Int { @size(now) + max_lag }

// A busy room takes no newcomers.
pub fn Backlog.is_busy(self, now: MonotonicTime) -> Bool { @size(now) > busy_size }
