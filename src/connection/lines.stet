// How long a line may be. One that's longer is read in pieces, since skipping it in one go would
// hold back the client's news, and escape the pace.
import server/listener
import ../player { ClientId }
import ./outbox

pub const max_size = 400

// An overlong line comes as one or more of `unfinished`, and then a `finished` that holds its end.
pub type Piece = finished(List<u8>) | unfinished

pub type Line = whole(List<u8>) | overlong

// Waits for a piece. Returns none if there's something to send first.
pub fn read_piece(edit connection: listener.Connection, id: ClientId) -> Piece? {
  bytes = connection.read_line_or(
    max_size,
    outbox.alert(id),
    () => outbox.has_output(id),
  ) catch :too_long {
    connection.skip(max_size)
    return :unfinished
  }

  :finished(try bytes)
}

pub type Assembler { is_skipping: Bool = false }

pub fn assembler() -> Assembler { Assembler {} }

// The line that this piece stands for. An overlong one is given once, for its first piece, and the
// rest of it is skipped.
pub fn Assembler.add(edit self, take piece: Piece) -> Line? {
  was_skipping = replace(edit @is_skipping, piece is :unfinished)
  if was_skipping { return none }
  match take piece {
    :finished(bytes) => :whole(bytes)
    :unfinished => :overlong
  }
}
