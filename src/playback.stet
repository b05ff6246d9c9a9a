// Shows a finished game to the players of a room, a frame at a time. Each watches separately.
import ./command { refusal }
import ./game { Turn }
import ./logbook
import ./mail { Letter }
import ./named_game { NamedGame }
import ./player { ClientId }
import ./replay

const frame_time = 2s

data Viewer { id: ClientId, turn: Turn, due: MonotonicTime }  // the frame that's next, and when

pub type Playback { recording: NamedGame, viewers: List<Viewer> = [] }

pub fn new(take recording: NamedGame) -> Playback { Playback { recording } }

pub fn Playback.play(edit self, edit mail: List<Letter>, id: ClientId, now: MonotonicTime) {
  @stop(id)
  @viewers.push(Viewer { id, turn: 0, due: now + frame_time })
  mail.push(Letter {
    to: id,
    text: "The replay begins. Type stop to stop it, or replay TURN to see one turn.",
  })
}

pub fn Playback.stop(edit self, id: ClientId) { @viewers.retain(viewer => viewer.id != id) }

pub fn Playback.show(edit self, edit mail: List<Letter>, id: ClientId, turn: Int) {
  last = @recording.played.turn
  if turn < 0 or turn > last { fail refusal("The replay has turns 0 to {last}.") }
  @stop(id)
  mail.push(Letter { to: id, text: replay.frame(@recording, turn) })
}

pub fn Playback.log(self, name: Str) -> Text { logbook.in_full(@recording, name) }

pub fn Playback.is_due(self, now: MonotonicTime) -> Bool {
  @viewers.any(viewer => now >= viewer.due)
}

pub fn Playback.advance(edit self, edit mail: List<Letter>, now: MonotonicTime) {
  var watching = List<Viewer>()
  for viewer in @viewers {
    if now < viewer.due {
      watching.push(viewer)
      continue
    }

    mail.push(Letter { to: viewer.id, text: replay.frame(@recording, viewer.turn) })
    if viewer.turn < @recording.played.turn {
      watching.push(Viewer { id: viewer.id, turn: viewer.turn + 1, due: now + frame_time })
    } else {
      mail.push(Letter {
        to: viewer.id,
        text: "\nThe replay is over. Type replay to see it again, or start for a new game.",
      })
    }
  }

  @viewers = watching
}
