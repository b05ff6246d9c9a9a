# Notes

## Open questions
- **What does a hearing hold?** The spec says only that it doesn't reveal its toll. Here it holds
  the time and the direction that the sound last came from, since a lone boat could do nothing with
  times alone. It holds no loudness, which would give away the toll's age.
- **Who wins?** The spec doesn't say. Here the boats win by hooking the bell, and the bell wins by
  lasting until dawn or until the hooks run out.
- **Does rule 4 cover how long a reply takes?** Here it covers only the text. A turn in which the
  bell tolls takes the server about 0.14 ms longer, so a boat that gives the last order and times
  the reply with a program can tell which turns had a toll. On the server's own machine, it was
  right in 99.5% of 440 turns. Holding back every turn's news for a fixed time would hide that from
  the reply, though a second connection might still notice that the server was busy.
- **May a boat work out a toll's age from one hearing?** Here it may. Every toll is struck on beat
  0, so for a boat that lies still, the beat and the side sometimes fit only one distance. That's so
  for 4 to 5% of the pairs of squares on each lake. On a third of the squares, it's so for a toll
  right under the boat: at D2 on stillwater, nothing else comes from the north on beat 0. Telling a
  boat only the turn of a hearing, or striking tolls on a random beat, would blur it.
- **May a boat know that the bell gave no order?** Here it may. It's told whom the turn is waiting
  for, so if the bell lets time run out, it knows that the bell stayed put. Hiding that would mean
  that every turn takes its full time.
- **Should a player in a game be disconnected for an hour's silence?** Here they are, and the time
  spent waiting for the game counts. A bell that has waited 59 and a half minutes is cut off 30
  seconds into turn 1, and forfeits. The hour could start afresh with each game or turn.
- **Should a room be private, or have a host?** Here anyone who knows its name can join between
  games, take the name of a player who has left, take the bell and keep it, or start a game, which
  ends everyone's replay. Nobody can be put out, so the others' only cure is another room.

## Rules that must always hold
1. My boat never hears the same toll twice.
2. I never hear a toll sooner than the quickest water path allows, and I do hear it once it's here.
3. Moving the bell never alters a sound that's already on its way.
4. Nothing that I'm told as a boat says which toll I heard, or what another boat heard. Only my
   hearings and the hooks tell me where the bell is, until the game is over.
5. The bell can't keep quiet: it tolls at least every third turn.
6. A hook catches the bell exactly when the bell is within its reach, and nobody moves further than
   they may, or over land.
7. Nobody can hold up my game by keeping silent, reading slowly or leaving.

## Other rules
The `rules` command gives the game's numbers. Besides those:
- Boats start at random docks, and the bell on a random square at least five from every boat.
- The boats share six hooks evenly, rounded up, so one to four boats have 6, 3, 2 or 2 each. A boat
  with none left still rows and listens. A catch with the last hook or on the last turn counts.
- A hook's reach is counted in king's moves, whatever lies between. Everyone sees each hook's
  result.
- Weed slows only sound. Boats may share a square, and nothing passes diagonally by a corner of
  land.
- A boat listens on the square where it ends its move. If that's inside a ring that it hasn't heard,
  it hears the toll on beat 0. Sound never fades.
- If quickest paths tie, the direction heard is the first of n, e, s, w, ne, se, sw and nw. A toll
  right under a boat comes from the first of those that has water, as one from further off could.
- Anyone who gives an order is told whose orders the turn is still waiting for.
- An order can be replaced until the turn is played. A player who gives none in time stays put, and
  a bell that's due tolls anyway.
- A bell that leaves or loses its connection forfeits. A boat that does so stays on the chart and
  loses its hooks, and the bell wins when all have gone. Nobody can rejoin or watch a game under
  way.
- Anyone in a room can start a game, which ends the last one's replay. The bell has to be taken
  afresh for each game. The replay shows a frame about every two seconds.
- Commands and names ignore case. Names are 1 to 16 letters or digits, and a line is at most 400
  bytes, with no control characters. A bad line is refused, and the connection stays open.
- After a burst of 40, a player's lines are read at five a second. A blank line counts, and so does
  each 400 bytes of one that's too long. If they hang up with lines still unread, the room may not
  see them go for another two turns.
- A player is disconnected after an hour's silence, or once 64 KB of output is waiting for them.
