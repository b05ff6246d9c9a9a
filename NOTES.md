# Notes

## Rules that must always hold
These hold whether the other players are people or computers.

1. My boat never hears the same toll twice.
2. I never hear a toll sooner than the quickest water path allows, and I do hear it once it's here.
3. Moving the bell never alters a sound that's already on its way.
4. Nothing that I'm told as a boat says which toll I heard, or what another boat heard. Only my
   hearings and the hooks tell me where the bell is, until the game is over. This covers the text
   that I'm sent, even in a log, and not its timing or what can be deduced from it.
5. The bell can't keep quiet: it tolls at least every third turn.
6. A hook catches the bell exactly when the bell is within its reach, and nobody moves further than
   they may, or over land.
7. Nobody can hold up my game by keeping silent, reading slowly or leaving. Someone who has hung up
   holds no place, name or turn for more than five seconds.
8. A computer never cheats. It chooses only from chance and what a person in its seat would have
   been shown in this game. It can't use others' hearings, or the orders given this turn.
9. A log never says anything untrue. It agrees with the news that was sent at the time, and with the
   replay.
10. Asking for a log changes nothing. It isn't an order, it leaves my order as it was, it doesn't
    stop a replay, and only I am answered.
11. While I keep reading, at 1 Mbit/s or more, nothing that other people send can throw me off the
    server.
12. A replay's key explains every ring on its map, and no other.

## Other rules
These are the ones that neither SPEC.md nor README.md gives.

The game:
- Reach is counted in king's moves, whatever lies between. Everyone sees each hook's result.
- A boat with no hooks left still rows and listens. A catch with the last hook or on the last turn
  counts.
- Weed slows only sound. Boats may share a square, and nothing passes diagonally by a corner of
  land.
- A boat listens only on the square where it ends its move. Sound never fades.
- A hearing holds a time and a side, but no loudness, which would give away the toll's age. Every
  toll is struck on beat 0, though, so a boat that lies still can work out that age for 4 to 5% of
  the pairs of squares on each lake.
- If quickest paths tie, the direction heard is the first of n, e, s, w, ne, se, sw and nw. A toll
  right under a boat comes from the first of those that has water, as one from further off could.
- A player who gives no order in time stays put, and a bell that's due tolls anyway. Anyone who
  gives an order is told whose the turn is still waiting for, so the boats can tell when the bell
  lets time run out.
- A turn in which the bell tolls takes the server about 0.14 ms longer, which a boat that times its
  replies with a program can notice.
- A bell that leaves or loses its connection forfeits. A boat that does so loses its hooks, but
  stays on the chart and goes on hearing, as its log and the replay show. The bell wins when all the
  boats have gone, which a computer never does. Nobody can rejoin or watch a game under way.

Rooms:
- A room has no host, and no person can be put out. Anyone can take the name of a player who has
  left, or take the bell and keep it.
- Whoever makes a room is told how to play the computer. When a second person joins, the room is
  told to type `bell` and `start`, or just `start` if the bell is taken.
- A person has to take the bell afresh for each game. If nobody has it, lots are drawn among the
  people.
- A join is refused for the room's being busy only if there's no other reason to refuse it.
- A room goes when its last person does, with its computers and any game.

Computer players:
- One is named `bot-N`, with the lowest number from 1 that's free in its room. It's announced,
  listed, drawn and replayed as a person is. It's never late, and it neither talks nor reads talk.
- It counts towards a room's five seats, and the two that a game needs. A person who joins a full
  room replaces its highest-numbered computer boat, if it has one.
- It keeps its side from game to game, so `who` marks a computer bell even during a game. While it
  has the bell, `bell` is refused. While anyone has the bell, `bot bell` is refused for that reason,
  even in a full room.
- Over 300 games or more on the three lakes, a lone computer boat catches at least 90% of bells that
  never move, and 70% of those that creep at random, if they toll only when due.
- Against that boat, the computer bell wins at least 15 more games in a hundred than the random one.
  It doesn't always play alike from the same start.

Replays and logs:
- A replay shows a frame about every two seconds. Starting a game ends the last one's replay.
- A frame's key lists its rings oldest first. Lines that don't fit beside the map go on under it, in
  the same column, before the turn's events.
- `log NAME` finds whoever had that name in the game, even if they have left or been dismissed. A
  bare `log` means the name that I have now.
- A log has a line for turn 0 and for each turn that has been played, with the square where the
  player ended it. A boat's line adds its hook's result, and then its hearings in the order of the
  news. The bell's adds whether it tolled, by choice or not.
- From turn 1, a log whose hearings are hidden ends with a line that says so, whether or not there
  are any.

Connections:
- Commands and names ignore case. People's names are 1 to 16 letters or digits, and a line is at
  most 400 bytes, with no control characters. A bad line is refused, and the connection stays open.
- A blank line counts towards the pace, and so does each 400 bytes of one that's too long. A player
  whose lines are being slowed is still sent everything as it comes.
- A client that has hung up or sent too much has two seconds to take the answers to its last lines.
- A player is disconnected when they have taken none of their waiting output for a minute.
- A player is disconnected after an hour's silence. The hour starts afresh for everyone in a game
  when it begins, and nothing else that others do restarts it.
- Someone who has yet to send a line isn't a player, so rule 11 doesn't cover them. On a full server
  they may lose their place to a newcomer, and they're then told `! The server is full.`
