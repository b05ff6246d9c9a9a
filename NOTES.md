# Notes

## Rules that must always hold
1. My boat never hears the same toll twice.
2. I never hear a toll sooner than the quickest water path allows, and I do hear it once it's here.
3. Moving the bell never alters a sound that's already on its way.
4. Nothing that I'm told as a boat says which toll I heard, or what another boat heard. Only my
   hearings and the hooks tell me where the bell is, until the game is over. This covers the text
   that I'm sent, and not its timing or what can be deduced from it.
5. The bell can't keep quiet: it tolls at least every third turn.
6. A hook catches the bell exactly when the bell is within its reach, and nobody moves further than
   they may, or over land.
7. Nobody can hold up my game by keeping silent, reading slowly or leaving.
8. A computer never cheats. Nothing that's hidden from its seat affects its orders, including the
   orders that others have given this turn.
9. Every rule that holds among people holds with computers in the game, and my boat is told no more.
10. A log never says anything untrue. It agrees with the news that was sent at the time, and with
    the replay.
11. Asking for a log changes nothing. It isn't an order, it leaves my order as it was, and it
    doesn't stop a replay.
12. Someone who has hung up holds no place, name or turn for more than five seconds.
13. While I keep reading, at 1 Mbit/s or more, nothing that other people send can throw me off the
    server.
14. A replay's key explains every ring on its map, and no other.

## Other rules
The `rules` command gives the game's numbers. Besides those:
- The boats win by hooking the bell. The bell wins by lasting until dawn, or until the hooks run
  out.
- A hearing holds the time and the side that the sound last came from. It holds no loudness, which
  would give away the toll's age.
- Boats start at random docks, and the bell on a random square at least five from every boat.
- The boats share six hooks evenly, rounded up, so one to four boats have 6, 3, 2 or 2 each. A boat
  with none left still rows and listens. A catch with the last hook or on the last turn counts.
- A hook's reach is counted in king's moves, whatever lies between. Everyone sees each hook's
  result.
- Weed slows only sound. Boats may share a square, and nothing passes diagonally by a corner of
  land.
- A boat listens on the square where it ends its move. If that's inside a ring that it hasn't heard,
  it hears the toll on beat 0. Sound never fades.
- If quickest paths tie, the direction heard is the first of n, e, s, w, ne, se, sw and nw. A toll
  right under a boat comes from the first of those that has water, as one from further off could.
- Anyone who gives an order is told whose orders the turn is still waiting for. So if the bell lets
  time run out, the boats know that it stayed put.
- Every toll is struck on beat 0, so a boat that lies still can sometimes work out a toll's age from
  its beat and side. That's so for 4 to 5% of the pairs of squares on each lake.
- A turn in which the bell tolls takes the server about 0.14 ms longer, which a boat that times its
  replies with a program can notice.
- An order can be replaced until the turn is played. A player who gives none in time stays put, and
  a bell that's due tolls anyway.
- A bell that leaves or loses its connection forfeits. A boat that does so stays on the chart and
  loses its hooks, and the bell wins when all have gone, which a computer never does. Nobody can
  rejoin or watch a game under way.
- A room has no host and isn't private. Anyone who knows its name can join between games, take the
  name of a player who has left, or take the bell and keep it. No person can be put out.
- Anyone in a room can start a game, which ends the last one's replay. A person has to take the bell
  afresh for each game. The replay shows a frame about every two seconds.
- A frame's key lists its rings oldest first. Lines that don't fit beside the map go on under it, in
  the same column, before the turn's events.
- Commands and names ignore case. People's names are 1 to 16 letters or digits, and a line is at
  most 400 bytes, with no control characters. A bad line is refused, and the connection stays open.
- Whoever makes a room is told how to play the computer. When a second person joins, the room is
  told to type `bell` and `start`, or just `start` if the bell is taken.
- After a burst of 40, a player's lines are read at five a second. A blank line counts, and so does
  each 400 bytes of one that's too long. They're still sent everything as it comes.
- A client that has hung up or sent too much has two seconds to take the answers to its last lines.
- A player is disconnected once the output that's waiting for them is 64 KB more than their room's
  backlog (see Limits in README.md), or when they have taken none of it for a minute.
- A busy room refuses every newcomer, and not just whoever made it busy. Any other reason to refuse
  a join is given first.
- Someone who has yet to send a line isn't a player, so rule 13 doesn't cover them. On a full server
  they may lose their place to a newcomer, and they're then told `! The server is full.`
- A player is disconnected after an hour's silence. The hour starts afresh for everyone in a game
  when it begins, and nothing else that others do restarts it.

Computer players:
- Between games, anyone in a room can seat one with `bot bell` or `bot boat`, or remove one with
  `dismiss NAME`. Neither touches the last game's replay.
- It's named `bot-N`, with the lowest number from 1 that's free in its room. It's announced, listed,
  drawn and replayed as a person is.
- It counts towards a room's five seats, and the two that a game needs. A person who joins a full
  room replaces its highest-numbered computer boat, if it has one. A refused join removes nobody.
- It keeps its side from game to game, so `who` marks a computer bell even during a game. While it
  has the bell, `bell` is refused. While anyone has the bell, `bot bell` is refused for that reason,
  even in a full room. If nobody has it, lots are drawn among the people.
- A room goes when its last person does, with its computers and any game.
- It's never waited for or late, and it neither talks nor reads talk.
- It chooses from what a person in its seat would have been shown in this game, and from chance.
  Computer boats don't pool their hearings.
- Over 300 games or more on the three lakes, a lone computer boat catches at least 90% of bells that
  never move, and 70% of those that creep at random, if they toll only when due.
- Against that boat, the computer bell wins at least 15 more games in a hundred than the random one.
  It sometimes tolls before it's due, and doesn't always play alike from the same start.
- With a hundred rooms playing at once, each with four computer boats, a turn's news comes within a
  second of the person's order.

Logs:
- `log NAME` is about the room's game under way, or else its last one. It finds whoever had that
  name in the game, even if they have left or been dismissed. A bare `log` means the name that I
  have now. Only the person who asked is sent the answer.
- It has a line for turn 0 and for each turn that has been played, with the square where the player
  ended it. A boat's line adds its hook's result, and then its hearings in the order of the news.
  The bell's adds whether it tolled, by choice or not.
- A boat whose player has left lies still and goes on hearing, as in the replay.
- Rule 4 outranks the log, so during a game a boat is refused the bell's. It gets another boat's
  squares and hooks, but not its hearings. From turn 1, a last line says that they're hidden,
  whether or not there are any.
- The bell can read every log in full during a game, including what the boats have heard. Once the
  game is over, so can anyone in the room.
