# Reviews

## 2027-01-09, second review, at 24940cc
One new bug, in how a connection ends. I found none in the rooms, the maps or the computers. The
code hasn't changed since the first review, so its two bugs, below, are still open.

### Bugs
**1. Clients that have hung up can keep the server full for over an hour.**
- Input: a stranger connects, reads the greeting, sends 20,000 blank lines (20 KB) and closes the
  connection. They repeat that until the server is full, which took 14,934 visits and 31 seconds.
  They never have more than one connection open, and then they go away. To see it sooner, start the
  server under `ulimit -n 400`, where 250 visits fill it.
- Right answer: a newcomer gets in, since only two players are connected. NOTES.md allows that a
  room may be two turns late in seeing a player go, and says that an hour's silence disconnects
  anyone. These clients were in no room, and had been gone for longer than that.
- What happened: every newcomer got `! The server is full.`, at each of 11 tries from 6 seconds to
  66 minutes after the last visit. One got in at 68 minutes. All that time, the server used over a
  third of a core. Players who were already connected were answered as usual.
- This was over loopback. The listener's documentation limits an Internet address to half of the
  places, so from there it would take more than one address.
- In a quiet room, such a client also keeps its name and the bell. Three minutes after Bob hung up
  that way, `join m bob` got `! That name is taken there.`, and Ann's `bell` got
  `! bob has taken the bell.` He went only when she said something.

### For the owner to decide
NOTES.md names these gaps, and the first review didn't list them. I tried each.
- **One hearing can reveal its toll**, though SPEC.md says that hearings don't. On stillwater, Bob
  lay still at K1 and heard `6.4 from the east`. Only a toll at P4 reaches K1 from the east on beat
  4, and it takes 54 beats, so that was the toll of turn 1. It's the hearing in README.md's own
  example. A toll's age shows like that for 3.9 to 5.4% of the pairs of squares, by lake.
- **A stranger can take a room hostage.** One joined, typed `bell` and `start`, and said no more.
  Nobody could take the bell or dismiss them, and all 24 turns ran their full time, which is 36
  minutes by default. The stranger won. The others have to hook the bell, sit it out or leave.
- **A dropped connection costs a player the game.** A boat that reconnected at once, under its own
  name, got `! A game is under way in that room.`

### What I tried
All on the built server, except the computers' figures.
- The drawn maps, where the first review checked the text. In 600 games, half with a bell that hides
  in weed, a separate model agreed with every square and panel of 46,358 screens and 14,471 frames,
  and with 1,399 hearings marked "after a newer one". One blemish: in 37% of those frames, the key
  lists a ring that's wholly covered by other marks.
- Rooms over several games. A model of NOTES.md agreed with 145,124 random commands in 1,000 rooms:
  joining, leaving, taking the bell, seating, replacing and dismissing computers, reused names and
  whose log may be read. Lots for the bell fell 94 to 91.
- SIGTERM and SIGINT in mid-game, 40 times. Everyone was told, and nobody was named the winner.
- A full server, with 14,934 games that all timed out a turn, and then all hung up. Another player's
  replies took at most 5 ms, and 0.9 s as they left. And 25 minutes of talk and 796 games on the
  same connections, in which memory stayed under 5 MB.
- 18,000 games of four computer boats against a fleeing bell, with up to a hundred rooms giving
  orders at once. The slowest news took 70 ms. With a new seed, a lone computer boat caught 600, 581
  and 288 of 600 bells, close to README.md's table.
- A player who stops reading, half-closed connections, telnet's opening bytes, first lines that look
  like HTTP, emoji and right-to-left talk, and bad options.

## 2027-01-09, at ff887ae
Two bugs, both of which let talk throw another player off the server. I found none in the game's
rules, the logs or the computers.

### Bugs
**1. A stranger can put people out of a room between games, by reconnecting.**
- Input: Ann types `join mere ann`, and keeps reading at 10 Mbit/s. A stranger connects, sends
  `join mere pest`, 38 lines of `say` with 396 letters each, and `quit`. They do that 60 times, one
  connection after another.
- Right answer: Ann stays. NOTES.md says "No person can be put out", and the pace of five lines a
  second is there so that nobody can flood a rival off the server. She never stopped reading.
- What happened: within a second, Ann got `! You fell too far behind.` and was disconnected, in
  three tries of three. She was alone in her room, so it went too. If she reads at 1 Mbit/s, 20
  visits a second for three seconds do it. A reader with no limit on its speed stayed on, and was
  sent 92 MB from two seconds of visits.

**2. Four boats can win by talking, if the bell's lines are being slowed at that moment.**
- Input: a game of five, in which the boats have names of 16 letters and have been quiet long enough
  to have their full burst. The bell sends 45 blank lines, as from a held Enter key. 20 ms later,
  each boat sends 40 lines of `say` with 396 letters each. The bell reads without delay.
- Right answer: the bell gets the talk, and the game goes on. The boats win by a hook, or if the
  bell leaves. The limit of 64 KB is for a player who doesn't keep up, and this one did.
- What happened: the bell got `! You fell too far behind.` and was disconnected, and the boats were
  told `The bell has left the game. The boats win!`, in all of 26 tries. The case is narrow: without
  the blank lines, it happened in none of 123.

### For the owner to decide
NOTES.md names each of these but the last. I tried them, and each could hurt a player.
- **A boat can't read every log during a game**, though the ticket says that it can. That's the open
  question in NOTES.md. Following the ticket would show the boats where the bell is.
- **Waiting for a game counts as silence.** A bell that had waited 59 and a half minutes, while a
  friend talked, was cut off in turn 1 with no warning, and forfeited. (On a simulated clock.)
- **A passer-by can wipe a room's last game.** `join`, `start` and `leave` replaced its replay and
  every log with those of a game of no turns. They can also take the name of a player who has left,
  and a bare `log` then gives that player's game as theirs.
- **A boat can time its replies to learn when the bell tolled.** On the server's own machine, the
  time alone told 666 of 690 turns correctly.
- **A boat that hangs up with lines unread is still waited for.** After 5,000 blank lines, it cost
  the others two whole turns, which is three minutes by default.
- **The replay can draw a ring that its key leaves out**, when there are more rings than spare rows.
  That was so in 8% of the frames of the random games below, a third of whose bells toll every turn.

### What I tried
All on the built server, except the hour's silence.
- 2,000 random games, 250 at a time, on all three lakes, with two to five people and computers,
  illegal orders, logs in mid-game, and players who leave, quit or drop. A separate model of the
  rules agreed with every hearing (37,272), hook, toll and ending, in the news, the logs and the
  replay's text.
- Odd lines: 400 and 401 bytes, split around CR and LF, bad UTF-8, control characters, Unicode
  spaces, mixed case, extra words, huge and negative turns, and a game that ends in turn 0.
- A lone computer boat caught 600 of 600 still bells and 594 of 600 random ones, as README.md says.
- 2,000 rooms of four computer boats, with one-second turns that all ran out. Each reached the end
  of its replay, no turn took over 1.7 s, and the server held 20 MB at the end.

### What's called proved
Each of these slips, planted in a copy, left all 159 claims proved. README.md now says that these
jobs are only tested.
- A person who is the bell stays put and chooses to toll, and the toll is dropped.
- A player who has left is still counted as there. Or their boat keeps its hooks and its order.
- The computers' luck is made from the bell's starting square.
- The `bot` command wipes the last game's replay once it has seated a computer.
