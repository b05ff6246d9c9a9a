# Reviews

## 2027-01-09, at ff887ae
Two bugs, both of which let talk throw another player off the server. I found none in the game's
rules, the logs or the computers.

### Bugs
**1. A stranger can put people out of a room between games, by reconnecting.**
- Input: Ann types `join mere ann`, and keeps reading at 10 Mbit/s. A stranger connects, sends
  `join mere pest`, 38 lines of `say` with 396 letters each, and `quit`. They do that 60 times, one
  connection after another.
- Right answer: Ann stays. NOTES.md says "No person can be put out", and the pace of five lines a
  second is there so that nobody can flood a rival off the server. She never stopped reading.
- What happened: within a second, Ann got `! You fell too far behind.` and was disconnected, in
  three tries of three. She was alone in her room, so it went too. If she reads at 1 Mbit/s, 20
  visits a second for three seconds do it. A reader with no limit on its speed stayed on, and was
  sent 92 MB from two seconds of visits.

**2. Four boats can win by talking, if the bell's lines are being slowed at that moment.**
- Input: a game of five, in which the boats have names of 16 letters and have been quiet long enough
  to have their full burst. The bell sends 45 blank lines, as from a held Enter key. 20 ms later,
  each boat sends 40 lines of `say` with 396 letters each. The bell reads without delay.
- Right answer: the bell gets the talk, and the game goes on. The boats win by a hook, or if the
  bell leaves. The limit of 64 KB is for a player who doesn't keep up, and this one did.
- What happened: the bell got `! You fell too far behind.` and was disconnected, and the boats were
  told `The bell has left the game. The boats win!`, in all of 26 tries. The case is narrow: without
  the blank lines, it happened in none of 123.

### For the owner to decide
NOTES.md names each of these but the last. I tried them, and each could hurt a player.
- **A boat can't read every log during a game**, though the ticket says that it can. That's the open
  question in NOTES.md. Following the ticket would show the boats where the bell is.
- **Waiting for a game counts as silence.** A bell that had waited 59 and a half minutes, while a
  friend talked, was cut off in turn 1 with no warning, and forfeited. (On a simulated clock.)
- **A passer-by can wipe a room's last game.** `join`, `start` and `leave` replaced its replay and
  every log with those of a game of no turns. They can also take the name of a player who has left,
  and a bare `log` then gives that player's game as theirs.
- **A boat can time its replies to learn when the bell tolled.** On the server's own machine, the
  time alone told 666 of 690 turns correctly.
- **A boat that hangs up with lines unread is still waited for.** After 5,000 blank lines, it cost
  the others two whole turns, which is three minutes by default.
- **The replay can draw a ring that its key leaves out**, when there are more rings than spare rows.
  That was so in 8% of the frames of the random games below, a third of whose bells toll every turn.

### What I tried
All on the built server, except the hour's silence.
- 2,000 random games, 250 at a time, on all three lakes, with two to five people and computers,
  illegal orders, logs in mid-game, and players who leave, quit or drop. A separate model of the
  rules agreed with every hearing (37,272), hook, toll and ending, in the news, the logs and the
  replay's text.
- Odd lines: 400 and 401 bytes, split around CR and LF, bad UTF-8, control characters, Unicode
  spaces, mixed case, extra words, huge and negative turns, and a game that ends in turn 0.
- A lone computer boat caught 600 of 600 still bells and 594 of 600 random ones, as README.md says.
- 2,000 rooms of four computer boats, with one-second turns that all ran out. Each reached the end
  of its replay, no turn took over 1.7 s, and the server held 20 MB at the end.

### What's called proved
Each of these slips, planted in a copy, left all 159 claims proved. README.md now says that these
jobs are only tested.
- A person who is the bell stays put and chooses to toll, and the toll is dropped.
- A player who has left is still counted as there. Or their boat keeps its hooks and its order.
- The computers' luck is made from the bell's starting square.
- The `bot` command wipes the last game's replay once it has seated a computer.
