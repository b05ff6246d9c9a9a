# The Bell Under the Lake

A hidden-movement game for two to five players, served over TCP. One player is a sunken bell that
creeps along the lake bed and has to toll every few turns. The others row boats, listen, and drop
grappling hooks. Sound is slow: it bends around islands and lags in weed, so a boat hears only where
the bell was, and an old toll can arrive after a newer one. When the game ends, the server replays
the bell's path with its spreading rings. The computer can play either side, so one person is
enough.

## Playing

    stet build
    tmp/main --listen 127.0.0.1:4040

A turn waits 90 seconds for orders, unless you add `--turn-seconds N` (1 to 1800). Each player
connects with any line-by-line client, such as `nc 127.0.0.1 4040`, and types:

| Ann | Bob | |
|-|-|-|
| `join mere ann` | `join mere bob` | They meet in the room "mere". |
| `bell` | | Ann takes the bell. |
| `start stillwater` | | The other lakes are horseshoe and skerries. |
| `toll` | `wait` | A turn is played once everyone has given an order. |
| `creep n` | `row s s` | The bell takes one step, and a boat up to two, if land allows. |
| `wait` | `hook` | A hook catches the bell within one square. |

`rules` explains the game, and `help` lists every command. A refused line is answered with `!` and
the reason. In this frame of a replay, toll a was struck deep in the weed (`"`), and toll b has
overtaken it:

    == Replay, turn 6 of 8 ==
       A B C D E F G H I J K L M N O P Q R S T U
     1 # # # . b . . . . a 1 . . . . . . # # # #  1 bob at K1
     2 # . . b . . . . a . . . . . " b b a . # #  2 cat at U7
     3 . . . . # # . . . a . . . " b " " a " a #  @ the bell, at K5
     4 . . . # # # # . . a . . * * * * " a " b .  * its path
     5 . . . . # # . . . a @ * . " b " " " b b .
     6 . . . b . . . . a . . . . . " b b b . b .  a ring of turn 1, from P4
     7 . . . . b b . . . # # # . . . . . . . . 2  b ring of turn 4, from M4
     8 . . . " " " b . . . # # . . . . . . . b .
     9 . . " " " " " b . . . a . . . # # . . b .
    10 . " " " " " " " b . . a a . # # # # b b .
    11 # . " " " " " " b . . . . a . # # . . . #
    12 # # . " " " " . . b . . . . . b . . . # #
    13 # # # . . . . . . . b . . . b . . . # # #
    bob hears toll a at 6.4, from the east, after a newer one!
    cat hears toll a at 6.4, from the west.
    cat hears toll b at 6.9, from the west.

`log NAME` lists what a player did in the game under way, or else the last one, and a bare `log`
lists what you did:

    == Log of bob ==
    Turn 0: K1.
    Turn 1: K3.
    Turn 2: K3. Hook: mud.
    Turn 3: K3.
    Turn 4: K3. Hook: trembles. Heard 4.7 from the east.

Until the game is over, a boat can't read the bell's log, and sees another boat's without its
hearings. The bell can read them all.

There are no accounts, nothing is saved and the connection isn't encrypted, so anyone who can reach
the port and knows a room's name can join it between games.

## Limits
After a burst of 40, your lines are read at five a second. You may get 60 KB ahead of that pace.
Past that, you get `! You sent too much at once.` and are disconnected.

If you hang up, or close only your sending side, you're gone within five seconds. Your lines within
the burst are still obeyed and answered, and the rest are dropped.

Nothing that others send can disconnect you while you read at 1 Mbit/s or more. A room's *backlog*
is how much of its talk and news someone reading at 250 kbit/s would have left to read, and you may
fall 64 KB further behind than that. While the backlog is over 96 KB, anyone who tries to join gets
`! That room is too busy. Try again in a few seconds.` That's what stops a stranger who keeps
reconnecting. It doesn't slow those who are in the room, or any other room.

## Computer players
Between games, `bot bell` or `bot boat` seats a computer player, and `dismiss bot-1` removes one. To
hunt alone, type `join mere ann`, `bot bell` and `start`.

A computer boat works out where the bell could be from its own hearings and everyone's hooks. It
rows there, and hooks once a catch is likely enough. A computer bell keeps away from the boats,
favors weed and open water, and sometimes tolls early when no boat is near.

These are a lone computer boat's results in the games of src/computer.tests, which are 200 on each
lake against each bell:

| The bell | Caught, of 600 | The bell wins |
|-|-|-|
| never moves | 600 (100%) | 0% |
| creeps a random step every turn | 589 (98%) | 2% |
| is the computer | 311 (52%) | 48% |

In test/run.stet, a hundred rooms with four computer boats each give their orders at the same
moment. In three runs on a four-core machine, the last room's news came within 36 to 55 ms. Those
games end early, and a boat has the most to think about in turn 24. Timed by themselves in that turn
of 6,000 random games, four boats took 1.1 ms on average and 3.5 ms at worst, which would be 0.35 s
for a hundred rooms.

## What's proved
The rules' numbers are those in NOTES.md. All of the proofs share these limits:
- They're about the game as the server records it. That your command is passed on to the game
  unchanged, that your leaving is recorded, and that what you're told matches the record, are only
  tested. So is sending each message to the right player's connection.
- They say nothing of a command or turn that fails a check at run time (see below).

**Sound (rules 1 to 3)**
- Each toll reaches a boat at most once.
- It comes no sooner than the quickest water path allows, and no later. A boat hears it on the beat
  that it gets to the boat's square, or on beat 0 if the boat has just rowed inside its ring.
- A step takes sound 3 beats, or 4 diagonally. It takes four times as long if one end is in weed,
  and seven times if both are. No step touches land, even at a corner.
- A toll comes from the side that its quickest path does, and never from land, even right under a
  boat.
- A toll starts where the bell is, and no later order or turn alters it.

**Secrets (rule 4)**
- Until the game ends, the text that you're sent as a boat depends on nothing but these:
  - the lake, the players, the time left and your own commands
  - where the boats have rowed, and their hooks' results
  - when you heard tolls, and from which sides
  - what people say, and when they give their orders or leave
- So it gives away nothing more about where the bell is, when it tolled, which toll you heard, what
  the other boats heard or what orders the others have given. That goes for every screen, refusal
  and log, with or without computers.
- A replay is only made of a game that has ended.

A boat can still learn something from how long a reply takes, from a turn that the bell lets run
out, from where the other boats row, and by reasoning from a hearing's beat and side (see NOTES.md).

**Play (rules 5 and 6)**
- The bell starts on water, at least five squares from every boat. The boats share six hooks evenly,
  rounded up.
- The bell tolls on turn 1, whenever it chooses to and after two silent turns, and at no other time.
- The game takes an order exactly when it's legal, and everyone ends the turn where their latest
  order leads. The bell takes at most one step, and a boat two, or one if it hooks. None crosses
  land.
- Dropping a hook uses it up. Once everyone has moved, it catches the bell exactly when the bell is
  within one square, and otherwise trembles exactly when the bell is within three.
- Play stops on a catch, when the hooks run out, after turn 24 or when a side has left.

Two things here are only tested: that the server keeps a person's order to toll until the turn is
played, and that it announces the right winner.

**Time (rule 7)**
- Whenever the server checks on a game, it plays the turn exactly if time is up or every person
  who's still there has given an order. It never waits for a computer.
- No command or departure puts off a turn's deadline.

That the server checks when the last order comes in, and when time is up, is only tested.

**Computers (rules 8 and 9)**
- A computer boat's order depends only on chance, the lake, where the boats have rowed, their hooks'
  results and what it has heard itself. It can't use where the bell is, which toll it heard, what
  the other boats heard or what orders anyone has given.
- A computer bell can't use the orders that the boats have given this turn, or what they have heard.
- The rules above hold with computers in the game too, and a computer's order is never given to a
  person's boat or bell.
- No person can be dismissed. A join removes nobody but a computer boat, and a refused join changes
  nothing.

It's only tested that a computer's luck is random, and that `bot` and `dismiss` leave the last
game's replay as it was.

**Logs (rule 11)**
- Asking for a log changes nothing in the room: not an order, the deadline or a replay. Nobody else
  is sent anything.

What a log says (rule 10), and that it's given when it should be, are only tested. The tests compare
logs with the news and the replay, in random games.

## What's only tested
Besides those above:
- The three charts, the drawing of lots, the maps and wording that players see, and the replay, with
  its keys (rule 14).
- Reading and parsing commands, and joining and leaving rooms.
- How well computers play, how they're numbered, and which one a person replaces.
- Keeping the boats' orders and the crew's talk from the bell.
- Players who act at once, drop their connection, flood the server, stop reading or keep silent.
  That covers rules 12 and 13, and all of Limits, above. test/run.stet plays a hundred full games at
  once on the built server.

## What's checked at run time
Some indexes and lookups, such as that a player is in their room's game, and that a lake has a dock
for each boat and a place for the bell. That a computer's order is legal is checked on every call,
and tested in random games. If a check fails, the change is dropped and nothing of it is sent.

## The code
| In src/ | |
|-|-|
| lake, charts | squares and steps, and the three lakes |
| sound, water | the quickest paths, and which boat has heard which toll |
| game | orders, turns, hooks and who wins |
| view, screen, picture, replay, logbook | what each side may know, and how it's drawn |
| named_game | a game with its players' names, from which logs and replays are made |
| atlas, hunch, computer | each lake's routes, where a boat should think the bell is, and a computer's orders |
| player, round, playback, room | people and computers, and a game, a replay and a room with their players |
| mail | the letters that those write to people |
| secrecy/ | the proofs that a boat is told nothing hidden, and that a computer uses nothing hidden |
| backlog | how far behind a player may fall, and when a room is too busy to join |
| command, talk, state, main | the protocol, a connection's life, what connections share, and startup |
| connection/ | a connection's outbox, and its limits: pace, lines, silence, parting and sending |
