# The Bell Under the Lake

This is a server for a hidden-movement game, which two to five players reach over TCP. One player is
a sunken bell that creeps along the lake bed and has to toll every few turns. The others row boats,
listen, and drop grappling hooks. Sound is slow: it bends around islands and lags in weed, so a boat
hears only where the bell was, and an old toll can arrive after a newer one.

The boats win by hooking the bell. The bell wins by lasting until dawn, which is 24 turns, or until
the hooks run out. The computer can play either side, so one person is enough.

## Your first game
Build the server with the Stet toolchain, and start it:

    stet build
    tmp/main --listen 127.0.0.1:4040

In another terminal, connect with any line-by-line client, such as `nc 127.0.0.1 4040`, and type
these lines:

| You type | What happens |
|-|-|
| `join mere ann` | You enter a new room called mere, under the name ann. |
| `bot bell` | A computer player joins you as the bell. |
| `start stillwater` | You're shown the lake, with your boat marked `1`. The bell is hidden. |
| `wait` | You lie still and listen, and turn 1 is played. |
| `hook` | You drop one of your six hooks, and are told whether the bell is close. |
| `log` | You're shown where you have been and what you have heard. |

Your dock and the bell's hiding place are drawn by lot, so look at the map before you row. `row`
takes one or two steps across water, as in `row s` or `row ne e`. Make for the side that the tolls
come from, and hook when you think that the bell is within one square.

`rules` explains the game, `help` lists every command, and `quit` disconnects you. A refused line is
answered with `!` and the reason.

## Playing with others
Friends join the same room, each under a name of their own. One of them types `bell` to be the bell,
and anyone types `start`. The lakes are stillwater, horseshoe and skerries. The bell moves one step
with a line such as `creep n`, and can `toll` before it has to.

A turn is played once every person has given an order, and until then you can change yours. It waits
90 seconds at most, unless the server was started with `--turn-seconds N`, where N is 1 to 1800.

There are no accounts, nothing is saved and the connection isn't encrypted, so anyone who can reach
the port and knows a room's name can join it between games.

## Replays and logs
When a game ends, the server replays the bell's path with its spreading rings. In this frame, toll a
was struck deep in the weed (`"`), and toll b has overtaken it:

    == Replay, turn 6 of 8 ==
       A B C D E F G H I J K L M N O P Q R S T U
     1 # # # . b . . . . a 1 . . . . . . # # # #  1 bob at K1
     2 # . . b . . . . a . . . . . " b b a . # #  2 cat at U7
     3 . . . . # # . . . a . . . " b " " a " a #  @ the bell, at K5
     4 . . . # # # # . . a . . * * * * " a " b .  * its path
     5 . . . . # # . . . a @ * . " b " " " b b .
     6 . . . b . . . . a . . . . . " b b b . b .  a ring of turn 1, from P4
     7 . . . . b b . . . # # # . . . . . . . . 2  b ring of turn 4, from M4
     8 . . . " " " b . . . # # . . . . . . . b .
     9 . . " " " " " b . . . a . . . # # . . b .
    10 . " " " " " " " b . . a a . # # # # b b .
    11 # . " " " " " " b . . . . a . # # . . . #
    12 # # . " " " " . . b . . . . . b . . . # #
    13 # # # . . . . . . . b . . . b . . . # # #
    bob hears toll a at 6.4, from the east, after a newer one!
    cat hears toll a at 6.4, from the west.
    cat hears toll b at 6.9, from the west.

`log NAME` lists what a player did in the game under way, or else the last one, and a bare `log`
lists what you did:

    == Log of bob ==
    Turn 0: K1.
    Turn 1: K3.
    Turn 2: K3. Hook: mud.
    Turn 3: K3.
    Turn 4: K3. Hook: trembles. Heard 4.7 from the east.

Until the game is over, a boat can't read the bell's log, and sees another boat's without its
hearings. The bell can read them all in full, and once the game is over, so can anyone in the room.

## Computer players
Between games, anyone in a room can seat a computer player with `bot bell` or `bot boat`, or remove
one with a line such as `dismiss bot-1`.

A computer boat works out where the bell could be from its own hearings and everyone's hooks. It
rows there, and hooks once a catch is likely enough. A computer bell keeps away from the boats,
favors weed and open water, and sometimes tolls early when no boat is near.

These are a lone computer boat's results in the games of src/computer.tests, which are 200 on each
lake against each bell:

| The bell | Caught, of 600 | The bell wins |
|-|-|-|
| never moves | 600 (100%) | 0% |
| creeps a random step every turn | 589 (98%) | 2% |
| is the computer | 311 (52%) | 48% |

Computers don't keep you waiting. Even with a hundred rooms playing at once, each with four computer
boats, a turn's news comes within a second of your order.

## Limits
After a burst of 40, your lines are read at five a second. You may get 60 KB ahead of that pace.
Past that, you get `! You sent too much at once.` and are disconnected.

If you hang up, or close only your sending side, you're gone within five seconds. Your lines within
the burst are still obeyed and answered, and the rest are dropped.

Nothing that others send can disconnect you while you read at 1 Mbit/s or more. A room's *backlog*
is how much of its talk and news someone reading at 250 kbit/s would have left to read, and you may
fall 64 KB further behind than that before you're disconnected. While the backlog is over 96 KB,
anyone who tries to join gets `! That room is too busy. Try again in a few seconds.` That's what
stops a stranger who keeps reconnecting. It doesn't slow those who are in the room, or any other
room.

## What's proved
`stet prove` proves the statements below, and the next section lists the jobs around them that are
only tested. The rules' numbers are those in NOTES.md. All of the proofs share two limits:
- They're about the game as the server records it. They don't cover how your commands get into that
  record, or that what you're told matches it and is sent to your connection.
- They say nothing of a command or turn that fails a check at run time (see below).

**Sound (rules 1 to 3)**
- Each toll reaches a boat at most once.
- It comes no sooner than the quickest water path allows, and no later. A boat hears it on the beat
  that it gets to the boat's square, or on beat 0 if the boat has just rowed inside its ring.
- A step takes sound 3 beats, or 4 diagonally. It takes four times as long if one end is in weed,
  and seven times if both are. No step touches land, even at a corner.
- A toll comes from the side that its quickest path does, and never from land, even right under a
  boat.
- A toll starts where the bell is, and no later order or turn alters it.

**Secrets (rule 4)**
- Until the game ends, the text that you're sent as a boat depends on nothing but these:
  - the lake, the players, the time left and your own commands
  - where the boats have rowed, and their hooks' results
  - when you heard tolls, and from which sides
  - what people say, and when they give their orders or leave
- So it gives away nothing more about where the bell is, when it tolled, which toll you heard, what
  the other boats heard or what orders the others have given. That goes for every screen, refusal
  and log, with or without computers.
- A replay is only made of a game that has ended.

A boat can still learn something from how long a reply takes, from a turn that the bell lets run
out, from where the other boats row, and by reasoning from a hearing's beat and side (see NOTES.md).

**Play (rules 5 and 6)**
- The bell starts on water, at least five squares from every boat. The boats share six hooks evenly,
  rounded up.
- The bell tolls on turn 1, whenever it chooses to and after two silent turns, and at no other time.
- The game takes an order exactly when it's legal, and everyone ends the turn where their latest
  order leads. The bell takes at most one step, and a boat two, or one if it hooks. None crosses
  land.
- Dropping a hook uses it up. Once everyone has moved, it catches the bell exactly when the bell is
  within one square, and otherwise trembles exactly when the bell is within three.
- Play stops on a catch, when the hooks run out, after turn 24 or when a side has left.

**Time (part of rule 7)**
- Whenever the server checks on a game, it plays the turn exactly if time is up or every person
  who's still there has given an order. It never waits for a computer.
- No command or departure puts off a turn's deadline.

**Computers (rule 8)**
- A computer boat's order depends only on chance, the lake, where the boats have rowed, their hooks'
  results and what it has heard itself. It can't use where the bell is, which toll it heard, what
  the other boats heard or what orders anyone has given.
- A computer bell can't use the orders that the boats have given this turn, or what they have heard.
- The rules above hold with computers in the game too, and a computer's order is never given to a
  person's boat or bell.
- No person can be dismissed. A join removes nobody but a computer boat, and a refused join changes
  nothing.

**Logs (rule 10)**
- Asking for a log changes nothing in the room: not an order, the deadline or a replay. Nobody else
  is sent anything.

## What's only tested
`stet test --scripts` runs the tests, which also play a hundred full games at once on the built
server. Nothing in this list is proved.

- **Commands.** Tests check that lines are read and parsed, that people can join and leave rooms,
  that your command is passed on to the game unchanged, and that your leaving is recorded.
- **Messages.** Tests check that what you're told matches the record, that the maps and the wording
  are right, and that each message goes to the right player's connection. They also check that the
  boats' orders and the crew's talk are kept from the bell.
- **Play.** Tests check the three charts and the drawing of lots. They check that the server keeps a
  person's order to toll until the turn is played, and that it announces the right winner.
- **Time.** Tests check that the server looks in on a game when the last order comes in, and when
  time is up.
- **Computers.** Tests check how well and how quickly they play, that their luck is random, how
  they're numbered and which one a person replaces. They also check that `bot` and `dismiss` leave
  the last game's replay as it was.
- **Replays and logs.** Tests check the replay and its keys (rule 12), what a log says (rule 9),
  and that a log is given when it should be. They compare logs with the news and the replay, in
  random games.
- **Connections.** Tests have players act at once, drop their connections, flood or fill the server,
  stop reading and keep silent. That covers what rule 7 says of slow readers and hang-ups, rule 11,
  and all of Limits, above.

## What's checked at run time
Some indexes and lookups are checked as the server runs, such as that a player is in their room's
game, and that a lake has a dock for each boat and a place for the bell. That a computer's order is
legal is checked on every call, and tested in random games. If a check fails, the change is dropped
and nothing of it is sent.

## The code
A module's tests are beside it, in a .tests file of the same name.

| In src/ | What it holds |
|-|-|
| lake, charts | squares and steps, and the three lakes |
| sound, water | the quickest paths, and which boat has heard which toll |
| game | turns and beats, orders, hooks and who wins |
| view, screen, picture | what each side may know, and how it's drawn |
| named_game, replay, logbook | a game with its players' names, and the frames and logs made from it |
| atlas, hunch, computer | each lake's routes, where a boat should think the bell is, and a computer's orders |
| player, mail | people and computers, and the letters that people are sent |
| round, playback, room | a game, a replay and a room, each with its players |
| secrecy/ | the proofs that a boat is told nothing hidden, and that a computer uses nothing hidden |
| backlog | how far behind a player may fall, and when a room is too busy to join |
| command, talk, state, main | the protocol, a connection's life, what connections share, and startup |
| connection/ | a connection's outbox, and its limits: pace, lines, silence, parting and sending |
| scenarios/ | tests that run the whole server on a simulated network, with a file for each subject |
| helpers.tests | what the modules' tests share |

test/run.stet tests the built server on real sockets, and proofs/ holds proofs that `stet prove` has
saved.
