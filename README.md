# The Bell Under the Lake

A hidden-movement game for two to five players, served over TCP. One player is a sunken bell that
creeps along the lake bed and has to toll every few turns. The others row boats, listen, and drop
grappling hooks. Sound is slow: it bends around islands and lags in weed, so a boat hears only where
the bell was, and an old toll can arrive after a newer one. When the game ends, the server replays
the bell's path with its spreading rings.

## Playing

    stet build
    tmp/main --listen 127.0.0.1:4040

A turn waits 90 seconds for orders, unless you add `--turn-seconds N` (1 to 1800). Each player
connects with any line-by-line client, such as `nc 127.0.0.1 4040`, and types:

| Ann | Bob | |
|-|-|-|
| `join mere ann` | `join mere bob` | They meet in the room "mere". |
| `bell` | | Ann takes the bell. |
| `start stillwater` | | The other lakes are horseshoe and skerries. |
| `toll` | `wait` | A turn is played once everyone has given an order. |
| `creep n` | `row s s` | The bell takes one step, and a boat up to two, if land allows. |
| `wait` | `hook` | A hook catches the bell within one square. |

`rules` explains the game, and `help` lists every command. A refused line is answered with `!` and
the reason. In this frame of a replay, toll a was struck deep in the weed (`"`), and toll b has
overtaken it:

    == Replay, turn 6 of 8 ==
       A B C D E F G H I J K L M N O P Q R S T U
     1 # # # . b . . . . a 1 . . . . . . # # # #  1 bob at K1
     2 # . . b . . . . a . . . . . " b b a . # #  2 cat at U7
     3 . . . . # # . . . a . . . " b " " a " a #  @ the bell, at K5
     4 . . . # # # # . . a . . * * * * " a " b .  * its path
     5 . . . . # # . . . a @ * . " b " " " b b .
     6 . . . b . . . . a . . . . . " b b b . b .  a ring of turn 1, from P4
     7 . . . . b b . . . # # # . . . . . . . . 2  b ring of turn 4, from M4
     8 . . . " " " b . . . # # . . . . . . . b .
     9 . . " " " " " b . . . a . . . # # . . b .
    10 . " " " " " " " b . . a a . # # # # b b .
    11 # . " " " " " " b . . . . a . # # . . . #
    12 # # . " " " " . . b . . . . . b . . . # #
    13 # # # . . . . . . . b . . . b . . . # # #
    bob hears toll a at 6.4, from the east, after a newer one!
    cat hears toll a at 6.4, from the west.
    cat hears toll b at 6.9, from the west.

There are no accounts, nothing is saved and the connection isn't encrypted, so anyone who can reach
the port and knows a room's name can join it between games.

## What's proved
These hold for the game's own record of tolls, hearings and moves:
- Each toll reaches a boat at most once.
- It never does so sooner than the quickest water path allows, and no later either: a boat hears it
  on the beat that it gets to the boat's square, or on beat 0 if the boat has just rowed inside its
  ring. What counts as a step, and how long sound takes over one, are only tested.
- A toll starts where the bell is, and nothing that happens later alters it.
- A boat's hearings hold no toll, and are sorted by time and direction alone. The view that its
  screen is drawn from depends only on those, on the boats and hooks, and on the chart and the turn.
- The bell tolls at least every third turn.
- The boats hook the bell exactly when one of them hooks within a square of it, after both have moved.
- In a turn the bell moves at most one square and a boat two, and neither ends on land.

## What's only tested
- The direction that a hearing comes from, a hook's tremble, and that a move doesn't cross land.
- Turning that record into text and sending it to the right player, including that a boat is told
  of each hearing once and can't tell two tolls apart by its messages.
- Commands, rooms, the turn's timer, the replay, and players who act at once, leave, flood the room
  or stop reading. test/run.stet plays a hundred full games at once on the built server.

That a replay is only made of a finished game is checked at run time.

## The code
| In src/ | |
|-|-|
| lake, charts | squares and steps, and the three lakes |
| sound, water | the quickest paths, and which boat has heard which toll |
| game | orders, turns, hooks and who wins |
| view, screen, picture, replay | what each side may know, and how it's drawn |
| round, playback, room | a game, a replay and a room with their players |
| command, talk, state, main | the protocol, a connection, what connections share, and startup |
