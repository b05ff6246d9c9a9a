// Watching a finished game.
import server/scenarios { wait }
import ./clients { receive, send, with_server }
import ./games { start_game }

with scenarios

// Bob spends his six hooks at the dock, and has yet to see the replay.
fn play_short_game() {
  _ = start_game(["ann", "bob"])
  for turn in 1..=6 {
    expect send("bob", "replay") == "! There's no replay until a game has ended.\n"
    expect send("bob", "stop") == "! There's no replay to stop.\n"
    _ = send("ann", "wait")
    expect send("bob", "hook").contains("The bell wins!") == (turn == 6)
  }

  _ = receive("ann")
}

test "the replay plays by itself for everyone, a frame at a time" {
  with_server(() => {
    play_short_game()
    wait(2s)
    first = receive("bob")
    expect first.count("== Replay") == 1 and first.contains("@ the bell, at ")
    wait(20s)
    for seen in [first + receive("bob"), receive("ann")] {
      expect seen.lines().filter(line => line.starts_with("==")).join("")
        == List.filled_by(7, turn => "== Replay, turn {turn} of 6 ==").join("")
      expect seen.contains("The bell strikes toll b at ")
        and seen.ends_with("start for a new game.\n")
    }

    _ = send("bob", "replay")
    wait(20s)
    expect receive("bob").count("== Replay") == 7 and receive("ann") == ""
  })
}

test "a replay stops for a player who asks, who leaves or who is in a new game" {
  with_server(() => {
    play_short_game()
    expect send("bob", "replay 7") == "! The replay has turns 0 to 6.\n"
    expect send("bob", "replay -1") == "! The replay has turns 0 to 6.\n"
    (line, reply) = each(
      ("stop", "The replay is stopped."),
      ("replay 4", "== Replay, turn 4 of 6 =="),
      ("leave", "You leave mere."),
      ("start", "Night falls"),
    )
    expect send("bob", line).contains(reply)
    wait(20s)
    expect receive("bob") == ""
    expect receive("ann").contains("The replay is over.") == (line != "start")
  })
}
