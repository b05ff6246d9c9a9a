// Giving orders, and when a turn is played.
import tasks
import server/scenarios { wait }
import ./clients { receive, send, with_server }
import ./games { start_game }

with scenarios

test "orders are secret and can be changed, and the turn waits for the last one" {
  with_server(() => {
    _ = start_game(["ann", "bob", "cat"])
    expect send("bob", "toll") == "! You're a boat. You can row, hook or wait.\n"
    expect send("ann", "hook") == "! You're the bell. You can creep, toll or wait.\n"
    expect send("bob", "hook").ends_with(" and drop a hook. Waiting for ann, cat.\n")
    expect send("ann", "wait").ends_with(" and toll. Waiting for cat.\n")
    expect send("bob", "wait").starts_with("You will stay at ")
    expect receive("cat") == ""
    news = send("cat", "wait")
    expect news.contains("== Turn 1 ==") and not news.contains("drops a hook")
  })
}

test "an illegal order is explained to its sender alone, and isn't counted" {
  with_server(() => {
    _ = start_game(["ann", "bob", "cat"])
    expect send("ann", "creep n n") == "! That's too far. Only row takes two steps.\n"
    expect send("bob", "hook n n") == "! That's too far. Only row takes two steps.\n"
    expect send("bob", "hook n n n") == "! That's too far. Only row takes two steps.\n"
    expect send("bob", "row n s n") == "! That's too far. A boat rows two steps at most.\n"
    for _ in 0..3 {
      expect send("cat", "wait").ends_with(" Waiting for ann, bob.\n")
      for (player, line) in [("bob", "hook"), ("ann", "wait")] { _ = send(player, line) }
    }

    _ = receive("bob")
    _ = receive("cat")
    expect send("bob", "hook") == "! You have no hooks left.\n"
    expect receive("ann") == "" and receive("cat") == ""
  })
}

test "orders that are given at once play the turn once" {
  with_server(() => {
    players = ["ann", "bob", "cat"]
    _ = start_game(players)
    replies = simulate(only: [], () => tasks.map(players, player => send(player, "wait")))
    for number, player in players {
      seen = replies[number] + receive(player)
      expect seen.count("== Turn") == 1 and seen.contains("Turn 2 of 24,")
    }
  })
}

test "a turn is played after 90 seconds, with the orders that it has" {
  with_server(() => {
    expect start_game(["ann", "bob"])[1].contains("Turn 1 of 24, 90s left.")
    _ = send("bob", "hook")
    wait(85s)
    expect receive("bob") == ""
    wait(5s)
    expect receive("bob").starts_with("\n== Turn 1 ==\nbob drops a hook at ")
    expect receive("ann").starts_with("Time is up, so you stay where you are.\n\n== Turn 1 ==\n")
    wait(85s)
    expect receive("bob") == ""
  })
}

test "a player can't put off the turn by changing their order, looking or talking" {
  with_server(() => {
    _ = start_game(["ann", "bob", "cat"])
    for line in ["hook", "look", "wait", "say soon", "row x", "hook", "who", "leave"] {
      wait(10s)
      _ = send("cat", line)
    }

    expect not receive("bob").contains("== Turn")
    wait(10s)
    expect receive("bob").count("== Turn") == 1
  })
}

test "a game that nobody plays still reaches dawn" {
  with_server(() => {
    _ = start_game(["ann", "bob"])
    for _ in 0..24 { wait(91s) }  // One long wait would skip some of the server's ticks.
    expect receive("bob").contains("Dawn breaks, and the lake keeps its bell. The bell wins!")
  })
}
