// Starting and stopping the server. The tests of all that it does in between are in scenarios/.
import server/scenarios { checkpoint, run_command, send_sigterm }
import ./scenarios/clients { gather, receive, send, with_server }
import ./scenarios/games { start_game }

with scenarios

test "a turn can't be set to no time, or to over half an hour" {
  with_server(() => {
    ended = run_command("--listen 127.0.0.1:8091 --turn-seconds {each(0, 1801)}")
    expect ended.exit_code == 2 and ended.stderr == "error: --turn-seconds must be 1 to 1800\n"
  })
}

test "a turn can be set to half an hour" {
  with_server(turn_seconds: 1800, () => {
    for screen in start_game(["ann", "bob"]) { expect screen.contains("Turn 1 of 24, 1800s left.") }
  })
}

test "a server whose port is in use exits with 1" {
  with_server(() => { expect run_command("--listen 127.0.0.1:8090").exit_code == 1 })
}

test "a shutdown tells the players, and doesn't wait for them" {
  with_server(() => {
    gather("mere", ["ann"])
    since = checkpoint()
    send_sigterm()
    expect receive("ann") == "! The server is shutting down.\n"
    expect since.exit_codes() == [0]
  })
}

test "a shutdown tells a player whose lines are being slowed" {
  with_server(() => {
    gather("mere", ["ann"])
    _ = send("ann", "\n".repeat(5000))
    send_sigterm()
    expect receive("ann") == "! The server is shutting down.\n"
  })
}
