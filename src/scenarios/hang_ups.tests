// Clients that hang up, with or without lines unread.
import net
import tasks
import server/scenarios { close, wait }
import ./clients {
  LineKind, drain, long_line, receive, receive_until, seat_bob, send, type_text, with_server,
}
import ./games { start_game }

with scenarios

type HangUp = close | close_sending_side | reset
type TalkCount = Int where 0 <= it <= 30
type Kilobytes = Int where 0 <= it <= 300

test "a player who hangs up with lines unread gives up their name and the bell" {
  with_server(() => {
    bob = seat_bob()
    expect Net.write(bob, "bell\n") is :sent
    expect receive("ann") == "bob will be the bell.\n" and drain(bob) == "bob will be the bell.\n"
    _ = tasks.limit_waits(1s, () => Net.write(bob, "\n".repeat(each(20_000, 1_000_000))))
    Net.close(bob)
    expect receive_until("ann", "bob leaves.") == "bob leaves.\n"
    expect send("ann", "bell") == "ann will be the bell.\n"
    expect send("another", "join mere bob").contains("bob joins.")
  })
}

test "a player who closes only their sending side is answered first" {
  with_server(() => {
    bob = seat_bob()
    expect Net.write(bob, "say bye\nwho\n") is :sent
    Net.shutdown(bob)
    expect receive_until("ann", "bob leaves.") == "<bob> bye\nbob leaves.\n"
    expect drain(bob) == "<bob> bye\nHere: ann, bob.\n"
  })
}

test "a long burst is obeyed in full, though its sender has closed" {
  with_server(() => {
    bob = seat_bob()
    said = each(11, 38)
    expect Net.write(bob, long_line.repeat(said)) is :sent
    Net.close(bob)
    expect receive_until("ann", "bob leaves.").count("<bob> x") == said
  })
}

test "a turn doesn't wait for a boat that has hung up with lines unread" {
  with_server(() => {
    _ = start_game(["ann", "bob", "cat"])
    _ = type_text("bob", "\n".repeat(5000))
    close("bob")
    seen = send("ann", "wait") + send("cat", "wait")
    wait(4s)
    expect (seen + receive("ann") + receive("cat")).count("== Turn 1 ==") == 2
  })
}

test "whoever hangs up is gone within five seconds, and their burst is obeyed first" (
  has_stopped_reading: Bool,
  said: TalkCount,
  flood: LineKind,
  size: Kilobytes,
  how: HangUp,
) {
  with_server(() => {
    bob = seat_bob()
    if has_stopped_reading {
      expect Net.write(bob, "rules\n".repeat(62)) is :sent  // The answers fill his connection.
      wait(15s)
      _ = send("ann", "say This waits in his outbox.")
    }

    line = "{flood.line()}\n"
    typed = long_line.repeat(said) + line.repeat((size << 10) / line.size)
    _ = tasks.limit_waits(500ms, () => Net.write(bob, typed))
    match how {
      :close => Net.close(bob)
      :close_sending_side => Net.shutdown(bob)
      :reset => net.reset(bob)
    }

    seen = receive_until("ann", "bob leaves.")
    expect seen.ends_with("bob leaves.\n")

    // A reset may lose what was on its way, and closing with unread news is a reset too.
    if how is :close_sending_side or how is :close and not has_stopped_reading {
      expect seen.count("<bob> x") == said
    }
  })
}
