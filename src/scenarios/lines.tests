// Reading lines, and the commands that need no room.
import server/scenarios { wait, write_bytes }
import ./clients { PieceSize, after_each, gather, receive, send, text_of, type_text, with_server }
import ./games { start_game }

with scenarios

table Ending | characters: Str {
  unfinished | ""
  lf         | "\n"
  crlf       | "\r\n"
}

test "the rules and the help can be read before joining" {
  with_server(() => {
    expect send("ann", "rules").contains("One player is a sunken bell")
    help = send("ann", "help")
    expect help.starts_with("join ROOM NAME")
    expect ["bot bell", "bot boat", "dismiss NAME", "log [NAME]"].all(
      line => help.contains("\n{line} ")
    )
  })
}

test "a mistake is explained, and the connection carries on" {
  with_server(() => {
    _ = receive("ann")
    expect send("ann", "who") == "! You aren't in a room. Type: join ROOM NAME\n"
    expect send("ann", "swim\r") == "! That isn't a command. Type help for the list.\n"
    expect send("ann", "x".repeat(5000)) == "! A line can't be over 400 bytes.\n"
    expect send("ann", " ") == ""
    gather("mere", ["ann"])
    expect send("ann", "join tarn ann") == "! Leave this room first.\n"
  })
}

test "before joining, a command that's incomplete or out of place is explained" {
  with_server(() => {
    _ = receive("ann")
    for (line, reason) in [
      ("leave", "You aren't in a room. Type: join ROOM NAME"),
      ("join mere", "Type: join ROOM NAME"),
      ("row", "Which way? Add a direction, such as n or se."),
      ("row up", "A direction is n, ne, e, se, s, sw, w or nw."),
      ("replay last", "Type: replay [TURN]"),
    ] {
      expect send("ann", line) == "! {reason}\n"
    }
  })
}

test "nothing that follows quit is obeyed" {
  with_server(() => {
    gather("mere", ["ann", "bob"])
    reply = write_bytes("bob", "quit\nsay hello\n", 1s)
    expect text_of(reply) == "Goodbye.\n" and reply.is_closed()
    expect receive("ann") == "bob leaves.\n"
  })
}

test "a boat hears of the turn while it's partway through a line that's too long" {
  with_server(() => {
    _ = start_game(["ann", "bob"])
    _ = send("bob", "wait")
    _ = type_text("bob", "say {"x".repeat(500)}")
    _ = send("ann", "wait")
    expect receive("bob").contains("== Turn 1 ==")
  })
}

test "however a player's lines are split, news reaches them, and each line gets one answer" (
  pieces: List<(PieceSize, Ending)>,
) {
  with_server(() => {
    gather("mere", ["ann", "bob"])
    var typed = "", seen = ""
    for number, (size, ending) in pieces {
      piece = "x".repeat(size) + ending.characters
      typed += piece
      seen += type_text("bob", piece)
      _ = send("ann", "say {number}")
      seen += receive("bob")
      expect seen.contains("<ann> {number}\n")
    }

    wait(1s * pieces.size)  // Long lines may have used up his burst.
    seen += send("bob", "x")
    answers = "{typed}x".lines().map(line => {
      if line.size > 400 {
        "A line can't be over 400 bytes."
      } else {
        "That isn't a command. Type help for the list."
      }
    })

    expect after_each(seen, "! ").join("\n") == answers.join("\n")
  })
}
