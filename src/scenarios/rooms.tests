// Joining and leaving a room, talking in it and taking the bell.
import tasks
import server/scenarios { close, write_bytes }
import ./clients { gather, receive, send, wait_for_friends, with_server }

with scenarios

test "players talk within their own room" {
  with_server(() => {
    expect receive("ann").starts_with("THE BELL UNDER THE LAKE\n")
    gather("mere", ["ann", "bob"])
    gather("tarn", ["cat"])
    expect send("ann", "say Hello") == "<ann> Hello\n"
    expect receive("bob") == "<ann> Hello\n"
    expect receive("cat") == ""
  })
}

test "the first two people in a room are told what to do next" {
  with_server(() => {
    expect send("ann", "join mere ann").ends_with("\nann joins. Here: ann.\n{wait_for_friends}\n")
    (line, hint) = each(
      ("who", "Type bell to be the bell, and start when everyone is here."),
      ("bot boat", "Type bell to be the bell, and start when everyone is here."),
      ("bot bell", "Type start when everyone is here."),
      ("bell", "Type start when everyone is here."),
    )
    expect send("ann", line).lines().size == 1
    expect send("bob", "join mere bob").ends_with(", bob.\n{hint}\n")
    expect receive("ann").ends_with(", bob.\n{hint}\n")
    expect send("cat", "join mere cat").ends_with(", bob, cat.\n")
  })
}

test "a name is free again however its player goes" {
  with_server(() => {
    gather("mere", ["ann", "bob"])
    match each("leave", "quit", "drop") {
      "leave" => expect send("bob", "leave") == "You leave mere.\n"
      "quit" => expect write_bytes("bob", "quit\n", 1s).is_closed()
      else => close("bob")
    }

    expect receive("ann") == "bob leaves.\n"
    expect send("another", "join mere bob").contains("bob joins.")
  })
}

test "of players who join at once, one gets a name and five get a seat" {
  with_server(() => {
    replies = simulate(only: [], () => tasks.map_index(9, i => {
      send("client-{i}", if i < 3 { "join mere ann" } else { "join tarn p{i}" })
    }))

    expect replies.count(reply => reply.contains("! That name is taken there.")) == 2
    expect replies.count(reply => reply.contains("! That room is full.")) == 1
  })
}

test "a game needs two players and has one bell, and nobody joins it partway" {
  with_server(() => {
    gather("mere", ["ann"])
    expect send("ann", "start") == "! A game takes a bell and at least one boat.\n"
    expect send("ann", "wait") == "! No game is under way. Type start to begin one.\n"
    expect send("ann", "bell") == "ann will be the bell.\n"
    expect send("bob", "join mere bob").contains("Here: ann (bell), bob.")
    expect send("bob", "bell") == "! ann has taken the bell.\n"
    expect send("ann", "boat").ends_with("ann gives up the bell.\n")
    expect send("ann", "start pond") == "! The lakes are stillwater, horseshoe, skerries.\n"
    screens = [send("ann", "start"), receive("bob")]
    expect screens.count(screen => screen.contains("You are the bell")) == 1
    expect screens.count(screen => screen.contains("You are boat 1")) == 1
    expect send("bob", "start") == "! A game is under way.\n"
    expect send("cat", "join mere cat").ends_with("! A game is under way in that room.\n")
  })
}

test "the bell is free again once its player leaves, or a game has begun" {
  with_server(() => {
    gather("mere", ["ann", "bob", "cat"])
    _ = send("ann", "bell")
    expect send("bob", "boat").ends_with("! You haven't taken the bell.\n")
    _ = send("ann", "leave")
    expect send("bob", "who") == "ann leaves.\nHere: bob, cat.\n"
    _ = send("cat", "bell")
    expect send("bob", "start").contains("cat is the bell.")
    expect send("bob", "who") == "Here: bob, cat.\n"
    expect send("bob", each("bell", "boat")) == "! A game is under way.\n"
  })
}
