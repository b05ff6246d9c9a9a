expect parse("  JOIN Mere Ann2 ") == :join("mere", "ann2")
expect parse("Say  Over  here! ") == :in_room(:say("Over  here!"))

expect parse("hook NE north")
  == :in_room(:in_game(:boat_order(Order { steps: [:ne, :n], acts: true })))

expect parse("creep w") == :in_room(:in_game(:bell_order(Order { steps: [:w] })))

expect parse("say ") fails Refusal { reason: "Type: say TEXT" }
expect parse("crew") fails Refusal { reason: "Type: crew TEXT" }

test "a malformed line is refused" {
  line = each(
    "say",
    "join mere",
    "join mere a<b",
    "join mere abcdefghijklmnopq",
    "who else",
    "swim",
    "row",
    "toll up",
    "replay last",
  )
  expect parse(line) fails Refusal { .. }
}

test "a message can't move the reader's cursor" {
  byte: u8 = each(0, 8, 13, 27, 127, 255)
  expect parse(concat(["say a", [byte], "b"])) fails Refusal { .. }
}

test "any bytes are parsed or refused" (line: List<u8>) {
  _ = parse(line) catch refused { expect not refused.reason.is_empty() }
}

test "the help and the rules fit in 80 columns" {
  expect each(help, rules).lines().all(line => line.size <= 80)
}
