// The lakes that can be played on. Each has four docks, and a weed bed that's deep enough for the
// bell to creep out of it ahead of its own sound.
import ./lake { Lake }

pub const lakes: List<Lake> = [
  lake.from_chart("stillwater", stillwater),
  lake.from_chart("horseshoe", horseshoe),
  lake.from_chart("skerries", skerries),
]

const stillwater = """
  # # # . . . . . . . D . . . . . . # # # #
  # . . . . . . . . . . . . . " " " " . # #
  . . . . # # . . . . . . . " " " " " " . #
  . . . # # # # . . . . . . " " " " " " . .
  . . . . # # . . . . . . . " " " " " . . .
  . . . . . . . . . . . . . . " " " . . . .
  D . . . . . . . . # # # . . . . . . . . D
  . . . " " " . . . . # # . . . . . . . . .
  . . " " " " " . . . . . . . . # # . . . .
  . " " " " " " " . . . . . . # # # # . . .
  # . " " " " " " . . . . . . . # # . . . #
  # # . " " " " . . . . . . . . . . . . # #
  # # # . . . . . . . D . . . . . . . # # #
  """

const horseshoe = """
  # # . . . . . . . . D . . . . . . . . # #
  # . . . . . . . . . . . . . . . " " " . #
  . . " " . . . # # # # # # # . . " " " " .
  . " " " " . # # # # # # # # # . . " " " .
  . " " " . . # # " " " " " # # . . . " . .
  . . " . . . # # " " " " " # # . . . . . .
  D . . . . . # . " " " " " . # . . . . . D
  . . . . . . # . . " " " . . # . . . . . .
  . . . . . . . . . . . . . . . . . . . . .
  . . . # # . . . . . . . . . . . " " . . .
  . . . # # . . . . . . . . . . " " " " . .
  # . . . . . . . . . . . . . . . " " . . #
  # # # . . . . . . . D . . . . . . . # # #
  """

const skerries = """
  # # . . . . . . . . D . . . . # # . . . #
  # . . . # . . . . . . . . . . . # . . . .
  . . . # # . . . . . . . # . . . . . . . .
  . . . . . . . # . . . . # # . . . " " " .
  . . . . . . . # . " " " . . . . " " " " .
  . . # . . . . . " " " " " . . . . " " . .
  D . # # . . . " " " " " " " . . # . . . D
  . . . . . . . . " " " " " . . . # # . . .
  . " " . . . . . . " " " . . . . . . . . .
  " " " " . . # # . . . . . # . . . . . . .
  " " " " . . . # . . . . . # . . . # # . .
  # " " . . . . . . . . . . . . . . # . . #
  # # # . . . . . . . D . . . . . . . . # #
  """
