// A game with its players' names, which is what a log or a replay is made from.
import ./game { Game }

// `bell` is the name of the bell's player, and `rowers` has the name of each boat's.
pub data NamedGame { played: Game, bell: Text, rowers: List<Text> }
