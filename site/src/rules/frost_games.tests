// The finished games of frost-r that many tests share, named by their lengths.

pub const four_dives = "FROST FROST FROST FROST"
pub const five_dives = "FROST FROST FROST CROSS CROSS"
pub const another_five_dives = "FRONT FROST FROST CROSS CROSS"
pub const six_dives = "FROST FROST FROST GROSS GROSS GROSS"
pub const nine_dives = "FROST FROST FROST FROWN FROWN FROWN FROWN FROWN FROWN"

// No game of this night is longer.
pub const eleven_dives = "FROST FROST CRUST BRUNT BRING BRING BRINY BRINY DRILY DRILL DRILL"

// A game's words, as a save lists them.
pub fn words_of(game: Str) -> List<Text> { game.words().list().map(it => "{it}") }

// The game from this dive on, counting from 1.
pub fn from_dive(first: Int, game: Str) -> Text { words_of(game)[first - 1..].join(" ") }

// The first line of what Copy result gives.
pub fn frost_result(dives: Int) -> Text {
  "Under the Owl: I lasted {dives} dives from FROST, of a possible 11."
}
