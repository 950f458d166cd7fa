// Picks things out of what a player was told.

// The line that the player is told to type if they're cut off.
pub fn rejoin_line_in(told: Str) -> Text {
  rest = told.cut_text("type: rejoin ").1 else panic("no key was given")
  "rejoin {rest.cut('\n').0}"
}

pub fn key_in(told: Str) -> Text {
  rejoin_line_in(told).words().last() else panic("the line has words")
}

// The names in the player's ranking table, with the favorite first.
pub fn ranking_in(told: Str) -> List<Text> {
  rows = told.lines().filter(line => line.starts_with("  ") and line.trim()[0].is_digit())
  rows.map(row => Text(row.words().get(1) else panic("a row has a name")))
}
