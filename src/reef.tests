// The game in progress, secrets and all.
pub fn peek(reef: Reef) -> Game? {
  if reef.stage is :playing(played, _) { played } else { none }
}

// In a break, how the last game's ending was told.
pub fn peek_ending(reef: Reef) -> Text? {
  if reef.stage is :slack_water(slack) { slack.ending } else { none }
}

// Swaps the deal of a game that has just begun.
pub fn redeal(edit reef: Reef, take dealt: deal.Deal) {
  :playing(played, _) = edit reef.stage else panic("a game is under way")
  played = Game(dealt)
}
