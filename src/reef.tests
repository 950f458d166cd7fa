// The game in progress, secrets and all.
pub fn peek_game(reef: Reef) -> Game? {
  if reef.stage is :playing(played, _) { played } else { none }
}

pub fn peek_break(reef: Reef) -> SlackWater? {
  if reef.stage is :slack_water(slack) { slack } else { none }
}

// Swaps the deal of a game that has just begun.
pub fn redeal(edit reef: Reef, take dealt: deal.Deal) {
  :playing(played, _) = edit reef.stage else panic("a game is under way")
  played = Game(dealt)
}
