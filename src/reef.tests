// The game in progress, secrets and all.
pub fn peek(reef: Reef) -> Game? {
  if reef.stage is :playing(played) { played } else { none }
}
