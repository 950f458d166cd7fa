// The game in progress, secrets and all.
pub fn peek(reef: Reef) -> Game? { reef.game }
