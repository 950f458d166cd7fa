// Deals and games that other tests start from.
import ../deal { Deal, Seat }
import ../game { Game }
import ../seahorse { Taste }

// A deal of six. Everyone's wishes are for kelp, gold and waltz, in that order.
fn ranked(take rankings: List<List<Seat>>) -> Deal {
  looks = seahorse.every_look()
  taste = Taste { ideal: looks[0], priorities: [:perch, :color, :rhythm] }
  deal.stacked(copy looks[..6], List.filled(6, taste), rankings)
}

// 0 and 1, 2 and 3, and 4 and 5 are each other's first choice.
pub fn sweethearts() -> Deal {
  ranked([
    [1, 2, 3, 4, 5],
    [0, 2, 3, 4, 5],
    [3, 1, 0, 4, 5],
    [2, 1, 4, 5, 0],
    [5, 0, 1, 2, 3],
    [4, 3, 2, 1, 0],
  ])
}

// If 0 and 1, 2 and 3, and 4 and 5 link, they score 5, 4, 3, 5, 2 and 4.
pub fn close_contest() -> Deal {
  ranked([
    [1, 2, 3, 4, 5],
    [3, 0, 2, 4, 5],
    [0, 1, 3, 4, 5],
    [2, 1, 4, 5, 0],
    [0, 1, 3, 5, 2],
    [0, 4, 1, 2, 3],
  ])
}

// Nobody wants 2 or 4. If they link, they score 2 and 1, and 0 would leave anyone for 3.
pub fn wallflowers() -> Deal {
  ranked([
    [3, 1, 5, 2, 4],
    [5, 0, 3, 2, 4],
    [0, 1, 3, 4, 5],
    [0, 5, 1, 2, 4],
    [0, 1, 3, 5, 2],
    [1, 3, 0, 2, 4],
  ])
}

pub fn first_morning() -> Game { Game(sweethearts()) }

pub fn last_morning() -> Game {
  var played = first_morning()
  for _ in 0..game.dance_mornings { played.end_turn() }
  played
}

// A game in which these pairs linked in the first wave.
pub fn finished(take dealt: Deal, pairs: [(Seat, Seat)]) -> Game {
  var played = Game(dealt)
  for _ in 0..game.dance_mornings { played.end_turn() }
  for (a, b) in pairs {
    played.choose(a, :reach(b))
    played.choose(b, :reach(a))
  }

  played.end_turn()
  played
}
