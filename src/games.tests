// Games for other tests to play.
import ./deal { Deal, Seat }
import ./game { Game }
import ./seahorse { Taste }

// A deal of six in which 0 and 1, 2 and 3, and 4 and 5 are each other's first choice. Everyone's
// wishes are for kelp, gold and waltz, in that order.
pub fn sweethearts() -> Deal {
  looks = seahorse.every_look()
  rankings: List<List<Seat>> = [
    [1, 2, 3, 4, 5],
    [0, 2, 3, 4, 5],
    [3, 1, 0, 4, 5],
    [2, 1, 4, 5, 0],
    [5, 0, 1, 2, 3],
    [4, 3, 2, 1, 0],
  ]
  taste = Taste { ideal: looks[0], priorities: [:perch, :color, :rhythm] }
  deal.stacked(copy looks[..6], List.filled(6, taste), rankings)
}

pub fn first_morning() -> Game { Game(sweethearts()) }

pub fn last_morning() -> Game {
  var played = first_morning()
  for _ in 0..game.dance_mornings { played.end_turn() }
  played
}
