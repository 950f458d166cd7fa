// Deals each player a look, a taste, and the ranking of the others that follows from it.
import random
import ./seahorse { Look, Taste }

pub const min_players = 6
pub const max_players = 10

pub type PlayerCount = Int where min_players <= it <= max_players

// A player's position in a game, from 0.
pub type Seat = Size

// Each list has an item for each seat. A ranking lists the other seats, with the favorite first.
pub data Deal { looks: List<Look>, tastes: List<Taste>, rankings: List<List<Seat>> }

pub fn Deal.new(players: PlayerCount, edit rng: random.Rng) -> Deal {
  looks = rng.sample(seahorse.every_look(), players)
  var tastes = List<Taste>(), rankings = List<List<Seat>>()
  for seat in 0..players {
    taste = seahorse.random_taste(edit rng)
    rankings.push(rank_others(seat, taste, looks, edit rng))
    tastes.push(taste)
  }

  Deal { looks, tastes, rankings }
}

// Orders the other seats by their appeal. Ties are settled by chance, here and for good.
fn rank_others(seat: Seat, taste: Taste, looks: [Look], edit rng: random.Rng) -> List<Seat> {
  claim every other in 0..looks.size { result.has(other) == (other != seat) }

  var others = List<Seat>()
  for other in 0..looks.size {
    if other != seat { others.push(other) }
  }

  rng.shuffle(edit others)
  others.sort_by(other => -taste.appeal(looks[other]))
  others
}

// Returns where `seat` ranks `other`, with 0 for its favorite.
pub fn Deal.place(self, seat: Seat, other: Seat) -> Size {
  @rankings[seat].find(other) else panic("a ranking has every other seat")
}
