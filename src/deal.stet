// Deals each player a look, a taste, and the ranking of the others that follows from it.
import random
import ./chance
import ./seahorse { Look, Taste }

pub const min_players = 6
pub const max_players = 10

pub type PlayerCount = Int where min_players <= it <= max_players

// A player's position in a game, from 0.
pub type Seat = Size

// Each list has an item for each seat. A ranking lists the other seats, with the favorite first.
pub type Deal {
  pub readonly looks: List<Look>,
  pub readonly tastes: List<Taste>,
  pub readonly rankings: List<List<Seat>>,
}
  claim @looks.size == @rankings.size and @tastes.size == @rankings.size
  claim min_players <= @rankings.size <= max_players
  claim are_complete(@rankings)

// Each ranking holds every other seat exactly once, and nothing else.
pub spec fn are_complete(rankings: [List<Seat>]) -> Bool {
  every seat, ranking in rankings { ranks_the_others(ranking, seat, rankings.size) }
}

spec fn ranks_the_others(ranking: [Seat], seat: Int, players: Int) -> Bool {
  ranking.size == players - 1
    and (every other in ranking { other < players and other != seat })
    and (every other in 0..players { other == seat or ranking.has(other) })
    and ranking.all_distinct(other => other)
}

// The looks are public, so no secret shares their generator, and no two seats share one either.
pub fn Deal.new(players: PlayerCount) -> Deal {
  claim result.rankings.size == players

  var public_rng = chance.new_generator()
  looks = public_rng.sample(seahorse.every_look(), players)
  var tastes = List<Taste>(), rankings = List<List<Seat>>()
  for seat in 0..players {
    var rng = chance.new_generator()
    taste = seahorse.random_taste(edit rng)
    rankings.push(rank_others(seat, taste, looks, edit rng))
    tastes.push(taste)
  }

  Deal { looks, tastes, rankings }
}

// Orders the other seats by their appeal. Ties are settled by chance, here and for good.
fn rank_others(seat: Seat, taste: Taste, looks: [Look], edit rng: random.Rng) -> List<Seat> {
  require seat < looks.size

  claim ranks_the_others(result, seat, looks.size)

  var others = List<Seat>()
  for other in 0..looks.size {
    invariant others.size == other - Int(seat < other)
    invariant every at, listed in others { listed == at + Int(at >= seat) }

    if other != seat { others.push(other) }
  }

  rng.shuffle(edit others)
  others.sort_by(other => -taste.appeal(looks[other]))
  others
}

// Returns where `seat` ranks `other`, with 0 for its favorite.
pub fn Deal.place(self, seat: Seat, other: Seat) -> Size {
  require seat < @rankings.size, other < @rankings.size, other != seat

  claim @rankings[seat].get(result) == other
  claim never panics

  @rankings[seat].find(other) else panic("a ranking has every other seat")
}
