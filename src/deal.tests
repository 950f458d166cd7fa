import clock { FakeRandom }

// A deal that a test has chosen. The program itself can only deal by chance.
pub fn stacked(
  take looks: List<Look>,
  take tastes: List<Taste>,
  take rankings: List<List<Seat>>,
) -> Deal {
  Deal { looks, tastes, rankings }
}

// The deal that comes of these draws of chance: one for the looks, and then one for each seat.
pub fn from_seeds(seeds: [Int]) -> Deal {
  for seed in seeds { Random.below.answer_next(seed) }
  Deal(seeds.size - 1)
}

test "each seahorse has its own look, and ranks all the others by its taste" (
  players: PlayerCount,
  seed: u64,
) with Random = FakeRandom { seed } {
  deal = Deal(players)
  expect Set.of(deal.looks).size == players
  expect deal.rankings.size == players
  for seat, ranking in deal.rankings {
    expect (ranking + [seat]).sorted() == List.filled_by(players, other => other)
    expect ranking.map(other => deal.tastes[seat].appeal(deal.looks[other])).reversed().is_sorted()
    expect Set.of(deal.tastes[seat].priorities).size == 3
  }
}

test "someone who knew every other draw of chance still couldn't tell a seat's ranking" {
  hidden = each(0..6)
  var seeds: List<Int> = [1, 2, 3, 4, 5, 6, 7], rankings = Set<List<Seat>>()
  known = from_seeds(seeds)
  for seed in 0..20 {
    seeds[1 + hidden] = seed
    dealt = from_seeds(seeds)
    rankings.add(dealt.rankings[hidden])
    expect dealt.looks == known.looks
    for seat in 0..6 {
      if seat == hidden { continue }
      expect dealt.tastes[seat] == known.tastes[seat]
      expect dealt.rankings[seat] == known.rankings[seat]
    }
  }

  expect rankings.size > 10
}

test "a tie can go either way" {
  look = Look { color: :gold, rhythm: :jig, perch: :kelp }
  var rng = random.new(1), seen = Set<List<Seat>>()
  for _ in 0..40 {
    seen.add(rank_others(0, seahorse.random_taste(edit rng), [look, look, look], edit rng))
  }

  expect seen.size == 2
}
