// A deal that a test has chosen. The program itself can only deal by chance.
pub fn stacked(
  take looks: List<Look>,
  take tastes: List<Taste>,
  take rankings: List<List<Seat>>,
) -> Deal {
  Deal { looks, tastes, rankings }
}

test "each seahorse has its own look, and ranks all the others by its taste" (
  players: PlayerCount,
  seed: Int,
) {
  var rng = random.new(seed)
  deal = Deal(players, edit rng)
  expect Set.of(deal.looks).size == players
  expect deal.rankings.size == players
  for seat, ranking in deal.rankings {
    expect (ranking + [seat]).sorted() == List.filled_by(players, other => other)
    expect ranking.map(other => deal.tastes[seat].appeal(deal.looks[other])).reversed().is_sorted()
    expect Set.of(deal.tastes[seat].priorities).size == 3
  }
}

test "a tie can go either way" {
  look = Look { color: :gold, rhythm: :jig, perch: :kelp }
  var rng = random.new(1), seen = Set<List<Seat>>()
  for _ in 0..40 {
    seen.add(rank_others(0, seahorse.random_taste(edit rng), [look, look, look], edit rng))
  }

  expect seen.size == 2
}
