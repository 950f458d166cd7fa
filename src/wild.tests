import clock { FakeRandom }
import ./deal { PlayerCount }
import ./game { Game }
import ./harmony
import ./verdict

// Plays a whole game among wild seahorses. It fails if one of them makes an illegal choice.
fn play(players: PlayerCount, seed: u64) -> Game {
  var rng = random.new(seed)
  var played = with Random = FakeRandom { seed } { Game(harmony.fair_deal(players)) }
  while played.turn is not :over {
    for seat in 0..players {
      if played.is_waiting_for(seat) {
        played.choose(seat, choose(view.of(played, seat), edit rng))
      }
    }

    played.end_turn()
  }

  played
}

test "wild seahorses play by the rules, and all link but an odd one out" (
  players: PlayerCount,
  seed: u64,
) {
  expect play(players, seed).links.loose_seats().size == players % 2
}

fn scorers(played: Game) -> Int {
  List
    .filled_by(played.players(), seat => verdict.outcome(played.deal.rankings, played.links, seat))
    .count(outcome => outcome is :lasting(_))
}

// If this fails after a change to the rules, the game has become a lottery or a walkover.
test "most who play with care score, and few who leave it to the current" {
  players = each(6..=10)
  var careful = 0, drifting = 0
  for seed in 0..50 {
    played = play(players, u64(seed))
    careful += scorers(played)

    var idle = Game(played.deal)
    while idle.turn is not :over { idle.end_turn() }
    drifting += scorers(idle)
  }

  expect 50 <= careful * 2 / players <= 90
  expect drifting * 2 / players <= 30
}

test "wild seahorses fill a game even if the people have taken their names" {
  people = each(1..=10)
  var rng = random.new(people)
  picked = pick_names(names[..people], 10 - people, edit rng)
  expect picked.sorted() == names[people..]
}
