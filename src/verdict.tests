import clock { FakeRandom }
import random
import ./deal { Deal, PlayerCount }

fn outcomes(rankings: [List<Seat>], pairs: [(Seat, Seat)]) -> List<Outcome> {
  var linked = Links(rankings.size)
  for (a, b) in pairs { linked.link(a, b) }
  List.filled_by(rankings.size, seat => outcome(rankings, linked, seat))
}

test "longing that isn't returned breaks nothing" {
  rankings: List<List<Seat>> = [[1, 2, 3], [0, 2, 3], [0, 1, 3], [0, 2, 1]]
  expect outcomes(rankings, [(0, 1), (2, 3)])
    == [:lasting(3), :lasting(3), :lasting(1), :lasting(2)]
}

test "two who would rather be together break both their pairs, and no others" {
  // 4 and 1 like each other too, but 1 likes its partner more, and is judged as if it still had it.
  rankings: List<List<Seat>> = [
    [2, 1, 3, 4, 5],
    [0, 4, 2, 3, 5],
    [0, 3, 1, 4, 5],
    [2, 0, 1, 4, 5],
    [1, 5, 0, 2, 3],
    [4, 0, 1, 2, 3],
  ]
  expect outcomes(rankings, [(0, 1), (2, 3), (4, 5)])
    == [:broken, :broken, :broken, :broken, :lasting(4), :lasting(5)]
}

test "a seahorse that's alone would rather have even its last choice" {
  expect outcomes([[2, 1], [0, 2], [1, 0]], [(0, 1)]) == [:broken, :broken, :alone]
  expect outcomes([[1, 2], [0, 2], [1, 0]], [(0, 1)]) == [:lasting(2), :lasting(2), :alone]
}

test "outcomes agree with a plain model" (players: PlayerCount, seed: u64)
    with Random = FakeRandom { seed } {
  var rng = random.new(seed), seats: List<Seat> = List.filled_by(players, seat => seat)
  dealt = Deal(players)
  rng.shuffle(edit seats)
  pairs = List.filled_by(players / 2, i => (seats[2 * i], seats[2 * i + 1]))

  // How far down its ranking each seahorse has had to go.
  var regrets = List.filled(players, 99)
  for (a, b) in pairs {
    regrets[a] = dealt.place(a, b)
    regrets[b] = dealt.place(b, a)
  }

  var expected = List.filled(players, Outcome.alone)
  for (a, b) in pairs {
    breaks = [a, b].any(seat => seats.any(outsider => {
      outsider != a
        and outsider != b
        and dealt.place(seat, outsider) < regrets[seat]
        and dealt.place(outsider, seat) < regrets[outsider]
    }))

    for seat in [a, b] {
      expected[seat] = if breaks { :broken } else { :lasting(players - 1 - regrets[seat]) }
    }
  }

  expect outcomes(dealt.rankings, pairs) == expected
}
