import clock { FakeRandom }

test "in a fair deal, everyone can score but an odd one out" (players: PlayerCount, seed: u64)
    with Random = FakeRandom { seed } {
  dealt = fair_deal(players)
  found = find(dealt.rankings) else panic("the deal has no harmony")
  points = List.filled_by(players, seat => verdict.outcome(dealt.rankings, found, seat).points())
  expect points.count(each => each == 0) == players % 2
}
