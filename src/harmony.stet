// Finds a harmony, which is a way for everyone to link so that no pair breaks. Some rankings have
// none, and a game on those would be lost for somebody however well it was played.
import ./deal { Deal, PlayerCount, Seat, are_complete }
import ./links { Links }
import ./verdict

// Deals until the rankings have a harmony, which most do.
pub fn fair_deal(players: PlayerCount) -> Deal {
  claim result.rankings.size == players
  claim find(result.rankings) is not none

  loop {
    dealt = Deal(players)
    if find(dealt.rankings) is not none { return dealt }
  }
}

// Tries every pairing. Ten players have only 945.
pub fn find(rankings: [List<Seat>]) -> Links? {
  proved require are_complete(rankings)

  // A search that stopped early would tell anyone who timed it roughly where the harmony is.
  claim if succeeds { breaks_no_pair.calls.size == pairings(rankings.size) }

  nobody_linked = Links(rankings.size)
  complete(rankings, nobody_linked, nobody_linked.loose_seats())
}

// How many ways there are to pair off this many seats, leaving one out if they're odd.
spec fn pairings(seats: Int) -> Int {
  if seats < 2 { return 1 }
  (seats - 1) * pairings(seats - 2) + if seats % 2 == 1 { pairings(seats - 1) } else { 0 }
}

fn complete(rankings: [List<Seat>], linked: Links, unplaced: [Seat]) -> Links? {
  proved require are_complete(rankings)
  proved require unplaced.all_distinct(seat => seat)
  decreases unplaced.size

  claim if succeeds { breaks_no_pair.calls.size == pairings(unplaced.size) }

  if unplaced.size < 2 {
    return if breaks_no_pair(rankings, linked) { copy linked } else { none }
  }

  first = unplaced[0]
  for partner in unplaced[1..] {
    var next = copy linked
    next.link(first, partner)
    rest = unplaced[1..].filter(seat => seat != partner)

    // allow(deep-input): each level places at least one of ten players
    if complete(rankings, next, rest) is some(found) { return found }
  }

  // With an odd number, `first` may be the one who's left alone.
  if unplaced.size % 2 == 1 { complete(rankings, linked, unplaced[1..]) } else { none }
}

fn breaks_no_pair(rankings: [List<Seat>], linked: Links) -> Bool {
  proved require are_complete(rankings)

  for seat in 0..rankings.size {
    if verdict.outcome(rankings, linked, seat) is :broken { return false }
  }

  true
}

test "three who chase each other in a ring have no harmony" {
  expect find([[1, 2, 3], [2, 0, 3], [0, 1, 3], [0, 1, 2]]) is none
  expect find([[1, 2], [2, 0], [0, 1]]) is none
}

test "any seat may be the one that's left alone" {
  expect find([[1, 2], [2, 0], [1, 0]])?.partners == [none, 2, 1]
  expect find([[2, 1], [2, 0], [0, 1]])?.partners == [2, none, 0]
  expect find([[1, 2], [0, 2], [0, 1]])?.partners == [1, 0, none]
}
