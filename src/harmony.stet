// Finds a harmony, which is a way for everyone to link so that no pair breaks. Some rankings have
// none, and a game on those would be lost for somebody however well it was played.
import ./deal { Deal, PlayerCount, Seat, are_complete }
import ./links { Links }
import ./verdict

// Deals until the rankings have a harmony, which most do.
pub fn fair_deal(players: PlayerCount) -> Deal {
  claim result.rankings.size == players
  claim find(result.rankings) is not none

  loop {
    dealt = Deal(players)
    if find(dealt.rankings) is not none { return dealt }
  }
}

// Tries every pairing. Ten players have only 945.
pub fn find(rankings: [List<Seat>]) -> Links? {
  proved require are_complete(rankings)

  claim if result is some(found) { is_harmony(rankings, found) }

  // A search that stopped early would tell anyone who timed it roughly where the harmony is.
  claim if succeeds { breaks_no_pair.calls.size == pairings(rankings.size) }

  nobody_linked = Links(rankings.size)
  complete(rankings, nobody_linked, nobody_linked.loose_seats()).first()
}

// Nobody who has a partner would leave it for someone who would have them.
spec fn is_harmony(rankings: [List<Seat>], linked: Links) -> Bool {
  every seat in 0..rankings.size {
    linked.partners.size == rankings.size and every other in 0..rankings.size {
      linked.partners[seat] is none or not verdict.would_elope(rankings, linked, seat, other)
    }
  }
}

// How many ways there are to pair off this many seats, leaving one out if they're odd.
spec fn pairings(seats: Int) -> Int {
  if seats < 2 { return 1 }
  (seats - 1) * pairings(seats - 2) + if seats % 2 == 1 { pairings(seats - 1) } else { 0 }
}

// Returns every harmony that can be made from `linked` by pairing off `unplaced`.
fn complete(rankings: [List<Seat>], linked: Links, unplaced: [Seat]) -> List<Links> {
  proved require are_complete(rankings)
  decreases unplaced.size

  claim if succeeds { breaks_no_pair.calls.size == pairings(unplaced.size) }
  claim every found in result { is_harmony(rankings, found) }

  if unplaced.size < 2 {
    return if breaks_no_pair(rankings, linked) { [copy linked] } else { [] }
  }

  first = unplaced[0]
  others = unplaced[1..]
  var found = List<Links>()
  for at, partner in others {
    invariant breaks_no_pair.calls.size == at * pairings(unplaced.size - 2)

    var next = copy linked
    next.link(first, partner)

    // allow(deep-input): each level places at least one of ten players
    found.append(complete(rankings, next, others[..at] + others[at + 1..]))
  }

  // With an odd number, `first` may be the one who's left alone.
  if unplaced.size % 2 == 1 { found.append(complete(rankings, linked, others)) }
  found
}

fn breaks_no_pair(rankings: [List<Seat>], linked: Links) -> Bool {
  proved require are_complete(rankings)

  claim if result { is_harmony(rankings, linked) }

  for seat in 0..rankings.size {
    if verdict.outcome(rankings, linked, seat) is :broken { return false }
  }

  true
}

test "three who chase each other in a ring have no harmony" {
  expect find([[1, 2, 3], [2, 0, 3], [0, 1, 3], [0, 1, 2]]) is none
  expect find([[1, 2], [2, 0], [0, 1]]) is none
}

test "any seat may be the one that's left alone" {
  expect find([[1, 2], [2, 0], [1, 0]])?.partners == [none, 2, 1]
  expect find([[2, 1], [2, 0], [0, 1]])?.partners == [2, none, 0]
  expect find([[1, 2], [0, 2], [0, 1]])?.partners == [1, 0, none]
}
