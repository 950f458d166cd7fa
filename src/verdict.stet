// Decides which pairs last, and what they score. All pairs are judged against the links as they
// were made, so one break-up never causes another.
import ./deal { Seat, are_complete }
import ./links { Links }

pub type Outcome = alone | broken | lasting(points: Int)

// `other` comes in the ranking before the partner does, if there is one.
spec fn prefers(ranking: [Seat], other: Seat, partner: Seat?) -> Bool {
  any place in 0..ranking.size {
    ranking[place] == other and every earlier in 0..=place { ranking[earlier] != partner }
  }
}

// Two seahorses each prefer the other to what they have.
pub spec fn would_elope(rankings: [List<Seat>], links: Links, a: Seat, b: Seat) -> Bool {
  prefers(rankings[a], b, links.partners[a]) and prefers(rankings[b], a, links.partners[b])
}

fn would_rather_have(ranking: [Seat], other: Seat, partner: Seat?) -> Bool {
  claim result == prefers(ranking, other, partner)

  for seat in ranking {
    if seat == partner { return false }
    if seat == other { return true }
  }

  false
}

pub fn are_drawn_together(rankings: [List<Seat>], links: Links, a: Seat, b: Seat) -> Bool {
  require links.partners.size == rankings.size, a < rankings.size, b < rankings.size

  claim result == would_elope(rankings, links, a, b)

  would_rather_have(rankings[a], b, links.partners[a])
    and would_rather_have(rankings[b], a, links.partners[b])
}

fn is_tempted(rankings: [List<Seat>], links: Links, seat: Seat) -> Bool {
  require links.partners.size == rankings.size, seat < rankings.size
  proved require are_complete(rankings)

  claim result == any other in 0..rankings.size { would_elope(rankings, links, seat, other) }

  // Going by seat would make the time that this takes depend on where the tempter sits.
  for other in rankings[seat] {
    if are_drawn_together(rankings, links, seat, other) { return true }
  }

  false
}

// A lasting pair earns 1 point for a last choice, and 1 more for each place above that.
pub fn outcome(rankings: [List<Seat>], links: Links, seat: Seat) -> Outcome {
  require links.partners.size == rankings.size, seat < rankings.size
  proved require are_complete(rankings)

  // Every seahorse gets a verdict, so the claims below leave no case out.
  claim never panics
  claim (result is :alone) == (links.partners[seat] is none)

  // A pair breaks exactly when one of them and an outsider each prefer the other.
  claim if links.partners[seat] is some(partner) {
    (result is :broken) == any outsider in 0..rankings.size {
      would_elope(rankings, links, seat, outsider)
        or would_elope(rankings, links, partner, outsider)
    }
  }

  claim if result is :lasting(points) {
    1 <= points <= rankings[seat].size
      and rankings[seat][rankings[seat].size - points] == links.partners[seat]
  }

  partner = links.partners[seat] else return :alone
  if is_tempted(rankings, links, seat) or is_tempted(rankings, links, partner) { return :broken }

  place = rankings[seat].find(partner) else panic("a ranking has every other seat")
  :lasting(rankings[seat].size - place)
}

pub fn all_outcomes(rankings: [List<Seat>], links: Links) -> List<Outcome> {
  require links.partners.size == rankings.size
  proved require are_complete(rankings)

  claim result.size == rankings.size
  claim every seat, judged in result { judged == outcome(rankings, links, seat) }

  List.filled_by(rankings.size, seat => outcome(rankings, links, seat))
}

pub fn Outcome.points(self) -> Int {
  claim result == if self is :lasting(points) { points } else { 0 }

  match self {
    :lasting(points) => points
    :alone | :broken => 0
  }
}

// Nobody walks away with points while their partner gets none.
pub proof fn partners_share_their_fate(rankings: [List<Seat>], links: Links, a: Seat, b: Seat) {
  require links.partners.size == rankings.size, a < rankings.size, links.partners[a] == b
  require are_complete(rankings)

  claim (outcome(rankings, links, a).points() > 0) == (outcome(rankings, links, b).points() > 0)
}

// Whatever the others do, they can't part two who are each other's first choice.
pub proof fn first_choices_last(rankings: [List<Seat>], links: Links, a: Seat, b: Seat) {
  require links.partners.size == rankings.size, a < rankings.size, links.partners[a] == b
  require are_complete(rankings)
  require rankings[a].first() == b, rankings[b].first() == a

  claim outcome(rankings, links, a) is :lasting(_)
}
