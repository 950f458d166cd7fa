// Who has linked tails with whom.
import ./deal { Seat }

pub type Links { pub readonly partners: List<Seat?> }
  // Nobody is linked to more than one partner: whoever holds my tail is the one whose tail I hold.
  claim every seat, partner in @partners {
    if partner is some(other) {
      other < @partners.size and other != seat and @partners[other] == seat
    }
  }
  // A link is for good.
  claim every method { keeps_links(old self, self) }

pub spec fn keeps_links(before: Links, after: Links) -> Bool {
  after.partners.size == before.partners.size and every seat, partner in before.partners {
    if partner is not none { after.partners[seat] == partner }
  }
}

pub spec fn at_most_one_is_loose(links: Links) -> Bool {
  every b in 0..links.partners.size {
    every a in 0..b {
      links.partners[a] is not none or links.partners[b] is not none
    }
  }
}

pub fn Links.new(players: Size) -> Links {
  claim result.partners.size == players
  claim every partner in result.partners { partner is none }

  Links { partners: List.filled(players, none) }
}

pub fn Links.is_loose(self, seat: Seat) -> Bool { @partners[seat] is none }

pub fn Links.loose_seats(self) -> List<Seat> {
  claim every seat, partner in @partners { result.has(seat) == (partner is none) }
  claim result.size == @partners.count(partner => partner is none)

  var seats = List<Seat>()
  for seat in 0..@partners.size {
    if @is_loose(seat) { seats.push(seat) }
  }

  seats
}

pub fn Links.link(edit self, a: Seat, b: Seat) {
  require a < @partners.size, b < @partners.size, a != b, @is_loose(a), @is_loose(b)

  claim @partners[a] == b and @partners[b] == a
  claim every seat, partner in old @partners {
    if seat != a and seat != b { @partners[seat] == partner }
  }

  @partners[a] = b
  @partners[b] = a
}

// Pairs off the loose seahorses in the order of their seats. If they're odd, the last stays alone.
pub fn Links.link_the_rest(edit self) {
  claim at_most_one_is_loose(self)

  var waiting: Seat? = none
  for seat in 0..@partners.size {
    invariant every earlier in 0..seat { @partners[earlier] is not none or waiting == earlier }

    if not @is_loose(seat) { continue }
    if waiting.take() is some(other) { @link(other, seat) } else { waiting = seat }
  }
}

test "a link takes both seahorses off the loose list" {
  var links = Links(5)
  links.link(3, 1)
  expect links.partners == [none, 3, none, 1, none]
  expect links.loose_seats() == [0, 2, 4]
}
