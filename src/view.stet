// What one player may know about a game. Until the game is over, all that a player is told comes
// from their View, so a secret that isn't here can't leak.
part view_proofs

import ./deal { Deal, Seat }
import ./game { Choice, Game, Step, Turn }
import ./seahorse { Look, Taste, Trait }

// What a dancer feels of where its partner ranks it.
pub type Glow = bright | warm | pale

// One part of a taste. `priority` is 0 for the dearest wish.
pub data Wish { priority: Size, wanted: Text }

// `wishes` are those that this seahorse has shown in dances, with the dearest first. `glow` is
// known once it has danced with the viewer.
pub data Other {
  seat: Seat,
  look: Look,
  wishes: List<Wish>,
  glow: Glow?,
  partner: Seat?,
  reaches_for_viewer: Int,
  has_ignored_viewer: Bool,  // The viewer has reached for it, and they didn't link.
}

// `others` is in the order of the viewer's ranking, and `choice` is the viewer's own in this turn.
pub data View {
  seat: Seat,
  look: Look,
  wishes: List<Wish>,
  partner: Seat?,
  choice: Choice?,
  others: List<Other>,
  turn: Turn,
  steps: List<Step>,
  adrift: List<Seat>,
}

pub fn of(played: Game, seat: Seat) -> View {
  require seat < played.players()

  claim never panics

  View {
    seat,
    look: played.deal.looks[seat],
    wishes: wishes_for(played.deal.tastes[seat], Trait.all),
    partner: played.links.partners[seat],
    choice: played.choice_of(seat),
    others: played.deal.rankings[seat].map(other => see_other(played, seat, other)),
    turn: played.turn,
    steps: played.steps,
    adrift: played.adrift,
  }
}

fn see_other(played: Game, viewer: Seat, seat: Seat) -> Other {
  steps = played.steps.filter(step => step.dancer == seat)
  have_danced = steps.any(step => step.partner == viewer)
  Other {
    seat,
    look: played.deal.looks[seat],
    wishes: wishes_for(played.deal.tastes[seat], steps.map(step => step.dance.shows)),
    glow: if have_danced { glow_at(played.deal.place(seat, viewer)) } else { none },
    partner: played.links.partners[seat],
    reaches_for_viewer: played.times_reached(seat, viewer),
    has_ignored_viewer: played.times_reached(viewer, seat) > 0
      and played.links.partners[seat] != viewer,
  }
}

fn wishes_for(taste: Taste, shown: [Trait]) -> List<Wish> {
  var wishes = List<Wish>()
  for priority, part in taste.priorities {
    if shown.has(part) {
      wishes.push(Wish { priority, wanted: taste.ideal.describe(part) })
    }
  }

  wishes
}

table glow_at(place: Size) -> Glow {
  0..=1 => :bright
  2..=3 => :warm
  else  => :pale
}

pub fn View.other(self, seat: Seat) -> read Other {
  @others.first_where(other => other.seat == seat) else panic("a ranking has every other seat")
}

pub fn View.partner_of(self, seat: Seat) -> Seat? {
  if seat == @seat { @partner } else { @other(seat).partner }
}

pub fn View.steps_on(self, morning: Int) -> List<Step> {
  @steps.filter(step => step.morning == morning)
}
