// Proves that a View holds none of another player's secrets.
part of view

// Two games that agree on just these look the same to the viewer. They may differ in the others'
// tastes and rankings, in all that the others have chosen this turn, and in reaches between them.
pub proof fn shows_no_secret(a: Game, b: Game, viewer: Seat) {
  require viewer < a.players(), look_alike(a, b, viewer)

  claim of(a, viewer) == of(b, viewer)

  prove every other in a.deal.rankings[viewer] {
    see_other(a, viewer, other) == see_other(b, viewer, other)
  } by {
    same_other(a, b, viewer, other)
  }
}

pub spec fn look_alike(a: Game, b: Game, viewer: Seat) -> Bool {
  // What the whole reef sees.
  a.deal.looks == b.deal.looks
    and a.turn == b.turn
    and a.steps == b.steps
    and a.links == b.links
    and a.adrift == b.adrift
    // The viewer's own secrets.
    and a.deal.rankings.get(viewer) == b.deal.rankings.get(viewer)
    and a.deal.tastes.get(viewer) == b.deal.tastes.get(viewer)
    and viewer < a.players()
    and viewer < b.players()
    and a.choice_of(viewer) == b.choice_of(viewer)
    // What the dances have shown.
    and (every step in a.steps { shows_the_same(a.deal, b.deal, step, viewer) })
    // The reaches that the viewer has felt or made.
    and every other in 0..a.players() {
      a.times_reached(other, viewer) == b.times_reached(other, viewer)
        and a.times_reached(viewer, other) == b.times_reached(viewer, other)
    }
}

// A dance shows everyone one wish, and shows the partner a glow.
spec fn shows_the_same(a: Deal, b: Deal, step: Step, viewer: Seat) -> Bool {
  if step.dancer >= a.rankings.size or step.dancer >= b.rankings.size { return true }

  is_same_wish(a.tastes[step.dancer], b.tastes[step.dancer], step.dance.shows)
    and (step.partner != viewer
      or glow_for(a.rankings[step.dancer], viewer) == glow_for(b.rankings[step.dancer], viewer))
}

spec fn is_same_wish(a: Taste, b: Taste, part: Trait) -> Bool {
  is_same_ideal = match part {
    :color => a.ideal.color == b.ideal.color
    :rhythm => a.ideal.rhythm == b.ideal.rhythm
    :perch => a.ideal.perch == b.ideal.perch
  }

  is_same_ideal and every at in 0..3 { (a.priorities[at] == part) == (b.priorities[at] == part) }
}

spec fn glow_for(ranking: [Seat], partner: Seat) -> Glow {
  if ranking.get(0) == partner or ranking.get(1) == partner { return :bright }
  if ranking.get(2) == partner or ranking.get(3) == partner { :warm } else { :pale }
}

proof fn same_other(a: Game, b: Game, viewer: Seat, seat: Seat) {
  require viewer < a.players(), seat < a.players(), seat != viewer, look_alike(a, b, viewer)

  claim see_other(a, viewer, seat) == see_other(b, viewer, seat)

  steps = a.steps.filter(step => step.dancer == seat)
  shown = steps.map(step => step.dance.shows)
  prove every part in shown { is_same_wish(a.deal.tastes[seat], b.deal.tastes[seat], part) }
  same_wishes(a.deal.tastes[seat], b.deal.tastes[seat], shown)
  glow_follows_place(a.deal, seat, viewer)
  glow_follows_place(b.deal, seat, viewer)
}

proof fn glow_follows_place(dealt: Deal, seat: Seat, viewer: Seat) {
  require viewer < dealt.rankings.size, seat < dealt.rankings.size, seat != viewer

  claim glow_at(dealt.place(seat, viewer)) == glow_for(dealt.rankings[seat], viewer)
}

proof fn same_wishes(a: Taste, b: Taste, shown: [Trait]) {
  require shown.size <= 1 << 48, every part in shown { is_same_wish(a, b, part) }

  claim wishes_for(a, shown) == wishes_for(b, shown)
}
