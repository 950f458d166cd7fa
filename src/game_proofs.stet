// Proves that a choice which isn't returned stays secret. Nothing calls this code.
part of game

// Until its turn ends, a choice changes nothing but the record of choices, and who is waited for
// doesn't depend on what was chosen. So resting looks the same as inviting.
pub fn choices_look_alike(
  played: Game,
  seat: Seat,
  first: Choice,
  second: Choice,
) -> ProofOnly<Bool> fails nothing {
  claim result

  var a = copy played, b = copy played
  a.choose(seat, first) catch _ { return proof_only(true) }
  b.choose(seat, second) catch _ { return proof_only(true) }
  proof_only(
    differ_only_in_choices(a, played)
      and differ_only_in_choices(b, played)
      and every other in 0..a.players() { a.is_waiting_for(other) == b.is_waiting_for(other) }
  )
}

// A choice changes nobody else's view, and shows the chooser nothing but that choice. One that's
// refused changes no view.
pub fn a_choice_changes_no_other_view(
  played: Game,
  seat: Seat,
  choice: Choice,
  viewer: Seat,
) -> ProofOnly<Bool> fails nothing {
  require viewer < played.players()

  claim result

  var after = copy played, expected = view.of(played, viewer)
  {
    after.choose(seat, choice)
    if viewer == seat { expected.choice = choice }
  } catch _ {}

  proof_only(view.of(after, viewer) == expected)
}

// Once a morning is over, the game is just the same whichever invitations weren't returned, and
// whichever dance was chosen by those who didn't dance.
pub fn unreturned_invitations_vanish(edit a: Game, edit b: Game) -> ProofOnly<Bool> {
  proved require differ_only_in_choices(a, b)
  proved require a.turn is :morning(morning) and every step: Step {
    is_danced(step, morning, a.choices) == is_danced(step, morning, b.choices)
  }

  claim result

  spec danced = a.steps.size
  a.end_turn()
  b.end_turn()
  proof same_members_sorted(a.steps[danced..], b.steps[danced..], (x, y) => comes_before(x, y))
  proof_only(a == b)
}

spec fn differ_only_in_choices(a: Game, b: Game) -> Bool {
  a.deal == b.deal
    and a.turn == b.turn
    and a.steps == b.steps
    and a.links == b.links
    and a.adrift == b.adrift
    and a.reaches == b.reaches
}
