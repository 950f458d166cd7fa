// The rules of one game. In each turn everyone chooses in secret, and `end_turn` then plays all the
// choices together, so it doesn't matter who types fastest.
part game_proofs

import ./deal { Deal, Seat }
import ./links { Links, at_most_one_is_loose, keeps_links }
import ./seahorse { Trait }
import ./view

pub const dance_mornings = 3
pub const waves = 4  // The last morning has this many tries at linking.

// How many each player may invite in a morning. With more, a small reef would keep no secrets.
pub fn max_guests(players: Size) -> Size {
  if players <= 8 { 2 } else { 3 }
}

// Each dance shows the dancer's wish for one trait.
pub table Dance | shows: Trait {
  flash         | :color
  sway          | :rhythm
  circle        | :perch
}

// Mornings and waves are counted from 1.
pub type Turn = morning(Int) | wave(Int) | over

// The most turns that a game can still take, counting this one.
pub spec fn turns_left(turn: Turn) -> Int {
  match turn {
    :morning(morning) => dance_mornings - morning + 1 + waves
    :wave(wave) => waves - wave + 1
    :over => 0
  }
}

pub type Choice = rest | invite(guests: List<Seat>, dance: Dance) | reach(Seat)

pub type Foul = not_now | no_such_seat | own_seat | too_many_guests | already_linked | taken

// One side of a dance. The partner has a Step of its own.
pub data Step { morning: Int, dancer: Seat, partner: Seat, dance: Dance }

// One seahorse reached for the tail of another, in a wave that has been played.
data Reach { from: Seat, to: Seat }

pub type Game {
  pub readonly deal: Deal,
  pub readonly turn: Turn = :morning(1),
  pub readonly steps: List<Step> = [],
  pub readonly links: Links,
  pub readonly adrift: List<Seat> = [],  // those who were still loose after the last wave
  reaches: List<Reach> = [],
  choices: List<Choice?>,
}
  // Rankings never change after the deal.
  claim every method { @deal == old @deal }
  // A link is for good.
  claim every method { keeps_links(old @links, @links) }
  // By the end everyone has linked tails, but for an odd one out.
  claim if @turn is :over { at_most_one_is_loose(@links) }
  // Only `end_turn` moves the game on, and nothing takes it back.
  claim every method except [end_turn] { @turn == old @turn }
  // No dance is forgotten, and only `end_turn` adds any.
  claim every method { (old @steps).is_prefix_of(@steps) }
  claim every method except [end_turn] { @steps == old @steps }
  claim if @turn is :morning(morning) { 1 <= morning <= dance_mornings }
  claim if @turn is :wave(wave) { 1 <= wave <= waves }
  claim @choices.size == @deal.rankings.size
  claim reaches_are_playable(@choices, @links)

// Each reach is for a real seat, by one who is loose.
spec fn reaches_are_playable(choices: [Choice?], linked: Links) -> Bool {
  choices.size == linked.partners.size and every seat, choice in choices {
    if choice is some(:reach(other)) { other < choices.size and linked.partners[seat] is none }
  }
}

pub fn Game.new(take dealt: Deal) -> Game {
  claim result.deal == old dealt and result.turn == :morning(1)
  claim every seat in 0..result.players() { result.is_waiting_for(seat) }

  players = dealt.rankings.size
  Game { deal: dealt, links: Links(players), choices: List.filled(players, none) }
}

pub fn Game.players(self) -> Size { @choices.size }

pub fn Game.is_waiting_for(self, seat: Seat) -> Bool {
  require seat < @players()

  claim never panics

  // The game waits for just those who may still move in this turn, and haven't.
  claim result == (is_allowed(self, seat, :rest) and @choices[seat] is none)

  @turn is not :over and @links.is_loose(seat) and @choices[seat] is none
}

// What this seat has chosen in this turn. It's a secret from every other seat.
pub fn Game.choice_of(self, seat: Seat) -> Choice? {
  require seat < @players()

  @choices[seat]
}

pub fn Game.times_reached(self, from: Seat, to: Seat) -> Int {
  @reaches.count(reach => reach == Reach { from, to })
}

// Records a choice, in place of any that this seat has already made in this turn.
pub fn Game.choose(edit self, seat: Seat, take choice: Choice) {
  // A choice is refused exactly when the rules forbid it.
  claim succeeds == is_allowed(old self, seat, old choice)
  claim if succeeds { @choices[seat] == old choice }
  claim @links == old @links
  claim every other, chosen in old @choices {
    if other != seat or fails { @choices[other] == chosen }
  }

  if @foul_in(seat, choice) is some(foul) { fail foul }
  @choices[seat] = choice
}

spec fn is_allowed(played: Game, seat: Seat, choice: Choice) -> Bool {
  partners = played.links.partners
  seat < partners.size and partners[seat] is none and match choice {
    :rest => played.turn is not :over
    :invite(guests, _) => played.turn is :morning(_)
      and guests.size <= (if partners.size >= 9 { 3 } else { 2 })
      and guests.all(guest => guest < partners.size and guest != seat)
    :reach(other) => played.turn is :wave(_)
      and other < partners.size
      and other != seat
      and partners[other] is none
  }
}

fn Game.foul_in(self, seat: Seat, choice: Choice) -> Foul? {
  if @turn is :over { return :not_now }
  if not @links.is_loose(seat) { return :already_linked }
  match choice {
    :rest => none
    :invite(guests, _) => {
      if @turn is not :morning(_) { return :not_now }
      if guests.size > max_guests(@players()) { return :too_many_guests }
      if guests.any(guest => guest >= @players()) { return :no_such_seat }
      if guests.has(seat) { :own_seat } else { none }
    }
    :reach(other) => {
      if @turn is not :wave(_) { return :not_now }
      if other >= @players() { return :no_such_seat }
      if other == seat { return :own_seat }
      if @links.is_loose(other) { none } else { :taken }
    }
  }
}

// Plays the turn. Anyone who hasn't chosen rests.
pub fn Game.end_turn(edit self) {
  // Whatever was chosen, or wasn't, the turn ends.
  claim never panics
  claim terminates

  // The game moves on. No turn is skipped, unless the waves end early because two or fewer are
  // loose.
  claim if @turn is :over {
    (old @turn) is not :morning(_) and (turns_left(old @turn) <= 1 or @adrift.size <= 2)
  } else {
    turns_left(@turn) == turns_left(old @turn) - 1
  }

  // No choice is carried into the next turn.
  claim @turn is :over or every choice in @choices { choice is none }

  // Two dance on a morning exactly when they invite each other, each with the dance that they
  // chose.
  claim if (old @turn) is :morning(morning) {
    are_the_dances(@steps[(old @steps).size..], morning, old @choices)
  } else {
    @steps == old @steps
  }

  // A reach is recorded once, in its own wave, as being for the seahorse that it was for.
  claim every from in 0..@players() {
    every to in 0..@players() {
      @times_reached(from, to)
        == (old self).times_reached(from, to)
          + Int((old @turn) is :wave(_) and (old @choices)[from] == :reach(to))
    }
  }

  // The waves go on while more than two are loose. A reach that misses has no say in that, or in
  // who is linked.
  claim if (old @turn) is :wave(wave) {
    met = partners_after(old @links, old @choices)
    if wave < waves and met.count(partner => partner is none) > 2 {
      @turn == :wave(wave + 1) and @links.partners == met and @adrift == old @adrift
    } else {
      @turn is :over
    }
  }

  // Until the current comes, nobody is linked to a partner they didn't reach for.
  claim every seat, partner in @links.partners {
    if partner is some(other) and (old @links).partners[seat] is none {
      (old @choices)[seat] == :reach(other) or (@turn is :over and @adrift.has(seat))
    }
  }

  // Two who reach for each other are always linked. Like the claim above, this covers the game's
  // final wave, which the one about `met` leaves out.
  claim every seat, choice in old @choices {
    if (old @turn) is :wave(_) and choice is some(:reach(other)) and seat < other {
      if (old @choices).get(other) == some(:reach(seat)) { @links.partners[seat] == other }
    }
  }

  match @turn {
    :morning(morning) => {
      @steps.append(dance_steps(morning, @choices))
      @turn = if morning < dance_mornings { :morning(morning + 1) } else { :wave(1) }
    }
    :wave(wave) => {
      for from, choice in @choices {
        invariant every seat in 0..@players() {
          every to in 0..@players() {
            @times_reached(seat, to)
              == (old self).times_reached(seat, to)
                + Int(seat < from and @choices[seat] == :reach(to))
          }
        }

        if choice is some(:reach(to)) { @reaches.push(Reach { from, to }) }
      }

      link_those_who_meet(edit @links, @choices)

      // Two who are left have no choice to make.
      loose = @links.loose_seats()
      if wave < waves and loose.size > 2 {
        @turn = :wave(wave + 1)
      } else {
        @adrift = loose
        @links.link_the_rest()
        @turn = :over
      }
    }
    :over => return
  }

  @choices = List.filled(@choices.size, none)
}

// Any game is over within seven turns.
pub proof fn ends_within_seven_turns(played: Game) {
  claim 0 <= turns_left(played.turn) <= 7
  claim (turns_left(played.turn) == 0) == (played.turn is :over)
}

spec fn invites(choices: [Choice?], host: Seat, guest: Seat) -> Bool {
  host < choices.size and choices[host] is some(:invite(guests, _)) and guests.has(guest)
}

// `steps` has one step for each invitation that was returned, and no others. They're in the order
// of the seats, so their order gives nothing away.
spec fn are_the_dances(steps: [Step], morning: Int, choices: [Choice?]) -> Bool {
  steps.all_distinct(step => step)
    and steps.strictly_sorted((a, b) => comes_before(a, b))
    and every step: Step { steps.has(step) == is_danced(step, morning, choices) }
}

spec fn comes_before(a: Step, b: Step) -> Bool {
  a.dancer < b.dancer or (a.dancer == b.dancer and a.partner < b.partner)
}

spec fn is_danced(step: Step, morning: Int, choices: [Choice?]) -> Bool {
  step.morning == morning
    and invites(choices, step.dancer, step.partner)
    and invites(choices, step.partner, step.dancer)
    and choices[step.dancer] is some(:invite(_, dance))
    and step.dance == dance
}

// Returns the dances, which are all that's kept of a morning's invitations.
fn dance_steps(morning: Int, choices: [Choice?]) -> List<Step> {
  // An invitation that wasn't returned leaves no trace.
  claim are_the_dances(result, morning, choices)

  var steps = List<Step>()
  for dancer, choice in choices {
    invariant steps.strictly_sorted((a, b) => comes_before(a, b))

    // So far, these are exactly the steps of the dancers in earlier seats.
    invariant every step: Step {
      steps.has(step) == (is_danced(step, morning, choices) and step.dancer < dancer)
    }

    some(:invite(guests, dance)) = choice else continue
    for partner, answer in choices {
      invariant every step: Step {
        steps.has(step)
          == (is_danced(step, morning, choices)
            and (step.dancer < dancer or (step.dancer == dancer and step.partner < partner)))
      }

      if guests.has(partner) and answer is some(:invite(invited, _)) and invited.has(dancer) {
        steps.push(Step { morning, dancer, partner, dance })
      }
    }
  }

  steps
}

spec fn tails_meet(choices: [Choice?], a: Seat, b: Seat) -> Bool {
  a != b and choices.get(a) == some(:reach(b)) and choices.get(b) == some(:reach(a))
}

// Everyone's partner once the tails that meet have linked.
spec fn partners_after(linked: Links, choices: [Choice?]) -> [Seat?] {
  range_list(0, linked.partners.size).map(seat => {
    if choices.get(seat) is some(some(:reach(other))) and tails_meet(choices, seat, other) {
      some(other)
    } else {
      linked.partners[seat]
    }
  })
}

fn link_those_who_meet(edit linked: Links, choices: [Choice?]) {
  require choices.size == linked.partners.size
  proved require reaches_are_playable(choices, linked)

  claim never panics
  claim linked.partners == partners_after(old linked, choices)

  for seat, choice in choices {
    // Tails that meet are linked when the loop reaches the earlier of their seats.
    invariant linked.partners.size == choices.size and every held, partner in linked.partners {
      if choices[held] is some(:reach(other)) and tails_meet(choices, held, other) {
        partner == if min(held, other) < seat { some(other) } else { none }
      } else {
        partner == (old linked).partners[held]
      }
    }

    if choice is some(:reach(other)) and seat < other and choices[other] == :reach(seat) {
      linked.link(seat, other)
    }
  }
}
