// Wild seahorses fill the seats that no person takes. They decide from a View, so they know no more
// than a person would.
import random
import ./command { Name }
import ./game { Choice, Dance }
import ./view { Other, View }

// There are enough for a full game, whichever of them people have taken.
pub const names: List<Name> = [
  "bubbles", "dulse", "fin", "kip", "minnow", "nori", "pearl", "ripple", "shelly", "wrack",
]

pub fn choose(seen: View, edit rng: random.Rng) -> Choice {
  match seen.turn {
    :morning(morning) => invite(seen, morning, edit rng)
    :wave(_) => reach(seen, edit rng)
    :over => :rest
  }
}

// Invites favorites that it hasn't danced with yet, and looks further down its ranking each day.
fn invite(seen: View, morning: Int, edit rng: random.Rng) -> Choice {
  strangers = seen.others.filter(other => other.glow is none).map(other => other.seat)
  count = game.max_guests(seen.others.size + 1)
  guests = rng.sample(strangers.first_items(count + morning - 1), count)
  :invite(guests, rng.choice(Dance.all) else panic("there are dances"))
}

// Reaches for the best that seems willing. A little chance keeps two from missing each other in
// every wave.
fn reach(seen: View, edit rng: random.Rng) -> Choice {
  var doubts = List<(Int, Other)>()
  for place, other in seen.others {
    if other.partner is none {
      doubts.push((place + doubt_about(other) + rng.below(2), other))
    }
  }

  (_, best) = doubts.min_by(((doubt, _)) => doubt) else return :rest
  :reach(best.seat)
}

// Returns how unlikely `other` seems to reach back, as a number of places in the ranking.
fn doubt_about(other: Other) -> Int {
  from_dancing = match other.glow {
    some(:bright) => 0
    some(:warm) => 1
    none => 3
    some(:pale) => 4
  }

  if other.reaches_for_viewer > 0 { return from_dancing - 2 }
  if other.has_ignored_viewer { from_dancing + 2 } else { from_dancing }
}
