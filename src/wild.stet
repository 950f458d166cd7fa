// Wild seahorses fill the seats that no person takes. They decide from a View, so they know no more
// than a person would.
import random
import ./command { Name }
import ./deal { max_players }
import ./game { Choice, Dance }
import ./view { Other, View }

// There are enough for a full game, whichever of them people have taken.
const names: List<Name> = [
  "bubbles", "dulse", "fin", "kip", "minnow", "nori", "pearl", "ripple", "shelly", "wrack",
]

// Returns names for `count` wild seahorses, all different and none of them `taken`.
pub fn pick_names(taken: [Name], count: Size, edit rng: random.Rng) -> List<Name> {
  require taken.size + count <= max_players

  claim result.size == count and result.all_distinct(name => name)
  claim every name in result { not taken.has(name) }

  unused = names.filter(name => not taken.has(name))
  prove names.all_distinct(name => name)
  prove unused.all_distinct(name => name)
  proof pigeonhole(names.filter(name => taken.has(name)), name => name, taken)
  prove names.size == max_players
  prove names.count(name => taken.has(name)) + names.count(name => not taken.has(name))
    == names.size
  prove unused.size >= count
  rng.sample(unused, count)
}

pub fn choose(seen: View, edit rng: random.Rng) -> Choice {
  match seen.turn {
    :morning(morning) => invite(seen, morning, edit rng)
    :wave(_) => reach(seen, edit rng)
    :over => :rest
  }
}

// Invites favorites that it hasn't danced with yet, and looks further down its ranking each day.
fn invite(seen: View, morning: Int, edit rng: random.Rng) -> Choice {
  strangers = seen.others.filter(other => other.glow is none).map(other => other.seat)
  count = game.max_guests(seen.others.size + 1)
  guests = rng.sample(strangers.first_items(count + morning - 1), count)
  :invite(guests, rng.choice(Dance.all) else panic("there are dances"))
}

// Reaches for the best that seems willing. A little chance keeps two from missing each other in
// every wave.
fn reach(seen: View, edit rng: random.Rng) -> Choice {
  var doubts = List<(Int, Other)>()
  for place, other in seen.others {
    if other.partner is none {
      doubts.push((place + doubt_about(other) + rng.below(2), other))
    }
  }

  (_, best) = doubts.min_by(((doubt, _)) => doubt) else return :rest
  :reach(best.seat)
}

// Returns how unlikely `other` seems to reach back, as a number of places in the ranking.
fn doubt_about(other: Other) -> Int {
  from_dancing = match other.glow {
    some(:bright) => 0
    some(:warm) => 1
    none => 3
    some(:pale) => 4
  }

  if other.reaches_for_viewer > 0 { return from_dancing - 2 }
  if other.has_ignored_viewer { from_dancing + 2 } else { from_dancing }
}
