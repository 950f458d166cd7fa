// What a seahorse looks like, and what it wants in a partner.
import random

pub type Color = gold | red | violet
pub type Rhythm = waltz | tango | jig
pub type Perch = kelp | coral | sponge
pub type Trait = color | rhythm | perch

// Everyone can see a seahorse's look.
pub data Look { color: Color, rhythm: Rhythm, perch: Perch }

// A taste is secret. It has one wish for each trait, and `priorities` has the dearest first.
pub data Taste { ideal: Look, priorities: [Trait; 3] }

pub fn Look.describe(self, part: Trait) -> Str {
  match part {
    :color => @color.name
    :rhythm => @rhythm.name
    :perch => @perch.name
  }
}

fn Taste.is_met(self, part: Trait, look: Look) -> Bool {
  match part {
    :color => look.color == @ideal.color
    :rhythm => look.rhythm == @ideal.rhythm
    :perch => look.perch == @ideal.perch
  }
}

// Each wish outweighs all the later ones together, so players can reason about it without sums.
pub fn Taste.appeal(self, look: Look) -> Int {
  first = if @is_met(@priorities[0], look) { 4 } else { 0 }
  second = if @is_met(@priorities[1], look) { 2 } else { 0 }
  third = if @is_met(@priorities[2], look) { 1 } else { 0 }
  first + second + third
}

pub fn every_look() -> List<Look> {
  claim result.size == 27

  var looks = List<Look>()
  for color in Color.all {
    for rhythm in Rhythm.all {
      for perch in Perch.all { looks.push(Look { color, rhythm, perch }) }
    }
  }

  looks
}

pub fn random_taste(edit rng: random.Rng) -> Taste {
  var priorities: [Trait; 3] = [:color, :rhythm, :perch]
  rng.shuffle(edit priorities)
  Taste { ideal: rng.choice(every_look()) else panic("there are looks"), priorities }
}

test "the dearest wish outweighs the other two" {
  ideal = Look { color: :gold, rhythm: :jig, perch: :kelp }
  taste = Taste { ideal, priorities: [:perch, :color, :rhythm] }
  expect taste.appeal(ideal) == 7
  expect taste.appeal(Look { color: :red, rhythm: :waltz, perch: :kelp }) == 4
  expect taste.appeal(Look { ..ideal, perch: :coral }) == 3
  expect taste.appeal(Look { color: :red, rhythm: :jig, perch: :coral }) == 1
}
