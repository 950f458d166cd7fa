// Where the game's luck comes from.
import random

// Returns a generator with an unpredictable seed. Whoever sees enough of a generator's output can
// work out the rest, so use each for just one thing, such as one seahorse's secrets.
pub fn new_generator() -> random.Rng { random.new(Random.below(Int.max_value())) }
