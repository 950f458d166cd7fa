// Limits how many comings and goings a reef announces, so that nobody can be buried in them.

const max_notices = 30
const window = 60s

// `recent` has the times of the latest notices, and `all` has those of every one, oldest first.
pub type Notices {
  recent: List<MonotonicTime> = [],
  all: ProofOnly<List<MonotonicTime>> = proof_only([]),
}
  // No 60 seconds hold 31 notices.
  claim every at in 30..@all.size { @all[at] - @all[at - 30] > 60s }
  claim @recent == @all[max(@all.size - max_notices, 0)..]

pub fn Notices.new() -> Notices { Notices {} }

// Returns whether there's room for a notice at `now`, and if so counts it.
pub fn Notices.admit(edit self, now: MonotonicTime) -> Bool {
  // A notice is only held back if the last 30 all came within 60 seconds, and then it doesn't
  // count.
  claim result == ((old @all).size < 30 or now - (old @all)[(old @all).size - 30] > 60s)
  claim @all == if result { old @all + [now] } else { old @all }

  if @recent.size == max_notices {
    if now - @recent[0] <= window { return false }
    _ = @recent.remove(0)
  }

  @recent.push(now)
  @all = proof_only(@all + [now])
  true
}
