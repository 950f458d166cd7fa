// How those who are done can cut a turn or a break short.
part of reef

const hurried_time = 20s  // the most that a turn has left after a `hurry`

// Leaves those who have yet to choose at most `hurried_time` to do so.
pub fn Reef.hurry(edit self, client: ClientId) {
  // The sender has to be done, and so do at least half of the people who are here.
  claim if @stage is :gathering(_) {
    fails
  } else {
    any own in 0..@members.size {
      @is_held_by(own, :here(client))
        and succeeds
          == (not @stage.is_waiting_for(own) and 2 * @count_done() >= only_here(@members).size)
    }
  }

  claim if fails { identical(self, old self) }

  // No choice is made or changed, and nobody's seat is touched.
  claim @stage == old @stage and @members == old @members

  // It leaves 20 seconds, unless there were fewer.
  claim if succeeds {
    any Clock.monotonic() returned now { @turn_ends == min(old @turn_ends, now + 20s) }
  }

  // Nobody who is here loses any time without being told.
  claim if @turn_ends != old @turn_ends {
    reach_all_here(@letters[(old @letters).size..], @members)
  }

  // All that anyone is sent is one line, with the seconds that are really left.
  claim after Clock.monotonic() returned now {
    any story.hurry_call(_, seconds, _) returned call {
      is_rounded_up(@turn_ends - now, seconds) and all_say(@letters[(old @letters).size..], call)
    }
  }

  if @stage is :gathering(_) { fail refusal("There's nobody to hurry.") }

  seat = @seat_of(client)
  if @stage.is_waiting_for(seat) { fail refusal("The others are waiting for you.") }

  awaited = @awaited()
  people_here = @members.count(member => member.presence is :here(_))
  if 2 * awaited.size > people_here { fail refusal("Too many are still thinking.") }

  now = Clock.monotonic()
  cuts_time = now + hurried_time < @turn_ends
  if cuts_time { @turn_ends = now + hurried_time }
  call = story.hurry_call(@members[seat].name, @seconds_left(now), awaited)

  // A repeat has no news for the others, and could bury them in lines.
  if @hurriers.has(seat) and not cuts_time { return @tell(seat, call) }

  // This doesn't go through `announce`, since nobody may miss that their time was cut short.
  @hurriers.push_unique(seat)
  @tell_everyone(call)
}
