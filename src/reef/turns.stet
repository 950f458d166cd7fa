// Turns: taking each seat's choice, and moving on once everyone has chosen or the time is up. A
// season's break counts as a turn.
part of reef

fn Reef.begin_turn(edit self) {
  // Each turn gets its full time.
  claim any Clock.monotonic() returned now { @turn_ends == now + @turn_time }
  claim if (old @stage) is :playing(was, _) {
    @stage is :playing(now, _) and now.turn == was.turn and every seat, member in @members {
      member.presence is :wild or now.is_waiting_for(seat) == was.is_waiting_for(seat)
    }
  } else {
    @stage == old @stage
  }

  @turn_ends = Clock.monotonic() + @turn_time
  @hurriers.clear()
  for seat in 0..@members.size {
    if @members[seat].presence is not :wild {
      @brief(seat)
    } else if @stage is :playing(played, _) and played.is_waiting_for(seat) {
      var rng = chance.new_generator()
      choice = wild.choose(view.of(played, seat), edit rng)
      @choose(seat, choice) catch _ { panic("a wild seahorse's choice is legal") }
    }
  }
}

// Tells this seat of the turn or the break that has just begun.
fn Reef.brief(edit self, seat: Seat) {
  seconds = @seconds_left(Clock.monotonic())
  briefing = if @stage is :slack_water(slack) {
    story.break_briefing(slack.season, seconds)
  } else {
    story.turn_briefing(view.of(@current_game(), seat), @names(), seconds)
  }

  @tell(seat, briefing)
}

pub fn Reef.play(edit self, client: ClientId, move: Move) {
  // The move is made as it was typed, for the sender's own seat. Wild seahorses may then move too.
  claim before Reef.choose(reef, seat, choice) {
    reef.is_held_by(seat, :wild)
      or ((old self).is_held_by(seat, :here(client)) and (old self).is_meant_by(choice, move))
  }

  claim if succeeds {
    any Reef.choose(_, seat, _) returned _ { (old self).is_held_by(seat, :here(client)) }
  }

  if @stage is :gathering(_) { fail refusal("The game hasn't begun. Type: start") }
  if @stage is :slack_water(_) { fail refusal("The next game hasn't begun. Type: ready") }

  seat = @seat_of(client)
  choice: Choice = match move {
    :invite(guests, dance) => :invite(guests.map(guest => @seat_named(guest)), dance)
    :link(name) => :reach(@seat_named(name))
    :rest => :rest
  }

  @choose(seat, choice) catch foul {
    fail refusal(story.foul_text(foul, view.of(@current_game(), seat), @names()))
  }

  awaited = @awaited()
  if awaited.size > 0 {
    @tell(seat, "Chosen, in secret. {story.waiting_for(awaited)}")
  }

  @end_turns_that_are_ready()
}

fn Reef.seat_named(self, name: Name) -> Seat {
  @names().find(name) else fail refusal("Nobody here is called {name}.")
}

fn Reef.choose(edit self, seat: Seat, take choice: Choice) {
  claim before Game.choose(_, chooser, chosen) { chooser == seat and chosen == old choice }
  claim if succeeds { Game.choose returned _ }

  :playing(played, _) = edit @stage else panic("a game is under way")
  played.choose(seat, choice)
}

// The people who have yet to choose. Nobody waits for one who is away.
fn Reef.awaited(self) -> List<Name> {
  claim result.size + @count_done() == only_here(@members).size

  // This follows from the count, but the proof of `is_turn_ready` needs it spelled out.
  claim result.is_empty() == not @is_waiting_for_someone()

  var names = List<Name>()
  for seat, member in @members {
    if member.presence is :here(_) and @stage.is_waiting_for(seat) { names.push(member.name) }
  }

  names
}

fn Reef.seconds_left(self, now: MonotonicTime) -> Int {
  max((@turn_ends - now).ms().ceil_div(1000), 0)
}

pub fn Reef.is_out_of_time(self) -> Bool {
  claim result
    == (@stage is not :gathering(_) and any Clock.monotonic() returned now { now >= @turn_ends })
  claim if succeeds and @stage is not :gathering(_) { Clock.monotonic returned _ }

  @stage is not :gathering(_) and Clock.monotonic() >= @turn_ends
}

// Ends the turn if its time has run out.
pub fn Reef.call_time(edit self) {
  claim if succeeds { Reef.is_out_of_time returned _ }

  // Whoever is silent, the game or the season then moves on.
  claim (@stage.turns_to_go() < (old @stage).turns_to_go()) == (Reef.is_out_of_time returned true)

  if not @is_out_of_time() { return }

  @tell_everyone("Time is up for {@awaited().join(", ")}.")
  @end_turn()
  @end_turns_that_are_ready()
}

// While the reef is deserted, only the clock ends a turn.
fn Reef.is_turn_ready(self) -> Bool {
  claim result == @is_stalled()

  @stage is not :gathering(_) and not @is_deserted() and @awaited().is_empty()
}

// More than one turn may end, as when every person is linked and only wild seahorses are loose.
fn Reef.end_turns_that_are_ready(edit self) {
  claim not @is_stalled()
  claim keeps_choices(old @stage, @stage)
  claim if @stage is :gathering(_) and (old @stage) is not :gathering(_) {
    @members == only_here(old @members)
  } else {
    @members == seated_after(old @stage, @stage, old @members)
  }

  claim if not (old self).is_stalled() { @stage == old @stage and @members == old @members }
  claim if is_same_turn(old @stage, @stage) { @turn_ends == old @turn_ends }

  // This follows from the claims above, but the proof of `leave` needs it spelled out.
  claim if @stage is not :gathering(_) and not @has_someone_here() { @stage == old @stage }

  while @is_turn_ready() {
    invariant keeps_season(old @stage, @stage)

    // Either nothing has happened yet, or the turn has moved on for good.
    invariant (@stage == old @stage and @turn_ends == old @turn_ends)
      or (@stage.turns_to_go() < (old @stage).turns_to_go()
        and not is_same_turn(old @stage, @stage))

    // A new game or a break waits for everyone, so it goes no further than that.
    invariant if (old @stage) is :playing(was, _) and @stage is :playing(now, _) {
      carries_on(was, now)
    } else {
      @stage == old @stage or not @is_stalled()
    }

    @end_turn()
  }
}

fn Reef.end_turn(edit self) {
  claim @stage.turns_to_go() < (old @stage).turns_to_go() and not is_same_turn(old @stage, @stage)
  claim if @stage is :gathering(_) { @members == only_here(old @members) }

  // A new game or a break waits for everyone who is here.
  claim if (old @stage) is :slack_water(_) or @stage is :slack_water(_) { not @is_stalled() }

  match @stage {
    :gathering(_) => panic("a game or a season is under way")
    :playing(_, _) => @play_turn()
    :slack_water(_) => @end_break()
  }
}

fn Reef.play_turn(edit self) {
  proved require @stage is :playing(_, _)

  claim @members == if @stage is :gathering(_) { only_here(old @members) } else { old @members }
  claim if (old @stage) is :playing(was, _) and @stage is :playing(now, _) {
    turns_left(now.turn) < turns_left(was.turn)
  }

  claim if @stage is :slack_water(slack) { follows_game(old @stage, slack) }

  before = @current_game()
  var after = copy before
  after.end_turn()

  names = @names()
  news = List.filled_by(
    names.size,
    seat => story.news(view.of(before, seat), view.of(after, seat), names),
  )
  for seat, text in news { @tell(seat, "\n{text}") }

  if after.turn is :over { return @end_game(after) }

  :playing(played, _) = edit @stage else panic("a game is under way")
  played = after
  @begin_turn()
}
