// How games and seasons begin and end, and the breaks between a season's games.
part of reef

// Begins a season of `games`, or else a single game. If `wanted` is more than have gathered, wild
// seahorses make up the number.
pub fn Reef.start(edit self, client: ClientId, wanted: PlayerCount?, games: GameCount? = none) {
  // A season is as long as was asked for, and has no points from before.
  claim if succeeds {
    @stage is :playing(_, in_season)
      and if in_season is some(season) {
        games == season.games and season.results.is_empty()
      } else {
        games is none
      }
  }

  if @stage is not :gathering(_) { fail refusal("The game has already begun.") }
  hint = games.map(count => "season {count}") else "start"
  players = (wanted else PlayerCount.of(@members.size))
    else fail refusal(story.gathering(@name, @names(), hint))
  if players < @members.size { fail refusal("{@members.size} have gathered. Type: {hint}") }

  begun = games.map(count => "a season of {count} games") else "the game"
  @tell_everyone("{@members[@seat_of(client)].name} begins {begun}.")
  var rng = chance.new_generator()
  wild_names = wild.pick_names(@names(), players - @members.size, edit rng)
  @members.append(wild_names.map(name => Member { name, presence: :wild }))
  if wild_names.size > 0 { @tell_everyone("From the wild: {wild_names.join(", ")}.") }

  @begin_game(games.map(count => Season(count, players)))
}

fn Reef.begin_game(edit self, take in_season: Season?) {
  // It follows a gathering, or a break of this season whose quitters have gone wild.
  proved require @stage is :gathering(_)
    or (@stage is :slack_water(slack)
      and in_season == slack.season
      and every member in @members { member.presence is not :away(:quit) })
  proved require has_game_for(in_season, @members.size)

  claim @members == old @members
  claim @stage is :playing(played, season)
    and season == old in_season
    and played.turn == :morning(1)
  claim every seat, member in @members { member.presence is :wild or @stage.is_waiting_for(seat) }

  if in_season is some(season) { @tell_everyone("\n{story.game_heading(season)}") }
  @stage = :playing(Game(harmony.fair_deal(@members.size)), in_season)
  @begin_turn()
}

// `finished` is the game under way, with its last turn played. A stage never holds a finished game.
fn Reef.end_game(edit self, finished: Game) {
  proved require @stage is :playing(played, _) and finished.deal == played.deal
  proved require finished.turn is :over

  claim @members == if @stage is :gathering(_) { only_here(old @members) } else { old @members }
  claim @stage is not :playing(_, _)
  claim if @stage is :slack_water(slack) { follows_game(old @stage, slack) }

  names = @names()
  var ending = story.ending(finished, names), in_season = @stage.season()
  @tell_everyone("\n{ending}")
  if edit in_season is some(season) {
    season.record(finished)
    standings = story.standings(season, names)
    @tell_everyone(standings)
    if not season.is_over() {
      @stage = :slack_water(SlackWater { season, ending })
      return @begin_turn()
    }

    crowning = story.crowning(season, names)
    @tell_everyone(crowning)
    ending += "\n{standings}\n{crowning}"
  }

  @stage = :gathering(ending)
  @members.retain(member => member.presence is :here(_))
  @tell_everyone("\n{story.gathering(@name, @names())}")
}

pub fn Reef.ready(edit self, client: ClientId) {
  claim succeeds == ((old @stage) is :slack_water(_))

  // The sender is then ready, and nobody else is any more or less so.
  claim if @stage is :slack_water(_) {
    any own in 0..@members.size {
      @is_held_by(own, :here(client)) and every seat in 0..@members.size {
        @stage.is_waiting_for(seat) == (seat != own and (old @stage).is_waiting_for(seat))
      }
    }
  }

  seat = @seat_of(client)
  :slack_water(slack) = edit @stage else fail refusal("There's nothing to be ready for.")
  slack.ready.push_unique(seat)
  awaited = @awaited()
  if awaited.size > 0 { @tell(seat, "Ready. {story.waiting_for(awaited)}") }
  @end_turns_that_are_ready()
}

// Whoever has quit goes wild, and the season's next game begins.
fn Reef.end_break(edit self) {
  proved require @stage is :slack_water(_)

  claim @stage is :playing(played, _) and played.turn == :morning(1)
  claim not @is_stalled()

  for seat in 0..@members.size {
    if @members[seat].presence is not :away(:quit) { continue }
    @members[seat] = Member { name: @members[seat].name, presence: :wild }

    // This doesn't go through `announce`, since nobody may miss it and it happens once to a seat.
    @tell_everyone("{@members[seat].name} has gone wild.")
  }

  @begin_game(@stage.season())
}
