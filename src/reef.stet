// A reef is where one group of players gathers and plays. It uses no sockets, and leaves what it
// has to say as letters for its caller to deliver.
part reef/seats, reef/turns, reef/hurry, reef/specs

import sha256
import ./chance
import ./command { Move, Name, refusal }
import ./deal { Deal, PlayerCount, Seat, max_players, min_players }
import ./game { Choice, Game, turns_left }
import ./harmony
import ./links { keeps_links }
import ./notices { Notices }
import ./season { GameCount, Season, adds_game }
import ./stage { SlackWater, Stage, ends_break, has_game_for, is_same_turn, keeps_season }
import ./story
import ./view
import ./wild

pub type ClientId = distinct Int
pub data Letter { to: ClientId, text: Text }

pub type Departure = cut_off | quit

// Only a game or a season has wild members, and ones who are away.
type Presence = here(ClientId) | away(Departure) | wild

// Whoever has the key can take the member over. A wild member has none.
data Member { name: Name, presence: Presence, key: Text? = none }

// During a game or a season, a member's position in `members` is its seat.
pub type Reef {
  name: Name,
  turn_time: Duration,
  members: List<Member> = [],
  stage: Stage = :gathering(none),
  turn_ends: MonotonicTime = MonotonicTime.distant_past(),  // not used while gathering
  last_left: MonotonicTime = MonotonicTime.distant_past(),  // only used while it's deserted
  hurriers: List<Seat> = [],  // those who have said `hurry` in this turn
  notices: Notices = Notices(),
  letters: List<Letter> = [],
}
  // Nothing that happens at a reef deals a game in progress again, or takes back any of its play.
  claim every method {
    if (old @stage) is :playing(was, _) and @stage is :playing(now, _) { carries_on(was, now) }
  }
  // A game is only put away once it's over, so it can't be dropped and then dealt again.
  // In a season it's then counted, exactly once.
  claim every method {
    if (old @stage) is :playing(was, in_season) and @stage is not :playing(_, _) {
      has_ended(was.deal, in_season, @stage)
    }
  }
  // Nothing else changes a season's results, or ends it.
  claim every method { keeps_season(old @stage, @stage) }
  // While a reef gathers, nothing gives it an ending to show, or changes or drops the one it has.
  claim every pub method {
    if (old @stage) is :gathering(_) and @stage is :gathering(_) { @stage == old @stage }
  }
  // Each seat keeps its name for the whole game or season, so a ranking or a total always means the
  // same seahorses. A key lasts at least until a break ends.
  claim every method {
    if (old @stage) is not :gathering(_) and @stage is not :gathering(_) {
      keeps_seats(old @members, @members, ends_break(old @stage, @stage))
    }
  }
  // A seat only changes hands when its key is used, its player leaves, or a break ends without
  // them.
  claim every method except [rejoin, leave] {
    if (old @stage) is not :gathering(_) and @stage is not :gathering(_) {
      @members == seated_after(old @stage, @stage, old @members)
    }
  }
  // Unless I quit, my seahorse doesn't go wild. `leave` claims that of itself.
  claim every method except [leave] {
    if (old @stage) is not :gathering(_) and @stage is not :gathering(_) {
      every seat, was in old @members {
        was.presence is :away(:quit) or @members[seat].key == was.key
      }
    }
  }
  // Only `ready` makes anyone ready, and nothing takes that back.
  claim every method except [ready] {
    if (old @stage) is :slack_water(_) and @stage is :slack_water(_) { @stage == old @stage }
  }
  // Nothing but a person's own move is ever chosen for them.
  claim every method except [play, choose] {
    before Reef.choose(reef, seat, _) { reef.is_held_by(seat, :wild) }
  }
  // Nothing adds to the turns that a game or a season has left.
  claim every method {
    if (old @stage) is not :gathering(_) { @stage.turns_to_go() <= (old @stage).turns_to_go() }
  }
  // Nobody can put off the end of a turn or a break.
  claim every pub method {
    if is_same_turn(old @stage, @stage) { @turn_ends <= old @turn_ends }
  }
  // Only `hurry` brings it forward.
  claim every pub method except [hurry] {
    if is_same_turn(old @stage, @stage) { @turn_ends == old @turn_ends }
  }
  // A turn only ends when its time is up, or someone is here and all who are here have chosen.
  claim every method except [call_time] {
    before Reef.end_turn(reef) {
      reef.has_someone_here() and not reef.is_waiting_for_someone()
    }
  }
  // Only leaving begins a deserted game's wait.
  claim every method except [leave] { @last_left == old @last_left }
  // Nobody is ever kept waiting for people who have left.
  claim every pub method {
    if not (old self).is_stalled() { not @is_stalled() }
  }
  claim @stage.is_playable_by(@members.size)
  claim @members.all_distinct(member => member.name)
  claim every member in @members { (member.presence is :wild) == (member.key is none) }

pub fn Reef.new(take name: Name, turn_time: Duration) -> Reef { Reef { name, turn_time } }

pub fn Reef.take_letters(edit self) -> List<Letter> { replace(edit @letters, []) }

fn Reef.names(self) -> List<Name> { @members.map(member => member.name) }

fn Reef.seat_of(self, client: ClientId) -> Seat {
  @members.find_where(member => member.presence == :here(client))
    else panic("the client is at this reef")
}

fn Reef.tell(edit self, seat: Seat, take text: Text) {
  if @members[seat].presence is :here(client) { @letters.push(Letter { to: client, text }) }
}

fn Reef.tell_everyone(edit self, text: Str) {
  claim (old @letters).is_prefix_of(@letters)
  claim all_say(@letters[(old @letters).size..], text)
  claim reach_all_here(@letters[(old @letters).size..], @members)

  for seat in 0..@members.size { @tell(seat, text) }
}

pub fn Reef.look(edit self, client: ClientId) {
  seat = @seat_of(client)
  names = @names()
  shown = match @stage {
    :gathering(ending) => story.gathering_look(ending, @name, names)
    :playing(played, in_season) => {
      seconds = @seconds_left(Clock.monotonic())
      story.game_look(view.of(played, seat), in_season, names, seconds, @awaited())
    }
    :slack_water(slack) => {
      story.break_look(slack, names, @seconds_left(Clock.monotonic()), @awaited())
    }
  }

  @tell(seat, shown)
}

fn Reef.current_game(self) -> read Game {
  :playing(played, _) = @stage else panic("a game is under way")
  played
}

// Begins a season of `games`, or else a single game. If `wanted` is more than have gathered, wild
// seahorses make up the number.
pub fn Reef.start(edit self, client: ClientId, wanted: PlayerCount?, games: GameCount? = none) {
  // A season is as long as was asked for, and has no points from before.
  claim if succeeds {
    @stage is :playing(_, in_season)
      and if in_season is some(season) {
        games == season.games and season.results.is_empty()
      } else {
        games is none
      }
  }

  if @stage is not :gathering(_) { fail refusal("The game has already begun.") }
  hint = games.map(count => "season {count}") else "start"
  players = (wanted else PlayerCount.of(@members.size))
    else fail refusal(story.gathering(@name, @names(), hint))
  if players < @members.size { fail refusal("{@members.size} have gathered. Type: {hint}") }

  begun = games.map(count => "a season of {count} games") else "the game"
  @tell_everyone("{@members[@seat_of(client)].name} begins {begun}.")
  var rng = chance.new_generator()
  wild_names = wild.pick_names(@names(), players - @members.size, edit rng)
  @members.append(wild_names.map(name => Member { name, presence: :wild }))
  if wild_names.size > 0 { @tell_everyone("From the wild: {wild_names.join(", ")}.") }

  @begin_game(games.map(count => Season(count, players)))
}

fn Reef.begin_game(edit self, take in_season: Season?) {
  // It follows a gathering, or a break of this season whose quitters have gone wild.
  proved require @stage is :gathering(_)
    or (@stage is :slack_water(slack)
      and in_season == slack.season
      and every member in @members { member.presence is not :away(:quit) })
  proved require has_game_for(in_season, @members.size)

  claim @members == old @members
  claim @stage is :playing(played, season)
    and season == old in_season
    and played.turn == :morning(1)
  claim every seat, member in @members { member.presence is :wild or @stage.is_waiting_for(seat) }

  if in_season is some(season) { @tell_everyone("\n{story.game_heading(season)}") }
  @stage = :playing(Game(harmony.fair_deal(@members.size)), in_season)
  @begin_turn()
}

pub fn Reef.ready(edit self, client: ClientId) {
  claim succeeds == ((old @stage) is :slack_water(_))

  // The sender is then ready, and nobody else is any more or less so.
  claim if @stage is :slack_water(_) {
    any own in 0..@members.size {
      @is_held_by(own, :here(client)) and every seat in 0..@members.size {
        @stage.is_waiting_for(seat) == (seat != own and (old @stage).is_waiting_for(seat))
      }
    }
  }

  seat = @seat_of(client)
  :slack_water(slack) = edit @stage else fail refusal("There's nothing to be ready for.")
  slack.ready.push_unique(seat)
  awaited = @awaited()
  if awaited.size > 0 { @tell(seat, "Ready. {story.waiting_for(awaited)}") }
  @end_turns_that_are_ready()
}

// Whoever has quit goes wild, and the season's next game begins.
fn Reef.end_break(edit self) {
  proved require @stage is :slack_water(_)

  claim @stage is :playing(played, _) and played.turn == :morning(1)
  claim not @is_stalled()

  for seat in 0..@members.size {
    if @members[seat].presence is not :away(:quit) { continue }
    @members[seat] = Member { name: @members[seat].name, presence: :wild }

    // This doesn't go through `announce`, since nobody may miss it and it happens once to a seat.
    @tell_everyone("{@members[seat].name} has gone wild.")
  }

  @begin_game(@stage.season())
}

// `finished` is the game under way, with its last turn played. A stage never holds a finished game.
fn Reef.end_game(edit self, finished: Game) {
  proved require @stage is :playing(played, _) and finished.deal == played.deal
  proved require finished.turn is :over

  claim @members == if @stage is :gathering(_) { only_here(old @members) } else { old @members }
  claim @stage is not :playing(_, _)
  claim if @stage is :slack_water(slack) { follows_game(old @stage, slack) }

  names = @names()
  var ending = story.ending(finished, names), in_season = @stage.season()
  @tell_everyone("\n{ending}")
  if edit in_season is some(season) {
    season.record(finished)
    totals = story.totals(season, names)
    @tell_everyone(totals)
    if not season.is_over() {
      @stage = :slack_water(SlackWater { season, ending })
      return @begin_turn()
    }

    crowning = story.crowning(season, names)
    @tell_everyone(crowning)
    ending += "\n{totals}\n{crowning}"
  }

  @stage = :gathering(ending)
  @members.retain(member => member.presence is :here(_))
  @tell_everyone("\n{story.gathering(@name, @names())}")
}
