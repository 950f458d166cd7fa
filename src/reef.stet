// A reef is where one group of players gathers and plays. It uses no sockets, and leaves what it
// has to say as letters for its caller to deliver. This file has its state, and the rules that
// every part has to keep.
part reef/seats, reef/games, reef/turns, reef/hurry, reef/specs

import sha256
import ./chance
import ./command { Move, Name, refusal }
import ./deal { Deal, PlayerCount, Seat, max_players, min_players }
import ./game { Choice, Game, turns_left }
import ./harmony
import ./links { keeps_links }
import ./notices { Notices }
import ./season { GameCount, Season, adds_game }
import ./stage { SlackWater, Stage, ends_break, has_game_for, is_same_turn, keeps_season }
import ./story
import ./view
import ./wild

pub type ClientId = distinct Int
pub data Letter { to: ClientId, text: Text }

pub type Departure = cut_off | quit

// Only a game or a season has wild members, and ones who are away.
type Presence = here(ClientId) | away(Departure) | wild

// Whoever has the key can take the member over. A wild member has none.
data Member { name: Name, presence: Presence, key: Text? = none }

// During a game or a season, a member's position in `members` is its seat.
pub type Reef {
  name: Name,
  turn_time: Duration,
  members: List<Member> = [],
  stage: Stage = :gathering(none),
  turn_ends: MonotonicTime = MonotonicTime.distant_past(),  // not used while gathering
  last_left: MonotonicTime = MonotonicTime.distant_past(),  // only used while it's deserted
  hurriers: List<Seat> = [],  // those who have said `hurry` in this turn
  notices: Notices = Notices(),
  letters: List<Letter> = [],
}
  // Nothing that happens at a reef deals a game in progress again, or takes back any of its play.
  claim every method {
    if (old @stage) is :playing(was, _) and @stage is :playing(now, _) { carries_on(was, now) }
  }
  // A game is only put away once it's over, so it can't be dropped and then dealt again.
  // In a season it's then counted, exactly once.
  claim every method {
    if (old @stage) is :playing(was, in_season) and @stage is not :playing(_, _) {
      has_ended(was.deal, in_season, @stage)
    }
  }
  // Nothing else changes a season's results, or ends it.
  claim every method { keeps_season(old @stage, @stage) }
  // While a reef gathers, nothing gives it an ending to show, or changes or drops the one it has.
  claim every pub method {
    if (old @stage) is :gathering(_) and @stage is :gathering(_) { @stage == old @stage }
  }
  // Each seat keeps its name for the whole game or season, so a ranking or a total always means the
  // same seahorses. A key lasts at least until a break ends. This follows from the next claim, with
  // those of `rejoin` and `leave`, but the proof of `leave` needs it spelled out.
  claim every method {
    if (old @stage) is not :gathering(_) and @stage is not :gathering(_) {
      keeps_seats(old @members, @members, ends_break(old @stage, @stage))
    }
  }
  // A seat only changes hands when its key is used, its player leaves, or a break ends without
  // them.
  claim every method except [rejoin, leave] {
    if (old @stage) is not :gathering(_) and @stage is not :gathering(_) {
      @members == seated_after(old @stage, @stage, old @members)
    }
  }
  // Unless I quit, my seahorse doesn't go wild. `leave` claims that of itself. This names the harm
  // without `after_break`, so it would catch a slip that the claim above shared with the code.
  claim every method except [leave] {
    if (old @stage) is not :gathering(_) and @stage is not :gathering(_) {
      every seat, was in old @members {
        was.presence is :away(:quit) or @members[seat].key == was.key
      }
    }
  }
  // Only `ready` makes anyone ready, and nothing takes that back.
  claim every method except [ready] {
    if (old @stage) is :slack_water(_) and @stage is :slack_water(_) { @stage == old @stage }
  }
  // Nothing but a person's own move is ever chosen for them.
  claim every method except [play, choose] {
    before Reef.choose(reef, seat, _) { reef.is_held_by(seat, :wild) }
  }
  // Nothing adds to the turns that a game or a season has left.
  claim every method {
    if (old @stage) is not :gathering(_) { @stage.turns_to_go() <= (old @stage).turns_to_go() }
  }
  // Nobody can put off the end of a turn or a break. Only `hurry` moves it, and claims that the new
  // end is no later.
  claim every pub method except [hurry] {
    if is_same_turn(old @stage, @stage) { @turn_ends == old @turn_ends }
  }
  // A turn only ends when its time is up, or someone is here and all who are here have chosen.
  claim every method except [call_time] {
    before Reef.end_turn(reef) {
      reef.has_someone_here() and not reef.is_waiting_for_someone()
    }
  }
  // Only leaving begins a deserted game's wait.
  claim every method except [leave] { @last_left == old @last_left }
  // Nobody is ever kept waiting for people who have left.
  claim every pub method {
    if not (old self).is_stalled() { not @is_stalled() }
  }
  claim @stage.is_playable_by(@members.size)
  claim @members.all_distinct(member => member.name)
  claim every member in @members { (member.presence is :wild) == (member.key is none) }

pub fn Reef.new(take name: Name, turn_time: Duration) -> Reef { Reef { name, turn_time } }

pub fn Reef.take_letters(edit self) -> List<Letter> { replace(edit @letters, []) }

fn Reef.names(self) -> List<Name> { @members.map(member => member.name) }

fn Reef.seat_of(self, client: ClientId) -> Seat {
  @members.find_where(member => member.presence == :here(client))
    else panic("the client is at this reef")
}

fn Reef.tell(edit self, seat: Seat, take text: Text) {
  if @members[seat].presence is :here(client) { @letters.push(Letter { to: client, text }) }
}

fn Reef.tell_everyone(edit self, text: Str) {
  claim (old @letters).is_prefix_of(@letters)
  claim all_say(@letters[(old @letters).size..], text)
  claim reach_all_here(@letters[(old @letters).size..], @members)

  for seat in 0..@members.size { @tell(seat, text) }
}

pub fn Reef.look(edit self, client: ClientId) {
  seat = @seat_of(client)
  names = @names()
  shown = match @stage {
    :gathering(ending) => story.gathering_look(ending, @name, names)
    :playing(played, in_season) => {
      seconds = @seconds_left(Clock.monotonic())
      story.game_look(view.of(played, seat), in_season, names, seconds, @awaited())
    }
    :slack_water(slack) => {
      story.break_look(slack, names, @seconds_left(Clock.monotonic()), @awaited())
    }
  }

  @tell(seat, shown)
}

fn Reef.current_game(self) -> read Game {
  :playing(played, _) = @stage else panic("a game is under way")
  played
}
