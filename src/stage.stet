// What's going on at a reef.
import ./deal { Seat }
import ./game { Game, turns_left }
import ./harmony
import ./season { Season }

// The break between two games of a season. It keeps the last game's ending as it was told, since
// working that out takes a search of every pairing.
pub data SlackWater { season: Season, ending: Text, ready: List<Seat> = [] }

// A reef that gathers after a game keeps its ending as it was told, with a season's last standings
// and champion. A game that was begun by `start` has no season. A break counts as a turn.
pub type Stage =
  | gathering(ending: Text?)
  | playing(game: Game, season: Season?)
  | slack_water(SlackWater)

pub fn Stage.season(self) -> Season? {
  match self {
    :gathering(_) => none
    :playing(_, in_season) => in_season
    :slack_water(slack) => slack.season
  }
}

// Whether this seat has yet to choose.
pub fn Stage.is_waiting_for(self, seat: Seat) -> Bool {
  require self is not :playing(played, _) or seat < played.players()

  claim never panics
  claim result
    == ((self is :playing(played, _) and played.is_waiting_for(seat))
      or (self is :slack_water(slack) and not slack.ready.has(seat)))

  match self {
    :gathering(_) => false
    :playing(played, _) => played.is_waiting_for(seat)
    :slack_water(slack) => not slack.ready.has(seat)
  }
}

// This stage can be played to its end by this many seahorses.
pub spec fn Stage.is_playable_by(self, players: Int) -> Bool {
  match self {
    :gathering(_) => true
    :playing(played, in_season) => played.turn is not :over
      and is_dealt_for(played, players)
      and has_game_for(in_season, players)
    :slack_water(slack) => has_game_for(slack.season, players)
  }
}

// Without a harmony to name, telling the ending would panic, and the game could never finish.
spec fn is_dealt_for(played: Game, players: Int) -> Bool {
  played.deal.rankings.size == players and harmony.find(played.deal.rankings) is not none
}

pub spec fn has_game_for(in_season: Season?, players: Int) -> Bool {
  if in_season is some(season) {
    season.players == players and season.results.size < season.games
  } else {
    true
  }
}

// The most turns that are still to come, counting this one. A game and a break take up to eight.
pub spec fn Stage.turns_to_go(self) -> Int {
  match self {
    :gathering(_) => 0
    :playing(played, none) => turns_left(played.turn)
    :playing(played, some(season)) => turns_left(played.turn) + 8 * (games_left(season) - 1)
    :slack_water(slack) => 8 * games_left(slack.season)
  }
}

spec fn games_left(season: Season) -> Int { season.games - season.results.size }

// A reef is gathering again once no turns are left, and no season has more than 72 to go.
pub proof fn ends_within_72_turns(stage: Stage, players: Size) {
  require stage.is_playable_by(players)

  claim 0 <= stage.turns_to_go() <= 72
  claim (stage.turns_to_go() == 0) == (stage is :gathering(_))
}

// The rest compare a reef's stage before and after one thing happens there.
pub spec fn is_same_turn(before: Stage, after: Stage) -> Bool {
  match (before, after) {
    (:playing(was, _), :playing(now, _)) => now.turn == was.turn
    (:slack_water(_), :slack_water(_)) => true
    else => false
  }
}

pub spec fn ends_break(before: Stage, after: Stage) -> Bool {
  before is :slack_water(_) and after is :playing(_, _)
}

// Only the end of one of its games can change a season or end it.
pub spec fn keeps_season(before: Stage, after: Stage) -> Bool {
  match (before, after) {
    (:gathering(_), _) => true
    (:playing(_, was), :playing(_, now)) => now == was
    (:playing(_, _), _) => true
    (:slack_water(was), :slack_water(now)) => now.season == was.season and now.ending == was.ending
    (:slack_water(was), :playing(_, now)) => now == was.season
    (:slack_water(_), :gathering(_)) => false
  }
}
