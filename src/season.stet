// The results of a season's games, and the standings that follow from them.
import ./deal { Seat }
import ./game { Game }
import ./verdict { Outcome }

pub const min_games = 2
pub const max_games = 9

pub type GameCount = Int where min_games <= it <= max_games

// `lasted` counts the games in which this seat's pair lasted.
pub data Standing { seat: Seat, total: Int, lasted: Int }

// `results` has a list for each finished game, with an outcome for each seat. Totals are added up
// when they're needed, so they can't drift from it.
pub type Season {
  pub readonly games: GameCount,
  pub readonly players: Size,
  pub readonly results: List<List<Outcome>> = [],
}

pub fn Season.new(games: GameCount, players: Size) -> Season { Season { games, players } }

pub fn Season.is_over(self) -> Bool { @results.size == @games }

pub fn Season.record(edit self, finished: Game) {
  require not @is_over(), finished.turn is :over, finished.players() == @players

  @results.push(verdict.all_outcomes(finished.deal.rankings, finished.links))
}

fn Season.standing_of(self, seat: Seat) -> Standing {
  Standing {
    seat,
    total: @results.sum(outcomes => outcomes[seat].points()),
    lasted: @results.count(outcomes => outcomes[seat] is :lasting(_)),
  }
}

// The leader is first.
pub fn Season.standings(self) -> List<Standing> {
  List
    .filled_by(@players, seat => @standing_of(seat))
    .sorted_by(standing => (-standing.total, -standing.lasted, standing.seat))
}

// Those who share the lead, in seat order. There are none if nobody has scored.
pub fn Season.champions(self) -> List<Seat> {
  standings = @standings()
  leader = standings.first() else panic("there are players")
  if leader.total == 0 { return [] }

  standings
    .filter(standing => standing.total == leader.total and standing.lasted == leader.lasted)
    .map(standing => standing.seat)
}
