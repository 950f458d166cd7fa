// The results of a season's games, and the standings that follow from them.
import ./deal { Seat }
import ./game { Game }
import ./verdict { Outcome }

pub const min_games = 2
pub const max_games = 9

pub type GameCount = Int where min_games <= it <= max_games

// `lasted` counts the games in which this seat's pair lasted.
pub data Standing { seat: Seat, total: Int, lasted: Int }

// `results` has a list for each finished game, with an outcome for each seat. Totals are added up
// when they're needed, so they can't drift from it.
pub type Season {
  pub readonly games: GameCount,
  pub readonly players: Size,
  pub readonly results: List<List<Outcome>> = [],
}
  claim @results.size <= @games
  claim every outcomes in @results { outcomes.size == @players }

// `after` is `before` with one more game, in which each seat got the verdict on `finished`.
pub spec fn adds_game(before: Season, finished: Game, after: Season) -> Bool {
  after.games == before.games
    and after.players == before.players
    and after.results.size == before.results.size + 1
    and before.results.is_prefix_of(after.results)
    and finished.links.partners.size == finished.deal.rankings.size
    and after.results.last() == verdict.all_outcomes(finished.deal.rankings, finished.links)
}

spec fn Season.total(self, seat: Seat) -> Int {
  @results.sum(outcomes => if outcomes.get(seat) is some(:lasting(points)) { points } else { 0 })
}

spec fn Season.times_lasted(self, seat: Seat) -> Int {
  @results.count(outcomes => outcomes.get(seat) is some(:lasting(_)))
}

spec fn Season.beats(self, a: Seat, b: Seat) -> Bool {
  @total(a) > @total(b) or (@total(a) == @total(b) and @times_lasted(a) > @times_lasted(b))
}

spec fn Season.is_listed_before(self, a: Seat, b: Seat) -> Bool {
  @beats(a, b) or (not @beats(b, a) and a < b)
}

pub fn Season.new(games: GameCount, players: Size) -> Season { Season { games, players } }

pub fn Season.is_over(self) -> Bool { @results.size == @games }

pub fn Season.record(edit self, finished: Game) {
  require not @is_over(), finished.turn is :over, finished.players() == @players

  claim adds_game(old self, finished, self)

  @results.push(verdict.all_outcomes(finished.deal.rankings, finished.links))
}

fn Season.standing_of(self, seat: Seat) -> Standing {
  require seat < @players

  claim result.seat == seat
    and result.total == @total(seat)
    and result.lasted == @times_lasted(seat)

  Standing {
    seat,
    total: @results.sum(outcomes => outcomes[seat].points()),
    lasted: @results.count(outcomes => outcomes[seat] is :lasting(_)),
  }
}

// The leader is first.
pub fn Season.standings(self) -> List<Standing> {
  // Every seat is listed once, with exactly the sum of its points.
  claim result.size == @players
  claim every seat in 0..@players {
    any standing in result { standing.seat == seat }
  }

  claim every standing in result {
    standing.seat < @players
      and standing.total == @total(standing.seat)
      and standing.lasted == @times_lasted(standing.seat)
  }

  claim every b in 0..result.size {
    every a in 0..b { @is_listed_before(result[a].seat, result[b].seat) }
  }

  List
    .filled_by(@players, seat => @standing_of(seat))
    .sorted_by(standing => (-standing.total, -standing.lasted, standing.seat))
}

// Those who share the lead, in seat order. There are none if nobody has scored.
pub fn Season.champions(self) -> List<Seat> {
  claim every seat in 0..@players {
    result.has(seat)
      == (@total(seat) != 0 and every rival in 0..@players { not @beats(rival, seat) })
  }

  claim result.strictly_sorted((a, b) => a < b)

  // Nobody is crowned over a seahorse with more points. This names the harm without `beats`, and is
  // the only claim that every champion is a real seat.
  claim every seat in result {
    seat < @players and every rival in 0..@players { @total(seat) >= @total(rival) }
  }

  standings = @standings()
  leader = standings.first() else panic("there are players")
  if leader.total == 0 { return [] }

  standings
    .filter(standing => standing.total == leader.total and standing.lasted == leader.lasted)
    .map(standing => standing.seat)
}
