import ./helpers/sample_games

// A season whose games gave these points, with a list for each game.
pub fn with_points(games: [List<Int>]) -> Season {
  results = games.map(points => points.map(scored => {
    if scored == 0 { Outcome.broken } else { :lasting(scored) }
  }))

  Season { games: max(games.size, min_games), players: games[0].size, results }
}

test "each finished game adds its points to the totals" {
  var season = Season(2, 6)
  season.record(sample_games.finished(sample_games.close_contest(), [(0, 1), (2, 3), (4, 5)]))
  expect season.standings().map(each => (each.seat, each.total))
    == [(0, 5), (3, 5), (1, 4), (5, 4), (2, 3), (4, 2)]
  expect not season.is_over()

  season.record(sample_games.finished(sample_games.wallflowers(), [(0, 1), (2, 4), (3, 5)]))
  expect season.standings().map(each => (each.seat, each.total, each.lasted))
    == [(2, 5, 2), (0, 5, 1), (3, 5, 1), (1, 4, 1), (5, 4, 1), (4, 3, 2)]
  expect season.is_over() and season.champions() == [2]
}

test "lasting more often only settles a tie" {
  expect with_points([[1, 3, 0], [1, 0, 0]]).champions() == [1]
  expect with_points([[0, 1, 2, 1], [2, 1, 0, 1]]).champions() == [1, 3]
  expect with_points([[0, 0, 0], [0, 0, 0]]).champions() == []
}
