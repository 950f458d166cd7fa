import ./helpers/sample_games { first_morning, last_morning }

test "only invitations that are returned on the same morning become dances" {
  var game = first_morning()
  game.choose(0, :invite([1, 2], :flash))
  game.choose(1, :invite([0], :sway))
  game.choose(2, :invite([3], :sway))
  game.choose(3, :rest)
  game.end_turn()
  game.choose(2, :invite([0], :sway))
  game.end_turn()
  expect game.steps == [
    Step { morning: 1, dancer: 0, partner: 1, dance: :flash },
    Step { morning: 1, dancer: 1, partner: 0, dance: :sway },
  ]
}

test "a later choice replaces an earlier one, unless it's refused" {
  var game = first_morning()
  game.choose(0, :invite([2], :flash))
  game.choose(0, :invite([1, 1], :flash))
  expect game.choose(0, :invite([0], :flash)) fails :own_seat
  expect game.choose(0, :invite([6], :flash)) fails :no_such_seat
  expect game.choose(0, :invite([2, 3, 4], :flash)) fails :too_many_guests
  expect not game.is_waiting_for(0) and game.is_waiting_for(1)

  for seat in 1..6 { game.choose(seat, :invite([0], :sway)) }
  game.end_turn()
  expect game.steps.map(step => (step.dancer, step.partner)) == [(0, 1), (1, 0)]
  expect game.is_waiting_for(0)
}

test "tails link only when two reach for each other in the same wave" {
  var game = last_morning()
  for (seat, other) in [(0, 1), (1, 0), (2, 0), (3, 4), (4, 5), (5, 3)] {
    game.choose(seat, :reach(other))
  }

  game.end_turn()
  game.choose(4, :reach(3))
  game.end_turn()
  expect game.links.partners == [1, 0, none, none, none, none]
  expect game.choose(0, :reach(2)) fails :already_linked
  expect game.choose(2, :reach(0)) fails :taken
  expect game.choose(2, :reach(2)) fails :own_seat
  expect game.choose(2, :reach(6)) fails :no_such_seat
  expect not game.is_waiting_for(0) and game.is_waiting_for(2)
}

test "each kind of choice has its time" {
  var early = first_morning(), late = last_morning()
  expect early.choose(0, :reach(1)) fails :not_now
  expect late.choose(0, :invite([1], :flash)) fails :not_now
  for _ in 0..waves { late.end_turn() }
  expect late.choose(0, :rest) fails :not_now
}

test "after the last wave, the current pairs those who are left" {
  var game = last_morning()
  for _ in 1..waves { game.end_turn() }
  game.choose(1, :reach(4))
  game.choose(4, :reach(1))
  game.end_turn()
  expect game.turn == :over and game.adrift == [0, 2, 3, 5]
  expect game.links.partners == [2, 4, 0, 5, 1, 3]
}

test "the game ends as soon as only two are loose" {
  var game = last_morning()
  for (seat, other) in [(0, 5), (5, 0), (2, 3), (3, 2)] { game.choose(seat, :reach(other)) }
  game.end_turn()
  expect game.turn == :over and game.links.partners == [5, 4, 3, 2, 1, 0]
}

test "a game in which nobody chooses takes seven turns, and then stays as it ended" {
  var game = first_morning(), turns = List<Turn>()
  for _ in 0..7 {
    turns.push(game.turn)
    game.end_turn()
  }

  expect turns == [:morning(1), :morning(2), :morning(3), :wave(1), :wave(2), :wave(3), :wave(4)]
  ended = copy game
  game.end_turn()
  expect ended.turn == :over and game == ended
}
