import ./games { first_morning }

test "only invitations that are returned on the same morning become dances" {
  var game = first_morning()
  game.choose(0, :invite([1, 2, 3], :flash))
  game.choose(1, :invite([0], :sway))
  game.choose(2, :invite([3], :sway))
  game.choose(3, :rest)
  game.end_turn()
  game.choose(2, :invite([0], :sway))
  game.end_turn()
  expect game.steps == [
    Step { morning: 1, dancer: 0, partner: 1, dance: :flash },
    Step { morning: 1, dancer: 1, partner: 0, dance: :sway },
  ]
}

test "a later choice replaces an earlier one, unless it's refused" {
  var game = first_morning()
  game.choose(0, :invite([2], :flash))
  game.choose(0, :invite([1, 1], :flash))
  expect game.choose(0, :invite([0], :flash)) fails :own_seat
  expect game.choose(0, :invite([6], :flash)) fails :no_such_seat
  expect game.choose(0, :invite([2, 3, 4, 5], :flash)) fails :too_many_guests
  expect not game.is_waiting_for(0) and game.is_waiting_for(1)

  for seat in 1..6 { game.choose(seat, :invite([0], :sway)) }
  game.end_turn()
  expect game.steps.map(step => (step.dancer, step.partner)) == [(0, 1), (1, 0)]
  expect game.is_waiting_for(0)
}
