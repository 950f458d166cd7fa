import ./deal
import ./helpers/sample_games { first_morning, last_morning, sweethearts }

test "everyone sees the wish that a dance shows, and only the partner feels the glow" {
  var played = first_morning()
  mornings: List<List<Seat>> = [[1, 2], [3]]
  for guests in mornings {
    played.choose(0, :invite(guests, :flash))
    for seat in 1..6 { played.choose(seat, :invite([0], :circle)) }
    played.end_turn()
  }

  expect of(played, 0).others.map(other => other.glow) == [:bright, :warm, :pale, none, none]
  expect of(played, 2).other(0).glow == :bright
  expect of(played, 5).others.all(other => other.glow is none)
  expect of(played, 5).other(0).wishes == [Wish { priority: 1, wanted: "gold" }]
  expect of(played, 5).other(1).wishes == [Wish { priority: 0, wanted: "kelp" }]
  expect of(played, 5).other(4).wishes == []
}

test "an invitation that isn't returned changes nobody else's view" {
  guest = each(2..6)
  var shy = first_morning()
  shy.choose(0, :invite([1], :flash))
  shy.choose(1, :invite([0], :sway))
  var bold = copy shy
  bold.choose(0, :invite([1, guest], :flash))
  expect of(bold, 0) == View { ..of(shy, 0), choice: :invite([1, guest], :flash) }
  for seat in 1..6 { expect of(shy, seat) == of(bold, seat) }

  shy.end_turn()
  bold.end_turn()
  for seat in 0..6 { expect of(shy, seat) == of(bold, seat) }
}

test "the ranking and taste of one who hasn't danced change nobody else's view" {
  dealt = sweethearts()
  var rankings = copy dealt.rankings, tastes = copy dealt.tastes
  rankings[5].reverse()
  tastes[5] = Taste { ideal: dealt.looks[4], priorities: [:rhythm, :color, :perch] }
  var both = [first_morning(), Game(deal.stacked(dealt.looks, tastes, rankings))]
  for edit played in both {
    played.choose(0, :invite([1, 5], :flash))
    played.choose(1, :invite([0], :sway))
    played.choose(5, :invite([2], :sway))
    played.end_turn()
  }

  for seat in 0..5 { expect of(both[0], seat) == of(both[1], seat) }
}

test "a reach is felt once its wave is over, and only by the one it was for" {
  var shy = last_morning(), bold = last_morning()
  bold.choose(0, :reach(1))
  expect of(shy, 1) == of(bold, 1)

  shy.end_turn()
  bold.end_turn()
  expect of(bold, 1).other(0).reaches_for_viewer == 1 and of(bold, 0).other(1).has_ignored_viewer
  for seat in 2..6 { expect of(shy, seat) == of(bold, seat) }
}
