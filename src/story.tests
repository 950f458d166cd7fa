import ./helpers/sample_games { first_morning, last_morning }

const names: List<Name> = ["ann", "bo", "cy", "di", "ed", "flo"]

// Ends the turn, and returns what each seat is told of it.
fn play_turn(edit played: Game) -> List<Text> {
  before = copy played
  played.end_turn()
  List.filled_by(6, seat => news(view.of(before, seat), view.of(played, seat), names))
}

fn reach(edit played: Game, reaches: [(Seat, Seat)]) {
  for (seat, other) in reaches { played.choose(seat, :reach(other)) }
}

test "a dance is told to everyone, and a glow to the partner" {
  var played = first_morning()
  played.choose(0, :invite([2, 3], :flash))
  played.choose(2, :invite([0], :circle))
  told = play_turn(edit played)
  expect told[3] == "ann (flash) dances with cy (circle)."
  expect told[0] == "{told[3]}\nOnly you notice that cy feels warm: you're its 3rd or 4th choice."
  expect ranking_table(view.of(played, 0), names) == """
    You are ann: gold waltz kelp. You want kelp 1st, gold 2nd, waltz 3rd.
    Your secret ranking:
           seahorse  looks              is known to want  toward you
      1st  bo        gold waltz coral   ?                 ?
      2nd  cy        gold waltz sponge  kelp 1st          warm
      3rd  di        gold tango kelp    ?                 ?
      4th  ed        gold tango coral   ?                 ?
      5th  flo       gold tango sponge  ?                 ?
    """
  expect play_turn(edit played)[0] == "No invitation is returned, and nobody dances."
}

test "a link is told to everyone, and a missed reach to the one it was for" {
  var played = last_morning()
  reach(edit played, [(0, 1), (1, 0), (2, 3)])
  told = play_turn(edit played)
  expect told[0] == "ann and bo link tails." and told[2] == told[0]
  expect told[3] == "{told[0]}\nYou feel cy reach for your tail."
  expect ranking_table(view.of(played, 3), names).contains("  has reached for you\n")
  expect play_turn(edit played)[3] == "No tails meet."

  reach(edit played, [(2, 3)])
  expect play_turn(edit played)[3] == "No tails meet.\nYou feel cy reach for your tail."
}

test "the ending names who would rather be together, and scores the pairs that remain" {
  var played = last_morning()
  reach(edit played, [(0, 1), (1, 0), (2, 4), (4, 2)])
  expect play_turn(edit played)[0].ends_with("The current sweeps di and flo together.")
  expect ending(played, names) == """
    ~~~ The tide turns ~~~
    cy and di would both rather be together.
    ed and flo would both rather be together.
      seahorse  points  pair            ranking
      ann       5       stays with bo   bo cy di ed flo
      bo        5       stays with ann  ann cy di ed flo
      cy        0       parts from ed   di bo ann ed flo
      di        0       parts from flo  cy bo ed flo ann
      ed        0       parts from cy   flo ann bo cy di
      flo       0       parts from di   ed di cy bo ann
    These pairs would all have lasted: ann and bo, cy and di, ed and flo.
    Top score: ann, bo.
    """
}

test "the ending says so if every pair lasts, or none does" {
  var happy = last_morning(), sad = last_morning()
  reach(edit happy, [(0, 1), (1, 0), (2, 3), (3, 2)])
  reach(edit sad, [(0, 2), (2, 0), (1, 4), (4, 1)])
  happy.end_turn()
  sad.end_turn()
  expect ending(happy, names).contains("The reef is in harmony!")
  expect ending(sad, names).ends_with("Nobody wins.")
}

test "no name makes two seahorses seem to have the same partner" {
  var played = last_morning()
  reach(edit played, [(0, 1), (1, 0), (2, 3), (3, 2)])
  played.end_turn()
  seen = view.of(played, 0)

  // Only a word that the table itself uses could be mistaken for one.
  for word in ranking_table(seen, names).lower_ascii().words() {
    name = Name.of(word.trim_chars(ascii_set(".,:"))) else continue
    if names.has(name) { continue }

    for seat in 0..names.size {
      var renamed = copy names
      renamed[seat] = name
      table_text = ranking_table(seen, renamed)
      last_cells = table_text.lines().last_items(5).filter_map(row => row.split_text("  ").last())
      expect Set.of(last_cells.map(cell => Text(cell))).size == 5
    }
  }
}

test "a glow is still shown once that seahorse has linked with another" {
  var played = first_morning()
  played.choose(0, :invite([2], :flash))
  played.choose(2, :invite([0], :circle))
  for _ in 0..game.dance_mornings { played.end_turn() }
  reach(edit played, [(2, 3), (3, 2)])
  played.end_turn()
  expect ranking_table(view.of(played, 0), names).contains("  warm, linked to di\n")
}

test "nothing that's known of a seahorse hides anything else in its row" {
  var seen = view.of(last_morning(), 0), tables = Set<Text>()
  wishes: List<List<Wish>> = [[], seen.wishes[..1], seen.wishes]
  glows: List<Glow?> = [none, :bright, :warm, :pale]

  // A partner has always reached for the viewer, so that needn't be shown.
  partners_and_reaches: List<(Seat?, Int)> = [(none, 0), (none, 1), (2, 0), (2, 1), (3, 0), (0, 1)]
  for shown in wishes {
    for glow in glows {
      for (partner, reaches_for_viewer) in partners_and_reaches {
        seen.others[0] = Other {
          ..seen.others[0],
          wishes: shown,
          glow,
          partner,
          reaches_for_viewer,
        }

        is_new = tables.add(ranking_table(seen, names))
        expect is_new
      }
    }
  }
}

test "a recap has each morning's dances as the news told them, and then this turn's choice" {
  var played = first_morning()
  expect recap(view.of(played, 0), names) == []

  played.choose(4, :invite([2, 0], :sway))
  played.choose(2, :invite([4, 1], :circle))
  played.choose(0, :invite([4], :flash))
  expect recap(view.of(played, 4), names) == ["You have chosen: invite cy ann to sway"]
  first_news = play_turn(edit played)[5]
  played.end_turn()
  played.choose(0, :invite([4], :circle))
  played.choose(4, :invite([0], :flash))
  played.end_turn()

  dances: List<Text> = [
    "Morning 1: ann (flash) dances with ed (sway).",
    "Morning 1: cy (circle) dances with ed (sway).",
    "Morning 3: ann (circle) dances with ed (flash).",
  ]
  expect first_news.lines().map(line => "Morning 1: {line}") == dances[..2]

  played.choose(0, :reach(1))
  played.choose(2, :rest)
  expect recap(view.of(played, 0), names) == dances + ["You have chosen: link bo"]
  expect recap(view.of(played, 1), names) == dances
  expect recap(view.of(played, 2), names) == dances + ["You have chosen: rest"]

  played.end_turn()
  for seat in 0..6 { expect recap(view.of(played, seat), names) == dances }
}

test "the totals name every seahorse, and the crown may be shared or go to nobody" {
  first: List<Int> = [5, 4, 3, 5, 2, 4]
  blank = List.filled(6, 0)
  expect standings(season.with_points([first]), names)
    == "After game 1 of 2: ann 5, di 5, bo 4, flo 4, cy 3, ed 2."
  expect crowning(season.with_points([first, [0, 0, 2, 0, 1, 0]]), names) == "Champion: cy."
  expect crowning(season.with_points([first, blank]), names) == "Champion: ann, di."
  expect crowning(season.with_points([blank, blank]), names) == "Nobody wins the season."
}
