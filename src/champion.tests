// Six people play seasons whose deals are stacked, so that the points are known.
import ./deal { Deal, Seat }
import ./game
import ./helpers/clients { ask, connect, receive }
import ./helpers/sample_games
import ./reef { ClientId }
import ./sea { Shared }
import ./story
import ./talk

with Shared = sea.new(2m)

const six = ["ann", "bo", "cy", "di", "ed", "flo"]
const after_close_contest = "After game 1 of 2: ann 5, di 5, bo 4, flo 4, cy 3, ed 2."

// In `sample_games.sweethearts`, none of these pairs lasts.
const doomed_pairs: List<(Seat, Seat)> = [(0, 2), (1, 4), (3, 5)]

fn begin_season() -> List<ClientId> {
  people = List.filled_by(6, _ => connect())
  for seat, client in people { _ = ask(client, "join {six[seat]}") }
  _ = ask(people[0], "season 2")
  people
}

// Plays a game in which these pairs link, and returns what everyone is told after its scores.
fn play(people: [ClientId], dealt: Deal, pairs: [(Seat, Seat)]) -> Text {
  sea.redeal(dealt)
  for _ in 0..game.dance_mornings {
    for client in people { _ = ask(client, "rest") }
  }

  for (a, b) in pairs {
    talk.type_line(people[a], "link {six[b]}")
    talk.type_line(people[b], "link {six[a]}")
  }

  ending = story.ending(sample_games.finished(dealt, pairs), six.map(name => name))
  told =
    people.map(client => Text(receive(client).cut_text("{ending}\n").1 else panic("no ending")))
  expect Set.of(told).size == 1
  told[0]
}

fn end_break(people: [ClientId]) {
  for client in people { _ = ask(client, "ready") }
}

fn play_close_contest(people: [ClientId]) {
  expect play(people, sample_games.close_contest(), [(0, 1), (2, 3), (4, 5)])
    == "{after_close_contest}\n\n~~~ Slack water ~~~  (120 seconds left)\n"
      + "Game 2 of 2 is next. Type: ready\n"
  end_break(people)
}

const gathered = "\nGathered at lagoon: ann, bo, cy, di, ed, flo.\nAnyone may begin. Type: start\n"

test "of those with the top total, the one whose pair lasted most often is champion" {
  people = begin_season()
  expect not ask(people[0], "look").contains("After game")
  play_close_contest(people)
  expect ask(people[0], "look")
    .ends_with("the perch.\n{after_close_contest}\nWaiting for ann, bo, cy, di, ed, flo.\n")
  expect sea.peek_game() is some(next) and next.deal.looks != sample_games.close_contest().looks
  expect play(people, sample_games.wallflowers(), [(0, 1), (2, 4), (3, 5)])
    == "After game 2 of 2: cy 5, ann 5, di 5, bo 4, flo 4, ed 3.\nChampion: cy.\n{gathered}"
}

test "those who are still equal share the crown, and the next season starts from nothing" {
  people = begin_season()
  play_close_contest(people)
  expect play(people, sample_games.sweethearts(), doomed_pairs)
    == "After game 2 of 2: ann 5, di 5, bo 4, flo 4, cy 3, ed 2.\nChampion: ann, di.\n{gathered}"

  _ = ask(people[0], "season 2")
  _ = play(people, sample_games.sweethearts(), doomed_pairs)
  end_break(people)
  expect play(people, sample_games.sweethearts(), doomed_pairs)
    == "After game 2 of 2: ann 0, bo 0, cy 0, di 0, ed 0, flo 0.\nNobody wins the season.\n{gathered}"
}

test "look shows the standings just before the dances" {
  people = begin_season()
  play_close_contest(people)
  _ = ask(people[0], "invite bo to sway")
  _ = ask(people[1], "invite ann to flash")
  for client in people[2..] { _ = ask(client, "rest") }
  expect ask(people[0], "look")
    .contains("\n{after_close_contest}\nMorning 1: ann (sway) dances with bo (flash).\nWaiting")
}
