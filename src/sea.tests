import clock { FakeRandom }
import ./deal { Deal }
import ./game { Dance, Game }
import ./helpers/replies { key_in }
import ./stage { SlackWater }

// The game at the lagoon, secrets and all.
pub fn peek_game() -> Game? {
  shared_state.read(Shared, sea => reef.peek_game(try sea.reefs.get("lagoon")))
}

pub fn peek_break() -> SlackWater? {
  shared_state.read(Shared, sea => reef.peek_break(try sea.reefs.get("lagoon")))
}

// Whether the lagoon is in a game or a season. If not, it's gathering or isn't there at all.
pub fn is_under_way() -> Bool { peek_game() is not none or peek_break() is not none }

// Swaps the deal of the game that has just begun at the lagoon.
pub fn redeal(dealt: Deal) {
  shared_state.change(Shared, (sea, _) => reef.redeal(edit sea.reefs.at_to_edit("lagoon"), dealt))
}

// With so few clients and names, random steps often run into each other.
type Who = Int where 0 <= it < 3
type Pick = Int where 0 <= it < 6

type Act =
  | join
  | start
  | invite(Pick, Dance)
  | link(Pick)
  | rest
  | ready
  | hurry
  | look
  | drop
  | rejoin
  | wait

data Player { client: ClientId, key: Text = "", ranking: List<Name> = [] }

// Returns the ranking in each table that `told` has, or none where a game ended.
fn rankings_in(told: Str) -> List<List<Name>?> {
  var rankings = List<List<Name>?>()
  for line in told.lines() {
    if line == "Your secret ranking:" { rankings.push(List<Name>()) }
    if line.contains("The tide turns") { rankings.push(none) }
    if line.words().list() is [place, name, ..] and line.starts_with("  ") and place[0].is_digit() {
      last = rankings.size - 1
      if edit rankings[last] is some(ranking) { ranking.push(name) }
    }
  }

  rankings
}

fn Player.pick(self, at: Pick) -> Name { @ranking.get(at) else "nobody" }

// Takes all that the player has been sent, and checks that their ranking is as it was first shown.
fn Player.read_output(edit self, edit sea: Sea) {
  told = sea.take_outbox(@client).text
  if told.contains("rejoin lagoon ") { @key = key_in(told) }
  for shown in rankings_in(told) {
    if shown is some(ranking) and not @ranking.is_empty() { expect ranking == @ranking }
    @ranking = shown else []
  }
}

test "whatever players do, rankings stay put and nothing is left behind" (steps: List<(Who, Act)>) {
  var sea = Sea { turn_time: 1s }, tx = Tx.for_test(), players = List<Player>()
  for who in 0..3 {
    players.push(Player { client: sea.connect(edit tx) })
    sea.run(edit tx, players[who].client, :join("p{who}", "lagoon"))
  }

  sea.run(edit tx, players[0].client, each(Command.start(6), :season(2, 6)))
  for (who, act) in steps {
    for edit player in players { player.read_output(edit sea) }

    player = players[who]
    typed: Command = match act {
      :join => :join("p{who}", "lagoon")
      :start => :start(7)
      :invite(guest, dance) => :play(:invite([player.pick(guest)], dance))
      :link(other) => :play(:link(player.pick(other)))
      :rest => :play(:rest)
      :ready => :ready
      :hurry => :hurry
      :look => :look
      :rejoin => :rejoin("lagoon", player.key)
      :drop => {
        sea.disconnect(edit tx, player.client)
        players[who] = Player { client: sea.connect(edit tx), key: player.key }
        continue
      }
      :wait => {
        _ = tasks.sleep(1s)
        sea.call_time(edit tx, "lagoon")
        continue
      }
    }

    // As in the server, a command that's refused changes nothing.
    var draft = copy sea
    draft.run(edit tx, player.client, typed) catch _ { continue }
    sea = draft
  }

  for edit player in players {
    player.read_output(edit sea)
    sea.disconnect(edit tx, player.client)
  }

  _ = tasks.sleep(2m)
  sea.call_time(edit tx, "lagoon")
  expect sea.reefs.is_empty() and sea.deserted.is_empty() and sea.clients.is_empty()
  expect sea.seated.is_empty()
}

test "a client that falls too far behind is cut off, and its outbox stops growing" {
  var sea = Sea { turn_time: 1s }, tx = Tx.for_test()
  client = sea.connect(edit tx)
  for _ in 0..200 { sea.run(edit tx, client, :help) }
  outbox = sea.take_outbox(client)
  expect outbox.is_last and outbox.text.ends_with("You fell too far behind.\n")
  expect outbox.text.size < max_outbox_size + 100
}

// A connection may have read another line by the time that its seat is taken over.
test "a client whose seat was taken over can't move for it, or give it up" {
  var sea = Sea { turn_time: 1s }, tx = Tx.for_test()
  var ann = Player { client: sea.connect(edit tx) }
  sea.run(edit tx, ann.client, :join("ann", "lagoon"))
  sea.run(edit tx, ann.client, :start(6))
  ann.read_output(edit sea)

  taker = sea.connect(edit tx)
  sea.run(edit tx, taker, :rejoin("lagoon", ann.key))
  _ = sea.take_outbox(taker)
  typed = each(Command.play(:rest), :look)
  sea.run(edit tx, ann.client, typed)
  expect sea.take_outbox(ann.client).text == "Your seat was taken over with your key.\n"

  // Even if its connection carried on after that, it would have no seat.
  expect sea.run(edit tx, ann.client, typed) fails command.Refusal { .. }

  sea.disconnect(edit tx, ann.client)
  expect not sea.has_output(taker)
  sea.run(edit tx, taker, :play(:rest))
  expect sea.take_outbox(taker).text.contains("Morning 2 of 4")
}

test "a client whose seat was taken over can't take it back as its connection closes" {
  var sea = Sea { turn_time: 1s }, tx = Tx.for_test()
  var ann = Player { client: sea.connect(edit tx) }
  sea.run(edit tx, ann.client, :join("ann", "lagoon"))
  sea.run(edit tx, ann.client, :start(6))
  ann.read_output(edit sea)

  taker = sea.connect(edit tx)
  for client in [taker, ann.client] { sea.run(edit tx, client, :rejoin("lagoon", ann.key)) }
  expect sea.take_outbox(ann.client).is_last
  sea.disconnect(edit tx, ann.client)

  expect not sea.take_outbox(taker).is_last
  sea.run(edit tx, taker, :play(:rest))
  expect sea.take_outbox(taker).text.contains("Morning 2 of 4")
}

// Six of these reefs start with a client, and the other six are the next to be pushed out.
type Solo = Int where 0 <= it < 12
type Visit = rejoin(Solo) | drop(Solo) | quit(Solo) | pass_turn

fn expect_last_100_kept(visits: [Visit]) {
  var sea = Sea { turn_time: 10s }, tx = Tx.for_test(), keys = List<Text>()
  var present = Map<Int, ClientId>(), kept = List<Int>(), turns_passed = 0
  for at in 0..106 {
    client = sea.connect(edit tx)
    sea.run(edit tx, client, :join("ann", "reef{at}"))
    sea.run(edit tx, client, :start(6))
    keys.push(key_in(sea.take_outbox(client).text))
    if at < 6 {
      present[at] = client
    } else {
      sea.disconnect(edit tx, client)
      kept.push(at)
    }
  }

  for visit in visits {
    match visit {
      :rejoin(at) => {
        if present.has(at) { continue }
        client = sea.connect(edit tx)
        sea.run(edit tx, client, :rejoin("reef{at}", keys[at]))
        expect sea.take_outbox(client).text.contains("You are ann: ") == kept.has(at)
        if kept.has(at) { present[at] = client }
        kept.retain(other => other != at)
      }
      :drop(at) => {
        sea.disconnect(edit tx, present.swap_remove(at) else continue)
        kept.push(at)
        if kept.size > 100 { _ = kept.remove(0) }
      }
      :quit(at) => sea.run(edit tx, present.swap_remove(at) else continue, :quit)
      :pass_turn => {
        // No game can end before its waves begin.
        if turns_passed == game.dance_mornings { continue }
        turns_passed += 1
        _ = tasks.sleep(10s)
        for at in reverse 0..keys.size { sea.call_time(edit tx, "reef{at}") }
      }
    }

    expect Set.of(sea.reefs.keys()) == Set.of((kept + present.keys()).map(at => Name("reef{at}")))
  }
}

test "the games that are kept are the 100 that were deserted last" (visits: List<Visit>)
    with Random = FakeRandom { seed: 1 } {
  expect_last_100_kept(visits)
}

test "a rejoin gives up a game's place among the deserted, and a turn's end doesn't change it" {
  expect_last_100_kept([:rejoin(6), :drop(0), :drop(1), :pass_turn, :drop(6), :drop(2), :rejoin(6)])
}
