// Three people come, go and hurry each other at random while the clock runs. After each step, the
// server has to agree with a plain model of whose key works, which turn it is, who has chosen, and
// a season's totals.
import clock { FakeRandom }
import codec
import tasks
import ./helpers/clients { ask, connect, disconnect, receive }
import ./helpers/replies { ranking_in }
import ./reef { ClientId }
import ./sea { Shared }

// These repeat in a season, and the last game has no break.
const turns: List<Text> = [
  "Morning 1 of 4", "Morning 2 of 4", "Morning 3 of 4",
  "wave 1 of 4", "wave 2 of 4", "wave 3 of 4", "wave 4 of 4", "Slack water",
]

type Who = Int where 0 <= it < 3

// A game of short turns ends while it's deserted, and one of long turns outlasts the wait.
table Pace | turn_seconds: Int {
  quick    | 10
  steady   | 50
  slow     | 600
}

table Pause | seconds: Int {
  moment    | 1
  short     | 15
  minute    | 60
  long      | 119
}

// To choose is to rest, or in a break to get ready.
type Step = choose(Who) | hurry(Who) | drop(Who) | quit(Who) | rejoin(Who) | all_drop | wait(Pause)
type Presence = here | cut_off | quit | wild

data Person { presence: Presence = :here, has_chosen: Bool = false }

// Times are in milliseconds. At least three never link, so a game takes all of its turns.
data Model {
  games: Int,
  turn_time: Int,
  people: List<Person>,
  now: Int = 0,
  turn: Int = 0,
  deadline: Int,
  hurriers: Set<Who> = Set(),
  last_left: Int = 0,
  is_dropped: Bool = false,
}

fn Model.is_deserted(self) -> Bool { @people.all(person => person.presence is not :here) }

fn Model.has_game(self) -> Bool { not @is_dropped and @turn < @games * turns.size - 1 }

fn Model.is_in_break(self) -> Bool { @turn % turns.size == turns.size - 1 }

fn Model.games_finished(self) -> Int { (@turn + 1) / turns.size }

fn Model.is_awaited(self, who: Who) -> Bool { @people[who] == Person {} }

fn Model.awaited(self) -> Text {
  [0, 1, 2].filter(who => @is_awaited(who)).map(who => "p{who}").join(", ")
}

fn Model.seconds_left(self) -> Int { (@deadline - @now).ceil_div(1000) }

// Returns what the sender is told, and what everyone else who is there is told.
fn Model.hurry(edit self, who: Who) -> (Text, Text) {
  if not @people[who].has_chosen { return ("! The others are waiting for you.\n", "") }

  there = @people.filter(person => person.presence is :here)
  done = there.count(person => person.has_chosen)
  if done < there.size - done { return ("! Too many are still thinking.\n", "") }

  @deadline = min(@deadline, @now + 20_000)
  seconds = @seconds_left().with_noun("second", "seconds")
  call = "p{who} says hurry! {seconds} left for {@awaited()}.\n"
  (call, if @hurriers.add(who) { call } else { "" })
}

fn Model.end_turn(edit self, at: Int) {
  if @is_in_break() {
    for edit person in @people {
      if person.presence is :quit { person.presence = :wild }
    }
  }

  @turn += 1
  @deadline = at + @turn_time
  @hurriers = Set()
  for edit person in @people { person.has_chosen = false }
}

fn Model.end_turn_if_ready(edit self) {
  if not @is_deserted() and not @people.has(Person {}) { @end_turn(@now) }
}

fn Model.leave(edit self, who: Who, presence: Presence) {
  @people[who].presence = presence
  @last_left = @now
  if @games == 1 and @people.all(person => person.presence is :quit) { @is_dropped = true }
  @end_turn_if_ready()
}

// The server looks at its clock twice a second, halfway between the model's half seconds.
fn Model.wait(edit self, seconds: Int) {
  for _ in 0..2 * seconds {
    tick = @now + 250
    if @is_deserted() and tick >= @last_left + 120_000 { @is_dropped = true }
    if tick >= @deadline { @end_turn(tick) }
    @now += 500
  }
}

fn key_of(who: Int) -> List<u8> { List.filled(16, u8(who)) }

// `rankings` has the first that each person was shown in each game. `points` has each seat's, for
// each finished game, as its ending gave them.
data World {
  model: Model,
  clients: List<ClientId>,
  rankings: Map<(Int, Who), List<Text>> = Map(),
  points: List<List<Int>> = [],
}

// Six people start, and three of them leave, so that no wild seahorse can shorten a game. They quit
// a single game. In a season they'd then go wild, so there they're cut off.
fn World.new(games: Int, turn_time: Int) -> World {
  var clients = List.filled_by(6, _ => connect())
  for who, client in clients {
    Random.bytes.answer_next(key_of(who))
    _ = ask(client, "join p{who}")
  }

  _ = ask(clients[0], if games == 1 { "start" } else { "season {games}" })
  for client in clients.split_off(3) {
    if games == 1 { _ = ask(client, "quit") }
    disconnect(client)
  }

  model = Model { games, turn_time, people: List.filled(3, Person {}), deadline: turn_time }
  var world = World { model, clients }
  world.expect_same_game()
  world
}

// Call this at least once in every break.
fn World.note_points(edit self) {
  ending = sea.peek_break()?.ending else return
  if @points.size == @model.games_finished() { return }
  @points.push(List.filled_by(6, seat => {
    row = ending.cut_text("\n  p{seat} ").1 else panic("each seat has a row")
    row.words().first()?.to_int() else panic("a row has points")
  }))
}

fn World.standings(self) -> Text {
  total = List.filled_by(6, seat => @points.sum(points => points[seat]))
  lasted = List.filled_by(6, seat => @points.count(points => points[seat] > 0))
  order = [0, 1, 2, 3, 4, 5].sorted_by(seat => -100 * total[seat] - lasted[seat])
  entries = order.map(seat => "p{seat} {total[seat]}")
  "After game {@model.games_finished()} of {@model.games}: {entries.join(", ")}."
}

// `told` is the answer to `look` or `rejoin`.
fn World.expect_caught_up(edit self, who: Who, told: Str) {
  expect told.contains("\n{@standings()}\n") == (@model.games_finished() > 0)
  if @model.is_in_break() {
    expect told.contains("The tide turns") and not told.contains("You have chosen")
    return
  }

  ranking = @rankings.get_or_insert((@model.games_finished(), who), ranking_in(told))
  expect told.contains("You are p{who}: ") and ranking_in(told) == ranking
  expect told.contains("\nYou have chosen: rest\n") == @model.people[who].has_chosen
}

fn World.is_here(self, who: Who) -> Bool { @model.people[who].presence is :here }

fn World.leave(edit self, who: Who, presence: Presence) {
  if not @is_here(who) { return }
  if presence is :quit { expect ask(@clients[who], "quit") == "Goodbye.\n" }
  disconnect(@clients[who])
  @model.leave(who, presence)
}

fn World.hurry(edit self, who: Who) {
  if not @is_here(who) { return }
  others = [0, 1, 2].filter(other => other != who and @is_here(other))
  for other in others { _ = receive(@clients[other]) }

  (answer, news) = @model.hurry(who)
  expect ask(@clients[who], "hurry") == answer
  for other in others { expect receive(@clients[other]) == news }
}

fn World.apply(edit self, step: Step) {
  match step {
    :choose(who) => {
      if not @is_here(who) { return }
      expect not ask(@clients[who], if @model.is_in_break() { "ready" } else { "rest" })
        .starts_with("!")
      @model.people[who].has_chosen = true
      @model.end_turn_if_ready()
    }
    :hurry(who) => @hurry(who)
    :drop(who) => @leave(who, :cut_off)
    :quit(who) => @leave(who, :quit)
    :all_drop => {
      for who in 0..3 { @leave(who, :cut_off) }
    }
    :rejoin(who) => {
      client = connect()
      told = ask(client, "rejoin lagoon {codec.hex(key_of(who))}")
      if @model.people[who].presence is :wild {
        expect told == "! No seat there has that key.\n"
        return
      }

      // If the turn then ends, the rest is about the next one.
      expect told.starts_with("p{who} is back.\n")
      @expect_caught_up(who, told.cut_text("Waiting for ").0)
      if @is_here(who) { disconnect(@clients[who]) }
      @clients[who] = client
      @model.people[who].presence = :here
      @model.end_turn_if_ready()
    }
    :wait(pause) => {
      for _ in 0..pause.seconds {
        _ = tasks.sleep(1s)
        @model.wait(1)
        @note_points()
      }
    }
  }

  @note_points()
}

fn World.expect_same_game(edit self) {
  expect ask(connect(), "join stranger").starts_with("! A game is under way")

  seconds_left = @model.seconds_left()
  for who in 0..3 {
    if not @is_here(who) { continue }
    told = ask(@clients[who], "look")
    expect told.contains("{turns[@model.turn % turns.size]} ~~~  ({seconds_left} second")
    @expect_caught_up(who, told)
    expect told.ends_with("\nWaiting for {@model.awaited()}.\n")
  }

  // Whoever is away, only a wild seahorse's moves are made for it.
  played = sea.peek_game() else return
  for who, person in @model.people {
    has_moved = person.has_chosen or (person.presence is :wild and played.links.is_loose(who))
    expect (played.choice_of(who) is not none) == has_moved
  }

  for seat in 3..6 { expect played.choice_of(seat) is none }
}

fn expect_reef_has_vanished() {
  for who in 0..6 {
    told = ask(connect(), "rejoin lagoon {codec.hex(key_of(who))}")
    expect told == "! No seat there has that key.\n"
  }

  expect ask(connect(), "join stranger").contains("Gathered at lagoon: stranger.")
}

fn play(games: Int, pace: Pace, steps: [Step]) {
  _ = tasks.sleep(250ms)
  var world = World(games, 1000 * pace.turn_seconds)
  for step in steps {
    world.apply(step)
    if not world.model.has_game() {
      expect not sea.is_under_way()
      if world.model.is_deserted() { expect_reef_has_vanished() }
      return
    }

    world.expect_same_game()
  }
}

test "however people come and go, a game is kept and moves on just as the model says" (
  pace: Pace,
  steps: List<Step>,
) with Shared = sea.new(1s * pace.turn_seconds), Random = FakeRandom { seed: 1 } {
  tasks.cancel_when(() => play(1, pace, steps), sea.keep_time)
}

// Random steps seldom get far, so everyone first plays some of the turns.
type HeadStart = Int where 0 <= it <= 16

test "however people come and go, a season keeps its seats, totals and deadlines as the model says" (
  pace: Pace,
  head_start: HeadStart,
  steps: List<Step>,
) with Shared = sea.new(1s * pace.turn_seconds), Random = FakeRandom { seed: 1 } {
  opening = List.filled_by(3 * head_start, at => Step.choose(at % 3))
  tasks.cancel_when(() => play(3, pace, opening + steps), sea.keep_time)
}

test "a deserted season outlasts its games and breaks, and only whoever last quit goes wild"
    with Shared = sea.new(10s), Random = FakeRandom { seed: 1 } {
  steps: List<Step> = [
    :quit(0),
    :quit(1),
    :rejoin(1),
    :all_drop,
    :wait(:long),
    :rejoin(0),
    :rejoin(1),
    :all_drop,
    :wait(:minute),
    :rejoin(2),
    :drop(2),
    :wait(:minute),
  ]
  tasks.cancel_when(() => play(3, :quick, steps), sea.keep_time)
}

test "a hurry stands when its sender leaves, the reef is deserted, or the undecided come back"
    with Shared = sea.new(600s), Random = FakeRandom { seed: 1 } {
  opening = List.filled_by(3 * each(0..=7), at => Step.choose(at % 3))
  steps: List<Step> = [
    :drop(2),
    :choose(0),
    :hurry(0),
    :rejoin(2),
    :hurry(0),
    :wait(:short),
    :choose(1),
    :hurry(1),
    :hurry(0),
    :drop(0),
    :drop(1),
    :drop(2),
    :wait(:short),
    :rejoin(0),
    :rejoin(1),
    :choose(0),
    :hurry(0),
  ]
  tasks.cancel_when(() => play(2, :slow, opening + steps), sea.keep_time)
}
