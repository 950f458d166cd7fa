// Three people come and go at random while the clock runs. After each step, the server has to agree
// with a plain model of whose key works, which turn it is, and who has chosen.
import clock { FakeRandom }
import codec
import tasks
import ./clients { ask, connect, disconnect }
import ./reef { ClientId }
import ./sea { Shared }

const turns: List<Text> = [
  "Morning 1", "Morning 2", "Morning 3", "wave 1", "wave 2", "wave 3", "wave 4",
]

type Who = Int where 0 <= it < 3

// A game of short turns ends while it's deserted, and one of long turns outlasts the wait.
table Pace | turn_seconds: Int {
  quick    | 10
  steady   | 50
  slow     | 600
}

table Pause | seconds: Int {
  moment    | 1
  short     | 15
  minute    | 60
  long      | 119
}

type Step = rest(Who) | drop(Who) | quit(Who) | rejoin(Who) | all_drop | wait(Pause)
type Presence = here | cut_off | quit

data Person { presence: Presence = :here, has_chosen: Bool = false }

// Times are in milliseconds. Nobody ever links, so a game takes all of its turns.
data Model {
  turn_time: Int,
  people: List<Person>,
  now: Int = 0,
  turn: Int = 0,
  deadline: Int,
  last_left: Int = 0,
  is_dropped: Bool = false,
}

fn Model.is_deserted(self) -> Bool { @people.all(person => person.presence is not :here) }

fn Model.has_game(self) -> Bool { not @is_dropped and @turn < turns.size }

fn Model.is_awaited(self, who: Who) -> Bool { @people[who] == Person {} }

fn Model.end_turn(edit self, at: Int) {
  @turn += 1
  @deadline = at + @turn_time
  for edit person in @people { person.has_chosen = false }
}

fn Model.end_turn_if_ready(edit self) {
  if not @is_deserted() and not @people.has(Person {}) { @end_turn(@now) }
}

fn Model.leave(edit self, who: Who, presence: Presence) {
  @people[who].presence = presence
  @last_left = @now
  if @people.all(person => person.presence is :quit) { @is_dropped = true }
  @end_turn_if_ready()
}

// The server looks at its clock twice a second, halfway between the model's half seconds.
fn Model.wait(edit self, seconds: Int) {
  for _ in 0..2 * seconds {
    tick = @now + 250
    if @is_deserted() and tick >= @last_left + 120_000 { @is_dropped = true }
    if tick >= @deadline { @end_turn(tick) }
    @now += 500
  }
}

fn key_of(who: Int) -> List<u8> { List.filled(16, u8(who)) }

fn ranking_in(told: Str) -> List<Text> {
  rows = told.lines().filter(line => line.starts_with("  ") and line.trim()[0].is_digit())
  rows.first_items(5).map(row => Text(row.words().get(1) else panic("a row has a name")))
}

data World { model: Model, clients: List<ClientId>, rankings: List<List<Text>> }

// Six people start a game, so that no wild seahorse can shorten it, and three of them quit.
fn World.new(turn_time: Int) -> World {
  var clients = List.filled_by(6, _ => connect())
  for who, client in clients {
    Random.bytes.answer_next(key_of(who))
    _ = ask(client, "join p{who}")
  }

  _ = ask(clients[0], "start")
  for client in clients.split_off(3) {
    _ = ask(client, "quit")
    disconnect(client)
  }

  World {
    model: Model { turn_time, people: List.filled(3, Person {}), deadline: turn_time },
    rankings: clients.map(client => ranking_in(ask(client, "look"))),
    clients,
  }
}

fn World.is_here(self, who: Who) -> Bool { @model.people[who].presence is :here }

fn World.leave(edit self, who: Who, presence: Presence) {
  if not @is_here(who) { return }
  if presence is :quit { expect ask(@clients[who], "quit") == "Goodbye.\n" }
  disconnect(@clients[who])
  @model.leave(who, presence)
}

fn World.apply(edit self, step: Step) {
  match step {
    :rest(who) => {
      if not @is_here(who) { return }
      expect not ask(@clients[who], "rest").starts_with("!")
      @model.people[who].has_chosen = true
      @model.end_turn_if_ready()
    }
    :drop(who) => @leave(who, :cut_off)
    :quit(who) => @leave(who, :quit)
    :all_drop => {
      for who in 0..3 { @leave(who, :cut_off) }
    }
    :rejoin(who) => {
      client = connect()
      told = ask(client, "rejoin lagoon {codec.hex(key_of(who))}")
      expect told.contains("You are p{who}: ") and ranking_in(told) == @rankings[who]
      expect told.contains("\nYou have chosen: rest\n") == @model.people[who].has_chosen
      if @is_here(who) { disconnect(@clients[who]) }
      @clients[who] = client
      @model.people[who].presence = :here
      @model.end_turn_if_ready()
    }
    :wait(pause) => {
      _ = tasks.sleep(1s * pause.seconds)
      @model.wait(pause.seconds)
    }
  }
}

fn World.expect_same_game(self) {
  expect ask(connect(), "join stranger").starts_with("! A game is under way")

  seconds_left = (@model.deadline - @model.now).ceil_div(1000)
  awaited = [0, 1, 2].filter(who => @model.is_awaited(who)).map(who => "p{who}")
  for who, client in @clients {
    if not @is_here(who) { continue }
    told = ask(client, "look")
    expect told.contains("{turns[@model.turn]} of 4 ~~~  ({seconds_left} second")
    expect told.contains("\nYou have chosen: rest\n") == @model.people[who].has_chosen
    expect told.ends_with("\nWaiting for {awaited.join(", ")}.\n")
  }
}

fn expect_reef_has_vanished() {
  for who in 0..6 {
    told = ask(connect(), "rejoin lagoon {codec.hex(key_of(who))}")
    expect told == "! No seat there has that key.\n"
  }

  expect ask(connect(), "join stranger").contains("Gathered at lagoon: stranger.")
}

fn play(pace: Pace, steps: [Step]) {
  _ = tasks.sleep(250ms)
  var world = World(1000 * pace.turn_seconds)
  for step in steps {
    world.apply(step)
    if not world.model.has_game() {
      expect sea.peek() is none
      if world.model.is_deserted() { expect_reef_has_vanished() }
      return
    }

    world.expect_same_game()
  }
}

test "however people come and go, a game is kept and moves on just as the model says" (
  pace: Pace,
  steps: List<Step>,
) with Shared = sea.new(1s * pace.turn_seconds), Random = FakeRandom { seed: 1 } {
  tasks.cancel_when(() => play(pace, steps), sea.keep_time)
}
