// Plays a random game, and then a twin of it in which the other people have different secrets. One
// player, the spy, does the same in both, and has to be sent the same bytes at the same moments.
import clock { FakeRandom }
import codec
import random
import tasks
import ./deal { Deal, PlayerCount, Seat }
import ./game { Choice, Dance, Game, Step, Turn }
import ./harmony
import ./helpers/clients { connect, disconnect, receive }
import ./reef { ClientId }
import ./sea { Shared }
import ./talk

const turn_time = 2s

// The first seats are people's, and wild seahorses have the rest.
data Setup {
  people: Size,
  spy: Seat,
  deal_seeds: List<Int>,  // as `deal.from_seeds` takes them
  keys: List<u8>,         // Each person's key is this byte, repeated.
  luck: u64,              // decides the wild seahorses' names and moves
}

type Event =
  | move(Seat, Choice)
  | line(Seat, Text)
  | hurry(Seat)
  | drop(Seat)
  | rejoin(Seat)
  | time_up
  | nothing

// `heard` has an item for each event, with all that the spy and a passer-by were then sent.
data World {
  setup: Setup,
  names: List<Text> = [],
  clients: List<ClientId> = [],
  passer_by: ClientId,
  heard: List<Text> = [],
}

fn Setup.players(self) -> Size { @deal_seeds.size - 1 }

fn Setup.key(self, seat: Seat) -> List<u8> { List.filled(16, @keys[seat]) }

// Gathers the people, and starts their game.
fn World.new(setup: Setup) -> World {
  var world = World { setup, passer_by: connect() }
  for seat in 0..setup.people {
    world.names.push("p{seat}")
    world.clients.push(connect())
    Random.bytes.answer_next(setup.key(seat))
    talk.type_line(world.clients[seat], "join p{seat}")
  }

  for seed in [Int(setup.luck >> 1)] + setup.deal_seeds { Random.below.answer_next(seed) }
  talk.type_line(world.clients[0], "start {setup.players()}")
  expect sea.peek_game()?.deal == deal.from_seeds(setup.deal_seeds)

  world.listen()
  if world.heard[0].cut_text("From the wild: ").1 is some(rest) {
    for name in rest.cut('.').0.split_text(", ") { world.names.push(name) }
  }

  world
}

fn World.listen(edit self) {
  spy = @clients[@setup.spy]
  talk.type_line(spy, "look")
  for line in ["look", "rest", "join p0"] {
    if sea.peek_game() is not none { talk.type_line(@passer_by, line) }
  }

  // Once the tide turns, there are no more secrets.
  @heard.push(receive(@passer_by) + receive(spy).cut_text("~~~ The tide turns ~~~").0)
}

// Returns false if the event was a move by someone other than the spy, and it was refused.
fn World.apply(edit self, event: Event) -> Bool {
  for seat, client in @clients {
    if seat != @setup.spy { _ = receive(client) }
  }

  match event {
    :move(seat, choice) => talk.type_line(@clients[seat], @line_for(choice))
    :line(seat, line) => talk.type_line(@clients[seat], line)
    :hurry(seat) => talk.type_line(@clients[seat], "hurry")
    :drop(seat) => {
      disconnect(@clients[seat])
      @clients[seat] = connect()
    }
    :rejoin(seat) => {
      @clients[seat] = connect()
      talk.type_line(@clients[seat], "rejoin lagoon {codec.hex(@setup.key(seat))}")
    }
    :time_up => _ = tasks.within(turn_time + 100ms, sea.keep_time)
    :nothing => {}
  }

  @listen()
  event is not :move(seat, _) or not receive(@clients[seat]).starts_with("!")
}

fn World.line_for(self, choice: Choice) -> Text {
  match choice {
    :rest => "rest"
    :reach(other) => "link {@names[other]}"
    :invite(guests, dance) =>
      "invite {guests.map(guest => @names[guest]).join(" ")} to {dance.name}"
  }
}

fn random_setup(players: PlayerCount, edit rng: random.Rng) -> Setup {
  people = if rng.chance(0.5) { Size(players) } else { rng.between(2, players) }
  keys = List.filled_by(people, seat => u8(seat))
  loop {
    deal_seeds = List.filled_by(players + 1, _ => rng.below(1 << 40))
    if has_harmony(deal.from_seeds(deal_seeds)) {
      return Setup { people, spy: rng.below(people), deal_seeds, keys, luck: rng.next() }
    }
  }
}

// The server would deal again if there were none.
fn has_harmony(dealt: Deal) -> Bool { harmony.find(dealt.rankings) is not none }

// Some moves break a rule, so that refusals are compared too. The spy never leaves for long.
fn random_event(setup: Setup, turn: Turn, edit rng: random.Rng) -> Event {
  seat = if rng.chance(0.2) { setup.spy } else { rng.below(setup.people) }
  players = setup.players()

  // Neighbors often choose each other, so there are plenty of dances and links.
  var picks: List<Seat> = [(seat + 1) % players, (seat + players - 1) % players]
  rng.shuffle(edit picks)
  if rng.chance(0.3) { picks.insert(rng.below(3), rng.below(players)) }
  if rng.chance(0.3) { picks.truncate(picks.size - 1) }

  invitation: Choice = :invite(picks, Dance.all[rng.below(3)])
  is_morning = turn is :morning(_)
  match rng.below(27) {
    0 => :time_up
    1 if seat != setup.spy => :drop(seat)
    1..=3 => :rejoin(seat)
    4 => :line(seat, rng.choice(["look", "start", "link nobody", "dance"]) else "")
    5 => :move(seat, :rest)
    6 => :move(seat, if is_morning { :reach(picks[0]) } else { invitation })
    7..=9 => :hurry(seat)
    else => :move(seat, if is_morning { invitation } else { :reach(picks[0]) })
  }
}

// A game as it was played. `turn` is none if it's over.
data History { events: List<Played> = [], steps: List<Step> = [], turn: Turn? = :morning(1) }
data Played { turn: Turn, event: Event, is_accepted: Bool }

// Returns the position in `events` of the move that counted for `seat`, if that turn has ended.
fn History.final_move(self, seat: Seat, turn: Turn) -> Int? {
  if turn == @turn { return none }
  @events.find_last_where(played => {
    played.turn == turn and played.is_accepted and played.event is :move(mover, _) and mover == seat
  })
}

// Returns the event with all left out of it that the spy has no right to know.
fn History.discreet_event(self, setup: Setup, at: Int) -> Event {
  Played { turn, event, is_accepted } = @events[at]
  if event is :line(seat, _) and seat != setup.spy { return :nothing }
  :move(seat, choice) = event else return event
  if seat == setup.spy { return event }
  if not is_accepted { return :nothing }
  if @final_move(seat, turn) != at { return :move(seat, :rest) }

  match choice {
    :invite(_, dance) => {
      danced = @steps.filter(step => step.dancer == seat and turn == :morning(step.morning))
      if danced.size > 0 {
        return :move(seat, :invite(danced.map(step => step.partner), dance))
      }
    }
    :reach(other) => {
      is_returned = @final_move(other, turn) is some(answer)
        and @events[answer].event == :move(other, :reach(seat))
      if is_returned or setup.is_felt_by_spy(other) { return event }
    }
    :rest => {}
  }

  :move(seat, :rest)
}

// A wild seahorse acts on what it feels, and the spy may see what it does.
fn Setup.is_felt_by_spy(self, feeler: Seat) -> Bool { feeler == @spy or feeler >= @people }

// Gives the other people new keys, and new tastes and rankings that fit what their dances showed.
fn Setup.with_other_secrets(self, steps: [Step], edit rng: random.Rng) -> Setup {
  var twin = copy self
  original = deal.from_seeds(@deal_seeds)
  for seat in 0..@people {
    if seat == @spy { continue }
    twin.keys[seat] += 100
    for _ in 0..40 {
      var seeds = copy twin.deal_seeds
      seeds[1 + seat] = rng.below(1 << 40)
      dealt = deal.from_seeds(seeds)
      fits = steps.all(step => step.dancer != seat or @shown(dealt, step) == @shown(original, step))
      if fits and has_harmony(dealt) {
        twin.deal_seeds = seeds
        break
      }
    }
  }

  twin
}

// What README.md says that a dance shows: one wish, its place among the wishes, and a glow.
fn Setup.shown(self, dealt: Deal, step: Step) -> (Text, Int?, Int?) {
  taste = dealt.tastes[step.dancer]
  glow = min(dealt.place(step.dancer, step.partner) / 2, 2)
  (
    taste.ideal.describe(step.dance.shows),
    taste.priorities.find(step.dance.shows),
    if @is_felt_by_spy(step.partner) { glow } else { none },
  )
}

// Plays at most `length` random events, and compares the game with its twin.
fn expect_secrets_kept(players: PlayerCount, seed: Int, length: Int) -> History {
  var rng = random.new(seed), history = History {}
  setup = random_setup(players, edit rng)
  heard = with Shared = sea.new(turn_time), Random = FakeRandom { seed: setup.luck } {
    var world = World(setup)
    while history.turn is some(turn) and history.events.size < length {
      event = random_event(setup, turn, edit rng)
      history.events.push(Played { turn, event, is_accepted: world.apply(event) })
      now = sea.peek_game()
      history.turn = now?.turn
      if now is some(played) { history.steps = played.steps }
    }

    world.heard
  }

  twin = setup.with_other_secrets(history.steps, edit rng)
  with Shared = sea.new(turn_time), Random = FakeRandom { seed: setup.luck } {
    var world = World(twin)
    expect world.heard[0] == heard[0]
    for at in 0..history.events.size {
      _ = world.apply(history.discreet_event(setup, at))
      expect world.heard[at + 1] == heard[at + 1]
    }
  }

  history
}

test "over a whole game, nothing that a player is sent depends on the others' secrets" {
  players = each(6..=10)
  var steps = 0
  for seed in 0..20 {
    history = expect_secrets_kept(players, seed, length: 1000)
    expect history.turn is none
    steps += history.steps.size
  }

  // Games in which hardly anyone danced would show very little.
  expect steps >= 100
}

// A secret that a later dance shows is the same in both games, unless they stop before that dance.
type Length = Int where 0 <= it <= 100

test "partway through a game, nothing has been given away early" (
  players: PlayerCount,
  seed: Int,
  length: Length,
) {
  _ = expect_secrets_kept(players, seed, length)
}

// After that, their moves follow from their rankings, and so the two games would differ.
test "until the first morning ends, nothing depends on the wild seahorses' secrets" (
  players: PlayerCount,
  seed: Int,
) {
  var rng = random.new(seed)
  setup = Setup { ..random_setup(players, edit rng), people: 2, spy: 0 }

  // This deals every other seat again, as if they were all people's.
  all_people = Setup { ..setup, people: players, keys: List.filled(players, 0) }
  twin = Setup { ..setup, deal_seeds: all_people.with_other_secrets([], edit rng).deal_seeds }
  expect deal.from_seeds(twin.deal_seeds) != deal.from_seeds(setup.deal_seeds)
  expect heard_while_inviting(twin) == heard_while_inviting(setup)
}

// The spy invites each seahorse in turn, and nobody else moves.
fn heard_while_inviting(setup: Setup) -> List<Text> {
  with Shared = sea.new(turn_time), Random = FakeRandom { seed: setup.luck } {
    var world = World(setup)
    for guest in 0..setup.players() { _ = world.apply(:move(setup.spy, :invite([guest], :flash))) }
    world.heard
  }
}
