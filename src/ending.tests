// People come, go and play at random. Whoever looks, joins or rejoins while the reef gathers has to
// be shown what those who were there were told as its last game ended, and nothing else.
import clock { FakeRandom }
import ./helpers/clients { ask, connect, disconnect, receive }
import ./helpers/replies { rejoin_line_in }
import ./reef { ClientId }
import ./sea { Shared }
import ./talk

with Shared = sea.new(24h), Random = FakeRandom { seed: 1 }

const tide = "~~~ The tide turns ~~~"

type Who = Int where 0 <= it < 3
type Turns = Int where 1 <= it <= 15
type Step = arrive(Who) | drop(Who) | quit(Who) | start | season | refused_start | play(Turns)

data Person { client: ClientId? = none, rejoin: Text = "rejoin lagoon 0" }

// `ending` is what has to come before "Gathered at".
data World { people: List<Person> = List.filled(3, Person {}), ending: Text = "" }

fn World.clients(self) -> List<ClientId> { @people.filter_map(person => person.client) }

// Takes all that everyone has been sent, and notes the ending if they've just been told one.
fn World.listen(edit self) {
  for client in @clients() {
    (before, gathered) = receive(client).cut_text("\nGathered at ")
    if gathered is not none and before.cut_text(tide).1 is some(rest) { @ending = tide + rest }
  }

  if sea.is_under_way() or @clients().is_empty() { @ending = "" }
}

fn World.expect_ending_first(self, told: Str) { expect told.starts_with("{@ending}Gathered at ") }

// They use their key if it still works, even to take their own seat over, and otherwise they join.
fn World.arrive(edit self, who: Who) {
  client = connect()
  told = ask(client, @people[who].rejoin)
  if told.strip_prefix("p{who} is back.\n") is some(shown) {
    if not sea.is_under_way() { @expect_ending_first(shown) }
    if replace(edit @people[who].client, client) is some(replaced) { disconnect(replaced) }
  } else if not sea.is_under_way() {
    joiner = connect()
    welcome = ask(joiner, "join p{who}")
    rejoin = rejoin_line_in(welcome)
    @expect_ending_first(welcome.cut_text("{rejoin}\n").1 else panic("more follows the key"))
    @people[who] = Person { client: joiner, rejoin }
  }
}

// Someone always stays during a game, to be told its ending.
fn World.leave(edit self, who: Who, says_quit: Bool) {
  if @clients().size == 1 and sea.is_under_way() { return }
  client = @people[who].client.take() else return
  if says_quit { talk.type_line(client, "quit") }
  disconnect(client)
}

fn World.everyone_types(edit self, line: Str) {
  for client in @clients() { talk.type_line(client, line) }
  @listen()
}

fn World.apply(edit self, step: Step) {
  match step {
    :arrive(who) => @arrive(who)
    :drop(who) => @leave(who, says_quit: false)
    :quit(who) => @leave(who, says_quit: true)
    :start => @everyone_types("start 6")
    :season => @everyone_types("season 2 6")
    :refused_start => {
      for client in @clients() { expect not ask(client, "start").contains(tide) }
    }
    :play(turns) => {
      for _ in 0..turns {
        @everyone_types(if sea.peek_game() is none { "ready" } else { "rest" })
      }
    }
  }

  @listen()
  for client in @clients() {
    told = ask(client, "look")
    if not sea.is_under_way() { @expect_ending_first(told) }
    if sea.peek_game() is not none { expect not told.contains(tide) }
  }
}

test "whoever is at a gathering reef is shown its last ending as it was told, and no other" (
  steps: List<Step>,
) {
  // Random steps seldom finish a game, so one is played first.
  opening: List<Step> = [:arrive(0), :arrive(1), each(Step.start, :season), :drop(1), :play(15)]
  var world = World {}
  for step in opening + steps { world.apply(step) }
  expect not ask(connect(), "join stranger cove").contains(tide)
}
