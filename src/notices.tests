// Ann sits at a reef while others do all that they can to be noticed. She has to be sent just the
// lines that a plain model of the limit allows, and they have to get their own answers in full.
import clock { FakeRandom }
import ./helpers/clients { ask, connect, disconnect, receive }
import ./helpers/replies { rejoin_line_in }
import ./helpers/still_clock { StillClock }
import ./reef { ClientId }
import ./sea { Shared }

// The simulated clock gains a millisecond in a long run of work, which would decide whether a
// notice is over 60 seconds old.
with Shared = sea.new(24h), Clock = StillClock(), Random = FakeRandom { seed: 1 }

type Who = Int where 0 <= it < 2
type Times = Int where 1 <= it <= 20
type Seconds = Int where 1 <= it <= 61

// Each of a pest's acts begins by coming to the reef, if it isn't there.
type Act = take_over | drop | quit | chatter | hurry
type Step = pester(Who, Act, Times) | pester_elsewhere | start | wait(Seconds)

data Pest {
  name: Text,
  client: ClientId? = none,
  rejoin: Text? = none,
  has_chosen: Bool = false,
  has_hurried: Bool = false,
}

// `announced` has the time at which ann was told of each coming or going.
data World {
  ann: ClientId,
  pests: List<Pest> = [Pest { name: "bo" }, Pest { name: "cy" }],
  has_started: Bool = false,
  announced: List<Duration> = [],
}

fn World.new() -> World {
  ann = connect()
  _ = ask(ann, "join ann")
  World { ann }
}

fn World.expect_notice(edit self, notice: Str) {
  is_allowed = @announced.count(at => Clock.passed - at <= 60s) < 30
  expect receive(@ann) == if is_allowed { "{notice}\n" } else { "" }
  if is_allowed { @announced.push(Clock.passed) }
}

fn World.gathered(self) -> Int { 1 + @pests.count(pest => pest.client is not none) }

fn World.arrive(edit self, who: Who) {
  client = connect()
  name = @pests[who].name
  if @pests[who].rejoin is some(line) {
    told = ask(client, line)
    expect told.starts_with("{name} is back.\n")
    expect told.contains(if @has_started { "You are {name}: " } else { "Gathered at lagoon: " })
    if replace(edit @pests[who].client, client) is some(replaced) { disconnect(replaced) }
    return @expect_notice("{name} is back.")
  }

  [welcome, advice, gathered, _] = ask(client, "join {name}").lines() else panic("it's cut short")
  expect welcome == "Welcome to lagoon, {name}." and gathered.contains(name)
  @pests[who] = Pest { name, client, rejoin: rejoin_line_in(advice) }
  @expect_notice("{name} swims in. That makes {@gathered()}.")
}

fn World.leave(edit self, who: Who) {
  disconnect(@pests[who].client.take() else panic("the pest is here"))
  name = @pests[who].name
  if @has_started {
    return @expect_notice("{name} has drifted off, but stays in the game.")
  }

  @pests[who].rejoin = none
  @expect_notice("{name} swims off. That leaves {@gathered()}.")
}

fn World.pester(edit self, who: Who, act: Act) {
  if @pests[who].client is none { @arrive(who) }
  client = @pests[who].client else panic("the pest is here")
  match act {
    :take_over => @arrive(who)
    :drop => @leave(who)
    :quit => {
      expect ask(client, "quit") == "Goodbye.\n"
      @leave(who)
    }
    :chatter => {
      for line in ["look", "help", "rest", "invite ann to sway", "link ann", "join ann", "hello"] {
        expect ask(client, line) != ""
      }

      expect ask(client, "ready").starts_with("!")
      if @has_started {
        @pests[who].has_chosen = true
        for line in ["start 6", "season 2 6"] { expect ask(client, line).starts_with("!") }
      }
    }
    :hurry => @hurry(who, client)
  }
}

// Ann never chooses, so a hurry needs every pest who is there to have chosen. Nothing here ends the
// turn, even when its time is up.
fn World.hurry(edit self, who: Who, client: ClientId) {
  told = ask(client, "hurry")
  if @pests.any(pest => pest.client is not none and not pest.has_chosen) {
    expect told.starts_with("!") and receive(@ann) == ""
    return
  }

  expect told.starts_with("{@pests[who].name} says hurry! ") and told.ends_with(" left for ann.\n")
  expect receive(@ann) == if @pests[who].has_hurried { "" } else { told }
  @pests[who].has_hurried = true
}

fn World.apply(edit self, step: Step) {
  match step {
    :pester(who, act, times) => {
      for _ in 0..times { @pester(who, act) }
    }
    :pester_elsewhere => {
      _ = ask(connect(), "join host cove")
      for _ in 0..20 {
        client = connect()
        _ = ask(client, "join pest cove")
        disconnect(client)
      }
    }
    :start => {
      if @has_started { return }
      for who in 0..2 { @pester(who, :chatter) }
      expect ask(@ann, "start 6").contains("Morning 1 of 4")
      @has_started = true
    }
    :wait(seconds) => Clock.passed += 1s * seconds
  }

  expect receive(@ann) == ""
  if not @has_started {
    expect ask(@ann, "look").lines()[0].count(",") + 1 == @gathered()
  }
}

test "whatever the others do, a player is told of 30 comings and goings a minute, and no more" (
  steps: List<Step>,
) {
  var world = World()
  for step in steps { world.apply(step) }
}

test "each of 2,000 uses of a key is answered, and 30 are announced" {
  var world = World()
  world.apply(:start)
  world.apply(:wait(61))
  world.announced.clear()
  for _ in 0..2000 { world.arrive(0) }
  expect world.announced.size == 30

  world.apply(:wait(61))
  world.arrive(0)
  expect world.announced.size == 31
}

test "a pest that never stops is announced again as each notice becomes a minute old" {
  var world = World()
  for _ in 0..200 {
    world.apply(:pester(0, :drop, 1))
    world.apply(:wait(1))
  }

  expect world.announced.size == 4 * 30
}

test "a notice still counts when it's just 60 seconds old, however busy other reefs have been" {
  var world = World()
  world.apply(:pester(0, :drop, 15))
  for _ in 0..40 { world.apply(:pester_elsewhere) }
  world.apply(:wait(60))
  world.apply(:pester(0, :drop, 1))
  expect world.announced.size == 30
}

test "each of 2,000 hurries is answered, and the others hear one from each pest, outside the limit" {
  var world = World()
  world.apply(:start)
  for who in 0..2 { world.apply(:pester(who, :chatter, 1)) }
  if each(true, false) { world.apply(:pester(0, :drop, 20)) }
  for at in 0..2000 {
    world.pester(at % 2, if at % 100 == 99 { :take_over } else { :hurry })
  }

  expect world.pests.all(pest => pest.has_hurried)
}
