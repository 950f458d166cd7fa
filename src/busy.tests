// Many reefs run out of time together on a busy server. Work takes no simulated time, so here a
// crowd moves the clock on whenever it's given the core.
import clock { FakeRandom }
import sim
import tasks
import ./helpers/clients { ask, connect, receive }
import ./helpers/still_clock { StillClock }
import ./reef { ClientId }
import ./sea { Shared }

const turn_time = 2m
const crowd_time = 1s  // A crowd of 7,000 holds up a reply by well under this.

with Shared = sea.new(turn_time), Clock = StillClock(), Random = FakeRandom { seed: 1 }

type Reefs = Int where 1 <= it <= 60

// Seven turns take a season to its first break.
type HeadStart = Int where 0 <= it <= 7

fn begin_season(reef: Str, head_start: HeadStart) -> ClientId {
  client = connect()
  var told = ask(client, "join ann {reef}") + ask(client, "season 2 6")
  for _ in 0..head_start {
    if not told.contains("Slack water") { told = ask(client, "rest") }
  }

  client
}

test "however many turns and breaks run out together on a busy server, each ends within five seconds" (
  reefs: Reefs,
  head_start: HeadStart,
) {
  sim.set_max_delay(0ms)
  players = List.filled_by(reefs, at => begin_season("reef{at}", (head_start + at) % 8))
  Clock.passed = turn_time
  tasks.cancel_when(() => {
    // The server first looks at its clock after half a second.
    _ = tasks.sleep(500ms)
    while Clock.passed < turn_time + 5s {
      Clock.passed += crowd_time
      _ = tasks.sleep(0s)
    }

    for player in players { expect receive(player).starts_with("Time is up for ann.\n") }
  }, sea.keep_time)
}
