// The room that a full server keeps for keys.
import tasks
import server/scenarios { close, wait, write_bytes, write_bytes_until }
import ../helpers/players { join_for_key, receive, send }
import ../main { with_connections }
import ../words

const sea_is_full = "The sea is full. Try again later.\n"

// Has people join reefs of their own, and start games. Returns a line to rejoin each.
fn seat_players(count: Int) -> List<Text> {
  List.filled_by(count, at => {
    key = join_for_key("p{at}", "ann reef{at}")
    _ = send("p{at}", "start 6")
    "rejoin reef{at} {key}"
  })
}

type Capacity = Int where 3 <= it <= 12
type Several = Int where 1 <= it <= 12
type Seconds = Int where 1 <= it <= 6

// None but the first gets a seat. Whoever chatters types something every second.
type Manner = joins | is_silent | trails_off | chatters

type CrowdStep = arrive(Manner, Several) | leave | pause(Seconds)

// The lists hold the names of strangers' connections.
data Crowd { arrivals: Int = 0, seated: List<Text> = [], chattering: List<Text> = [] }

fn Crowd.apply(edit self, step: CrowdStep) {
  match step {
    :arrive(manner, count) => {
      for _ in 0..count { @arrive(manner) }
    }
    :leave => close(@seated.pop() else return)
    :pause(seconds) => {
      for _ in 0..seconds {
        wait(1s)
        @chattering.retain(name => not write_bytes(name, "look\n", 100ms).is_closed())
      }
    }
  }
}

fn Crowd.arrive(edit self, manner: Manner) {
  @arrivals += 1
  name = "stranger{@arrivals}"
  opening: Text = match manner {
    :joins => "join ann {name}\n"
    :is_silent => ""
    :trails_off => "joi"
    :chatters => "look\n"
  }

  reply = write_bytes(name, opening, 100ms)
  if reply.is_closed() {
    expect reply.bytes().ends_with(sea_is_full)
  } else if manner is :joins {
    expect reply.bytes().contains("Welcome")
    @seated.push(name)
  } else if manner is :chatters {
    @chattering.push(name)
  }
}

test "a fifth of the connections, up to 100, can only be taken by keys" with scenarios {
  (capacity, open) = each((2, 1), (25, 20), (51, 41), (510, 410))
  with_connections(capacity, () => {
    for at in 0..open {
      expect send("p{at}", "join ann reef{at}").contains("Welcome")
    }

    refused = write_bytes("late", "join bo\nhelp\n", 1s)
    expect refused.bytes() == "{words.greeting}\n{sea_is_full}" and refused.is_closed()
    expect send("p0", "join bo") == "! You're already at reef0.\n"

    expect send("p0", "quit") == "Goodbye.\n"
    expect send("next", "join bo").contains("Welcome")
  })
}

test "when keys and joins reach a full sea at once, the keys get in and the joins don't"
    with scenarios {
  with_connections(20, () => {
    rejoins = seat_players(16)
    for at in 0..2 {
      close("p{at}")
      wait(1s)
      expect send("stranger{at}", "join ann cove{at}").contains("Welcome")
    }

    lines = rejoins[..2] + ["join cy", "join di"]
    replies = simulate(only: [], () => tasks.map_index(4, i => {
      write_bytes_until("new{i}", "{lines[i]}\n", 5s, reply => {
        reply.bytes().contains("is back") or reply.bytes().contains("is full")
      })
    }))

    expect replies[..2].all(reply => reply.bytes().contains("\nann is back.\n"))
    expect replies[2..].all(reply => reply.bytes().ends_with(sea_is_full))
  })
}

test "a full sea gives a connection five seconds to use its key" with scenarios {
  with_connections(5, () => {
    rejoins = seat_players(4)
    _ = receive("slow")
    wait(4700ms)
    expect send("slow", rejoins[0]).starts_with("ann is back.\n")

    _ = receive("slower")
    wait(5500ms)
    closing = write_bytes("slower", "", 1s)
    expect closing.bytes() == sea_is_full and closing.is_closed()
    expect send("slow", "look").contains("Morning 1 of 4")
  })
}

test "those without a seat are only closed while room is needed, and the earliest first"
    with scenarios {
  with_connections(5, () => {
    for at in 0..4 { _ = receive("silent{at}") }
    wait(1m)
    for at in 0..4 { expect receive("silent{at}") == "" }

    expect send("ann", "join ann").contains("Welcome")
    wait(1m)
    expect receive("silent0") == sea_is_full
    for at in 1..4 { expect receive("silent{at}") == "" }
  })
}

test "a flood of silent connections keeps no key waiting, and closes nobody who is midway in a line"
    with scenarios {
  with_connections(25, () => {
    rejoins = seat_players(20)
    _ = write_bytes("p1", "lo", 100ms)
    wait(6m)
    for at in 0..60 { _ = receive("silent{at}") }
    expect send("new", rejoins[0]).contains("\nann is back.\n")
    expect send("p1", "ok").contains("Waiting for ann.")
  })
}

test "however strangers fill the sea, a key works six seconds later, and nobody loses a seat" (
  capacity: Capacity,
  before_drop: List<CrowdStep>,
  after_drop: List<CrowdStep>,
) with scenarios {
  with_connections(capacity, () => {
    _ = send("ann", "join ann")
    key = join_for_key("bo", "bo")
    _ = send("ann", "season 9 6")

    var crowd = Crowd {}
    for step in before_drop { crowd.apply(step) }
    close("bo")
    for step in after_drop { crowd.apply(step) }
    crowd.apply(:pause(6))

    expect send("bo", "rejoin lagoon {key}").contains("\nbo is back.\n")
    expect send("ann", "look").contains("Waiting for ann, bo.")
    for name in crowd.seated {
      expect send(name, "look").starts_with("Gathered at {name}: ann.")
    }
  })
}
