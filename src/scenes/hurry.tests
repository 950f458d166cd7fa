// Who may hurry a turn or a break, and what everyone is then told.
import tasks
import server/scenarios { checkpoint, close, wait }
import ../helpers/players {
  everyone_rests, finish_game, join_for_key, receive, send, six, start_game,
}
import ../main { with_server, with_turn_time }

const too_many_thinking = "! Too many are still thinking.\n"

fn expect_each_told(people: [Str], text: Str) {
  for name in people { expect receive(name) == text }
}

// `at` is in milliseconds, as a checkpoint gives it. Seconds left are rounded up, so aim a little
// past a whole one.
fn wait_until(at: Int) { wait(1ms * (at - checkpoint().at)) }

test "a hurry gives the dawdlers 20 seconds, and the next turn gets its full time" with scenarios {
  with_server(() => {
    start_game()
    for name in six[..3] { _ = send(name, "rest") }
    call = "ann says hurry! 20 seconds left for di, ed, flo.\n"
    hurried = checkpoint().at
    expect send("ann", "hurry") == call
    expect_each_told(six[1..], call)

    wait_until(hurried + 5100)
    told = send("di", "look")
    expect told.contains("(15 seconds left)") and not told.contains("hurry")
    for name in ["di", "ed"] { _ = send(name, "rest") }

    wait_until(hurried + 19_800)
    expect receive("flo") == ""
    wait_until(hurried + 20_600)
    for name in six {
      ended = receive(name)
      expect ended.starts_with("Time is up for flo.\n")
      expect ended.contains("Morning 2 of 4 ~~~  (120 seconds left)")
    }

    wait(110s)
    expect receive("ann") == ""
  })
}

test "a hurry is refused until its sender and half of those who are there are done" with scenarios {
  with_server(() => {
    expect send("ann", "hurry").ends_with("\n! Join a reef first. Type: join NAME\n")
    for name in six { _ = send(name, "join {name}") }
    for name in six { _ = receive(name) }
    expect send("ann", "hurry") == "! There's nobody to hurry.\n"
    expect_each_told(six[1..], "")

    started = checkpoint().at
    _ = send("ann", "start")
    for name in six { _ = receive(name) }
    expect send("ann", "hurry") == "! The others are waiting for you.\n"
    for name in ["ann", "bo"] { _ = send(name, "rest") }
    expect send("ann", "hurry") == too_many_thinking
    expect_each_told(six[1..], "")
    wait_until(started + 10_100)
    expect send("ann", "look").contains("(110 seconds left)")

    // Two of five are fewer than half.
    close("ed")
    _ = receive("ann")
    expect send("ann", "hurry") == too_many_thinking
    close("flo")
    for name in six[..4] { _ = receive(name) }
    expect send("cy", "hurry") == "! The others are waiting for you.\n"
    call = "ann says hurry! 20 seconds left for cy, di.\n"
    expect send("ann", "hurry") == call
    expect_each_told(six[1..4], call)
  })
}

test "after a hurry, choices can be changed, and the turn ends once everyone has chosen"
    with scenarios {
  with_server(() => {
    start_game()
    _ = send("ann", "invite di to sway")
    for name in ["bo", "cy"] { _ = send(name, "rest") }
    expect send("bo", "hurry") == "bo says hurry! 20 seconds left for di, ed, flo.\n"
    _ = send("ann", "invite ed to flash")
    _ = send("ed", "invite ann to circle")
    _ = send("di", "rest")
    for name in six { _ = receive(name) }

    dance = "\nann (flash) dances with ed (circle).\n"
    expect send("flo", "rest").starts_with(dance)
    wait(30s)
    for name in six[..5] {
      told = receive(name)
      expect told.starts_with(dance) and not told.contains("Time is up")
    }

    expect receive("flo") == ""
  })
}

test "the linked count as done, and a rejoin after a hurry shows the true time left"
    with scenarios {
  with_server(() => {
    keys = six.map(name => join_for_key(name, name))
    _ = send("ann", "start")
    for _ in 0..3 { _ = everyone_rests(six) }
    _ = send("ann", "link bo")
    _ = send("bo", "link ann")
    for name in six[2..] { _ = send(name, "rest") }
    expect receive("ann").contains("wave 2 of 4")
    expect send("ann", "hurry") == too_many_thinking

    _ = send("cy", "link di")
    hurried = checkpoint().at
    expect send("ann", "hurry") == "ann says hurry! 20 seconds left for di, ed, flo.\n"
    close("di")
    wait_until(hurried + 8100)
    told = send("di", "rejoin lagoon {keys[3]}")
    expect told.contains("(12 seconds left)") and told.ends_with("\nWaiting for di, ed, flo.\n")
    expect not told.contains("hurry")
  })
}

test "a break can be hurried, wild seahorses don't count, and the dawdler keeps seat and total"
    with scenarios {
  with_server(() => {
    for name in ["ann", "bo"] { _ = send(name, "join {name}") }
    _ = send("ann", "season 2 6")
    told = finish_game(["ann", "bo"])
    expect told.contains("Slack water")
    standings = told.lines().first_where(line => line.starts_with("After game 1 of 2: "))
      else panic("the standings are told")
    expect send("ann", "hurry") == "! The others are waiting for you.\n"
    _ = send("ann", "ready")
    call = "ann says hurry! 20 seconds left for bo.\n"
    expect send("ann", "hurry") == call and receive("bo") == call

    wait(19s)
    expect receive("bo") == ""
    wait(2s)
    for name in ["ann", "bo"] {
      expect receive(name).starts_with(
        "Time is up for bo.\n\n~~~ Game 2 of 2 ~~~\n\n~~~ Morning 1 of 4 ~~~  (120 seconds left)"
      )
      expect send(name, "look").ends_with("\n{standings}\nWaiting for ann, bo.\n")
    }
  })
}

test "a late hurry, or a second one, tells the true seconds and doesn't put off the end"
    with scenarios {
  turn_seconds = each(15, 120)
  with_turn_time("{turn_seconds}s", () => {
    for name in six { _ = send(name, "join {name}") }
    started = checkpoint().at
    _ = send("ann", "start")
    for name in six[..5] { _ = send(name, "rest") }
    ends = min(started + 1000 * turn_seconds, checkpoint().at + 20_000)
    _ = send("ann", "hurry")
    expect receive("flo")
      .ends_with("ann says hurry! {min(turn_seconds, 20)} seconds left for flo.\n")

    wait_until(ends - 7900)
    _ = send("bo", "hurry")
    expect receive("flo") == "bo says hurry! 8 seconds left for flo.\n"
    wait_until(ends - 900)
    _ = send("cy", "hurry")
    expect receive("flo") == "cy says hurry! 1 second left for flo.\n"
    wait_until(ends + 600)
    expect receive("flo").starts_with("Time is up for flo.\n")
  })
}

test "when several hurry at once, and twice over, the others hear each of them once in every turn"
    with scenarios {
  with_server(() => {
    start_game()
    for morning in 2..=3 {
      for name in six[..5] { _ = send(name, "rest") }
      _ = simulate(only: [], () => tasks.map_index(5, i => send(six[i], "hurry\nhurry")))
      wait(5s)
      calls = receive("flo").lines().map(line => Text(line))
      expect calls[0].ends_with(" says hurry! 20 seconds left for flo.")
      expect calls.map(call => Text(call.cut_text(" says hurry! ").0)).sorted().join(" ")
        == "ann bo cy di ed"

      wait(16s)
      expect receive("flo").contains("Morning {morning} of 4")
    }
  })
}
