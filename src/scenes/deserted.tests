// How long a game is kept once everyone has left it, and what happens to it meanwhile.
import tasks
import server/scenarios { close, wait }
import ../helpers/players { join_for_key, no_seat, receive, send, six }
import ../helpers/replies { ranking_in }
import ../main { with_server, with_turn_time }

test "a game that everyone has left frees its reef after two minutes" with scenarios {
  with_server(() => {
    _ = send("ann", "join ann\nstart 6")
    close("ann")
    wait(119s)
    expect send("bo", "join bo").contains("! A game is under way")
    wait(2s)
    expect send("bo", "join bo").contains("Gathered at lagoon: bo.")
  })
}

test "a deserted game is kept for two minutes each time, and its clock runs on" with scenarios {
  with_turn_time("10m", () => {
    key = join_for_key("ann", "ann solo")
    ranking = ranking_in(send("ann", "start 6"))
    close("ann")
    expect send("bo", "join bo solo")
      .ends_with("! A game is under way at solo. Pick another reef: join bo REEF\n")

    wait(110s)
    told = send("ann", "rejoin solo {key}")
    expect told.contains("Morning 1 of 4 ~~~  (490 seconds left)") and ranking_in(told) == ranking

    close("ann")
    wait(125s)
    expect send("ann", "rejoin solo {key}").ends_with(no_seat)
    expect send("bo", "join bo solo").starts_with("Welcome to solo, bo.")
  })
}

test "a deserted game's turns end when their time is up, until the game does" with scenarios {
  with_turn_time("10s", () => {
    keys = ["soon", "late"].map(name => join_for_key(name, "ann {name}"))
    for name in ["soon", "late"] {
      _ = send(name, "start 6")
      close(name)
    }

    wait(15s)
    expect send("soon", "rejoin soon {keys[0]}").contains("Morning 2 of 4")
    wait(65s)
    expect send("late", "rejoin late {keys[1]}").ends_with(no_seat)
    expect send("bo", "join bo late").contains("Gathered at late: bo.")
  })
}

test "the clock runs through a deserted season, which vanishes once everyone has quit"
    with scenarios {
  with_turn_time("10s", () => {
    key = join_for_key("ann", "ann")
    _ = send("ann", "season 9 6")
    close("ann")
    wait(100s)
    expect send("ann", "rejoin lagoon {key}").contains("\nAfter game 1 of 9: ")
    expect send("ann", "quit") == "Goodbye.\n"
    expect send("again", "rejoin lagoon {key}").ends_with(no_seat)
    expect send("bo", "join bo").contains("Gathered at lagoon: bo.")
  })
}

test "a game vanishes at once if everyone quit, but not if someone was cut off" with scenarios {
  with_server(() => {
    key = join_for_key("alone", "ann solo")
    expect send("alone", "start 6\nquit").ends_with("Goodbye.\n")
    expect send("again", "rejoin solo {key}").ends_with(no_seat)
    expect send("cy", "join cy solo").contains("Gathered at solo: cy.")

    _ = send("ann", "join ann")
    bo_key = join_for_key("bo", "bo")
    _ = send("ann", "start 6")
    close("bo")
    _ = receive("ann")
    expect send("ann", "quit") == "Goodbye.\n"
    expect send("bo", "rejoin lagoon {bo_key}").contains("Morning 1 of 4")
  })
}

test "choices stand in a deserted game, and the turn ends when someone who has chosen is back"
    with scenarios {
  with_server(() => {
    keys = six[..3].map(name => join_for_key(name, name))
    _ = send("ann", "start 6\ninvite bo to flash")
    _ = send("bo", "invite ann to sway")
    for name in six[..3] { close(name) }
    wait(1m)

    (caught_up, news) = send("ann", "rejoin lagoon {keys[0]}").cut_text("Waiting for no one.\n")
    expect caught_up.contains("Morning 1 of 4")
    expect news is some(told) and told.starts_with("\nann (flash) dances with bo (sway).\n")
    expect send("cy", "rejoin lagoon {keys[2]}").contains("Morning 2 of 4")
  })
}

test "friends who are cut off together can all come back at once" with scenarios {
  with_server(() => {
    keys = six.map(name => join_for_key(name, name))
    _ = send("ann", "start")
    for name in six { close(name) }
    wait(1m)
    _ = simulate(only: [], () => tasks.map_index(6, i => send(six[i], "rejoin lagoon {keys[i]}")))
    wait(5s)
    for name in six {
      _ = receive(name)
      told = send(name, "look")
      expect told.contains("Morning 1 of 4") and told.contains("You are {name}: ")
      expect told.ends_with("Waiting for ann, bo, cy, di, ed, flo.\n")
    }
  })
}

test "the 101st deserted game pushes out the one that was deserted longest" with scenarios {
  with_server(() => {
    keys = List.filled_by(101, at => join_for_key("p{at}", "ann reef{at}"))
    for at in 0..101 { _ = send("p{at}", "start 6") }
    for at in 0..101 {
      close("p{at}")
      wait(20ms)
    }

    expect send("p0", "rejoin reef0 {keys[0]}").ends_with(no_seat)
    for at in 1..101 {
      expect send("p{at}", "rejoin reef{at} {keys[at]}").contains("Morning 1 of 4")
    }
  })
}
