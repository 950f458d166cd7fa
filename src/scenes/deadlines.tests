// A turn ends in time, whoever is silent or gone.
import server/scenarios { checkpoint, close, wait }
import ../helpers/players { everyone_rests, join_for_key, receive, send, six, start_game }
import ../main { with_server }

test "a silent player rests when time is up, and each turn gets its full time" with scenarios {
  with_server(() => {
    start_game()
    _ = send("ann", "invite bo to flash")
    _ = send("bo", "invite ann to flash")
    for name in ["cy", "di", "ed"] { _ = send(name, "rest") }
    wait(110s)
    expect receive("ann") == ""

    wait(10s)
    told = receive("ann")
    expect told.starts_with("Time is up for flo.\n\nann (flash) dances with bo (flash).")
    expect told.contains("Morning 2 of 4 ~~~  (120 seconds left)")

    wait(110s)
    expect receive("ann") == ""
    _ = everyone_rests(six)
    wait(110s)
    expect receive("ann") == ""
  })
}

test "a game in which nobody types still ends, and then the clock stops" with scenarios {
  with_server(() => {
    _ = send("ann", "join ann\nstart 6")
    for _ in 0..7 { wait(121s) }
    expect receive("ann").contains("The tide turns")
    wait(121s)
    expect receive("ann") == ""
  })
}

test "a player who drops out keeps a seat, but isn't waited for" with scenarios {
  with_server(() => {
    start_game()
    for name in six[..5] { _ = send(name, "rest") }
    close("flo")
    wait(1s)
    told = receive("ann")
    expect told.starts_with("flo has drifted off") and told.contains("Morning 2 of 4")
    expect send("ann", "invite flo to sway") == "Chosen, in secret. Waiting for bo, cy, di, ed.\n"
  })
}

test "a player who keeps coming back and never chooses can't hold up a game, at any reef"
    with scenarios {
  with_server(() => {
    reefs = ["lagoon", "cove"]
    keys = reefs.map(name => join_for_key("stall-{name}-0", "bo {name}"))
    for name in reefs { _ = send(name, "join ann {name}\nstart 6") }

    // Each try takes over the seat from the one before, so bo is always waited for.
    started = checkpoint().at
    var told: List<Text> = ["", ""], tries = 0
    while checkpoint().at - started < 7 * 121_000 {
      tries += 1
      for at, name in reefs {
        _ = send("stall-{name}-{tries}", "rejoin {name} {keys[at]}\nlook\nlink bo\nstart 5")
        told[at] += receive(name)
      }

      wait(50s)
    }

    for at, name in reefs {
      expect (told[at] + receive(name)).count("The tide turns") == 1
    }
  })
}
