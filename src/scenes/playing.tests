// Dancing and linking, and what `look` shows of them.
import tasks
import server/scenarios { close, write_bytes_until }
import ../helpers/players { everyone_rests, join_for_key, receive, send, six, start_game }
import ../main { with_server }

test "nobody hears of an invitation until the morning ends, and then only if it's returned"
    with scenarios {
  with_server(() => {
    start_game()
    expect send("ann", "invite bo cy to flash")
      == "Chosen, in secret. Waiting for bo, cy, di, ed, flo.\n"
    expect send("ann", "invite gus to flash") == "! Nobody here is called gus.\n"
    expect send("ann", "link bo").starts_with("! That's for another morning.")
    expect receive("bo") == "" and receive("cy") == ""

    _ = send("bo", "invite ann to sway")
    for name in ["cy", "di", "ed", "flo"] { _ = send(name, "rest") }
    dance = "\nann (flash) dances with bo (sway).\n"
    expect receive("bo").starts_with("{dance}Only you notice that ann ")
    expect receive("cy").starts_with("{dance}\n~~~ Morning 2 of 4 ~~~")
  })
}

test "eight players may each invite two in a morning" with scenarios {
  with_server(() => {
    for name in six[..] + ["gus", "hal"] { _ = send(name, "join {name}") }
    expect send("ann", "start").contains("\nInvite up to 2. ")
    expect send("ann", "invite bo cy di to sway") == "! You can invite only 2 in a morning.\n"
  })
}

test "nine players may each invite three, and a refused invitation leaves the last one standing"
    with scenarios {
  with_server(() => {
    for name in six[..] + ["gus", "hal", "ivy"] { _ = send(name, "join {name}") }
    expect send("ann", "start").contains("\nInvite up to 3. ")
    expect send("ann", "invite bo cy di to sway").starts_with("Chosen, in secret.")
    expect send("ann", "invite bo cy di ed to sway") == "! You can invite only 3 in a morning.\n"
    expect send("ann", "invite ann to sway") == "! You can't choose yourself.\n"
    expect send("ann", "look").contains("\nYou have chosen: invite bo cy di to sway\n")
  })
}

test "look and rejoin show the dances so far, and your own latest choice" with scenarios {
  with_server(() => {
    keys = six.map(name => join_for_key(name, name))
    _ = send("ann", "start\ninvite bo cy to sway")
    _ = send("bo", "invite ann to flash")
    for name in six[2..] { _ = send(name, "rest") }
    last_prompt = "and a circle the perch.\n"
    expect receive("ann").ends_with(last_prompt)

    dance = "{last_prompt}Morning 1: ann (sway) dances with bo (flash).\n"
    expect send("ann", "look").ends_with("{dance}Waiting for ann, bo, cy, di, ed, flo.\n")
    expect send("ann", "rest\ninvite ed di to circle\nlink bo").contains("! That's for another")

    waiting = "Waiting for bo, cy, di, ed, flo.\n"
    caught_up = "{dance}You have chosen: invite ed di to circle\n{waiting}"
    expect send("ann", "look").ends_with(caught_up)
    close("ann")
    expect send("ann", "rejoin lagoon {keys[0]}").ends_with(caught_up)
    expect send("cy", "look").ends_with("{dance}{waiting}")
  })
}

test "when everyone reaches at once, each links only with the one who reached back" with scenarios {
  with_server(() => {
    start_game()
    for _ in 0..3 { _ = everyone_rests(six) }
    wanted = ["bo", "ann", "ann", "ann", "flo", "ed"]
    told = simulate(only: [], () => tasks.map_index(6, i => {
      write_bytes_until(
        six[i],
        "link {wanted[i]}\n",
        5s,
        reply => reply.bytes().contains("Top score") or reply.bytes().contains("Nobody wins"),
      )
        .bytes()
        .utf8_lossy()
    }))

    links =
      "ann and bo link tails.\nThe current sweeps cy and di together.\ned and flo link tails.\n"
    expect told.all(text => text.contains(links))
  })
}

test "the linked can only watch, and nobody can reach for them" with scenarios {
  with_server(() => {
    start_game()
    for _ in 0..3 { _ = everyone_rests(six) }
    _ = send("ann", "link bo")
    _ = send("bo", "link ann")
    for name in six[2..] { _ = send(name, "rest") }
    told = receive("ann")
    expect told.contains("wave 2 of 4")
    expect told.ends_with("\nYou hold bo's tail. Watch the others.\n")
    for line in ["rest", "link cy"] {
      expect send("ann", line) == "! You're linked, and a link is for good.\n"
    }

    _ = receive("cy")
    expect send("cy", "link ann") == "! That seahorse is already linked.\n"
    expect send("cy", "link") == "! Type: link NAME\n"
  })
}

test "the current pairs seven who only rest by their seats, and leaves the last alone"
    with scenarios {
  with_server(() => {
    seven = six[..] + ["gus"]
    for name in seven { _ = send(name, "join {name}") }
    _ = send("ann", "start")
    for _ in 0..6 { _ = everyone_rests(seven) }

    swept = """
      The current sweeps ann and bo together.
      The current sweeps cy and di together.
      The current sweeps ed and flo together.
      """
    replies = seven.map(name => send(name, "rest"))
    for seat, name in seven {
      told = replies[seat] + receive(name)
      expect told.contains("\n{swept}\n\n~~~ The tide turns ~~~\n")
      expect told.lines().any(row => row.words().list() is ["gus", "0", "alone", ..])
    }
  })
}

test "the first game in README.md runs as it says" with scenarios {
  with_server(() => {
    for name in ["ann", "bo"] { _ = send(name, "join {name}") }
    expect send("ann", "start 6").contains("\n~~~ Morning 1 of 4 ~~~  (120 seconds left)\n")
    _ = send("ann", "invite bo to sway")
    _ = send("bo", "invite ann to flash")
    expect receive("ann").starts_with("\nann (sway) dances with bo (flash).\n")
    for _ in 0..2 { _ = everyone_rests(["ann", "bo"]) }
    _ = send("ann", "link bo")
    told = send("bo", "link ann")
    expect told.contains("\nann and bo link tails.\n") and told.contains("The tide turns")
  })
}
