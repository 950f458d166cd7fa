// Beginning a season, its breaks, and who goes wild.
import tasks
import server/scenarios { close, wait }
import ../helpers/players { finish_game, join_for_key, no_seat, receive, send, six }
import ../main { with_server, with_turn_time }
import ../words

const nothing_to_be_ready_for = "! There's nothing to be ready for.\n"

const stayers = ["ann", "di", "ed", "flo"]

// The six play the first game of three. Bo quits in it, and cy is cut off. Returns their keys.
fn lose_two_in_game_1() -> (Text, Text) {
  keys = six.map(name => join_for_key(name, name))
  _ = send("ann", "season 3")
  expect send("bo", "quit").ends_with("Goodbye.\n")
  close("cy")
  standings =
    finish_game(stayers).lines().first_where(line => line.starts_with("After game 1 of 3: "))
  expect standings is some(line) and line.contains(" bo ") and line.contains(" cy ")
  (keys[1], keys[2])
}

test "a season is refused like a game, with hints that name it, and then opens its first game"
    with scenarios {
  with_server(() => {
    _ = send("ann", "join ann")
    for games in ["1", "10", "x", "1 11"] {
      expect send("ann", "season {games}") == "! A season is 2 to 9 games.\n"
    }

    for line in ["season", "season 3 6 6"] {
      expect send("ann", line) == "! Type: season GAMES, or season GAMES 6\n"
    }

    expect send("ann", "season 3 11") == "! A game is for 6 to 10 seahorses.\n"
    expect send("ann", "ready") == nothing_to_be_ready_for
    expect send("ann", "season 3")
      == "! Gathered at lagoon: ann.\nWait for 6, or let wild seahorses fill in. Type: season 3 6\n"

    told = send("ann", "season 3 6").lines()
    expect told[0] == "ann begins a season of 3 games."
    expect told[1].starts_with("From the wild: ") and told[1].count(", ") == 4
    expect told[2..6].join("\n")
      == "\n~~~ Game 1 of 3 ~~~\n\n~~~ Morning 1 of 4 ~~~  (120 seconds left)"
    for line in ["season 3 6", "start 6"] {
      expect send("ann", line) == "! The game has already begun.\n"
    }
  })
}

test "a season needs a seat for everyone, and can't begin during a single game" with scenarios {
  with_server(() => {
    for name in six { _ = send(name, "join {name}") }
    _ = send("gus", "join gus")
    expect send("gus", "season 4 6") == "! 7 have gathered. Type: season 4\n"
    _ = send("gus", "start")
    expect send("gus", "season 4") == "! The game has already begun.\n"
    expect send("gus", "ready") == nothing_to_be_ready_for
  })
}

test "a season in which nobody types still ends, and a single game after it is just that"
    with scenarios {
  with_turn_time("2s", () => {
    _ = send("ann", "join ann\nseason 2 6")
    wait(39s)
    told = receive("ann")
    expect told.contains(
      "\n~~~ Slack water ~~~  (2 seconds left)\nGame 2 of 2 is next. Type: ready\n"
        + "Time is up for ann.\n\n~~~ Game 2 of 2 ~~~\n"
    )
    expect told.count("Champion: ") + told.count("Nobody wins the season.") == 1

    var single = send("ann", "start 6\nlook")
    wait(20s)
    single += receive("ann")
    expect single.contains("The tide turns") and single.contains("Gathered at lagoon: ann.")
    for words in ["Game 1", "After game", "Slack water", "Champion", "season"] {
      expect not single.contains(words)
    }
  })
}

test "in a break, people can only get ready, and that stands through a drop" with scenarios {
  with_server(() => {
    keys = six.map(name => join_for_key(name, name))
    expect send("ann", "season 2\nready").ends_with(nothing_to_be_ready_for)
    expect send("ann", "invite bo to flash").starts_with("Chosen")
    ending = finish_game(six)
    expect ending.contains("\nAfter game 1 of 2: ")
    expect ending.ends_with("water ~~~  (120 seconds left)\nGame 2 of 2 is next. Type: ready\n")

    expect send("gus", "join gus")
      .ends_with("! A game is under way at lagoon. Pick another reef: join gus REEF\n")
    expect send("gus", "ready") == "! Join a reef first. Type: join NAME\n"
    for line in ["rest", "invite bo to sway", "link nobody"] {
      expect send("ann", line) == "! The next game hasn't begun. Type: ready\n"
    }

    for line in ["start", "season 2"] {
      expect send("ann", line) == "! The game has already begun.\n"
    }

    waiting = "Waiting for bo, cy, di, ed, flo.\n"
    _ = receive("bo")
    expect send("ann", "ready\nready") == "Ready. {waiting}".repeat(2)
    expect receive("bo") == ""
    close("ann")
    wait(30s)
    caught_up = "\n" + ending.replace("(120 seconds", "(89 seconds") + waiting
    expect send("ann", "rejoin lagoon {keys[0]}") == "{words.greeting}\nann is back.\n{caught_up}"
    expect send("ann", "look") == caught_up

    for name in six[1..5] { _ = send(name, "ready") }
    for name in six { _ = receive(name) }
    openings = [send("flo", "ready")] + six[..5].map(name => receive(name))
    for opening in openings {
      expect opening.starts_with("\n~~~ Game 2 of 2 ~~~\n\n~~~ Morning 1 of 4 ~~~  (120 seconds")
      expect opening.lines().count(row => row.words().list() is [_, _, _, _, _, "?", "?"]) == 5
    }
  })
}

test "when everyone is ready at once, and twice over, just one game is dealt" with scenarios {
  with_server(() => {
    for name in six { _ = send(name, "join {name}") }
    _ = send("ann", "season 3")
    _ = finish_game(six)
    told = simulate(only: [], () => tasks.map_index(6, i => send(six[i], "ready\nready")))
    wait(5s)
    for seat, name in six {
      heard = told[seat] + receive(name)
      expect heard.count("~~~ Game ") == 1 and heard.count("~~~ Morning 1") == 1
      expect send(name, "look").ends_with("Waiting for ann, bo, cy, di, ed, flo.\n")
    }
  })
}

test "whoever quit goes wild at the next deal, and whoever was cut off keeps their seat"
    with scenarios {
  with_server(() => {
    (bo_key, cy_key) = lose_two_in_game_1()
    for name in stayers { _ = send(name, "ready") }
    expect receive("ann").starts_with("bo has gone wild.\n\n~~~ Game 2 of 3 ~~~\n")
    expect send("bo again", "rejoin lagoon {bo_key}").ends_with(no_seat)

    // Bo invites two of the five, so at least one of these four is among them.
    for name in stayers { _ = send(name, "invite bo cy to sway") }
    var told = receive("ann")
    expect told.contains("bo (") and not told.contains("cy (")
    _ = finish_game(stayers)
    for name in stayers { _ = send(name, "ready") }
    expect not receive("ann").contains("gone wild")

    back = send("cy", "rejoin lagoon {cy_key}")
    expect back.contains("You are cy: ") and back.contains("\nAfter game 2 of 3: ")
    told = finish_game(stayers[..] + ["cy"])
    expect told.contains("\nAfter game 3 of 3: ")
    expect told.contains("Gathered at lagoon: ann, cy, di, ed, flo.")
  })
}

test "whoever quit keeps their seat by coming back in the break, even if they're then cut off"
    with scenarios {
  with_server(() => {
    (bo_key, _) = lose_two_in_game_1()
    expect send("bo again", "rejoin lagoon {bo_key}").contains("~~~ Slack water ~~~")
    if each(true, false) { close("bo again") } else { _ = send("bo again", "ready") }
    for name in stayers { _ = send(name, "ready") }
    told = receive("ann")
    expect told.contains("~~~ Game 2 of 3 ~~~") and not told.contains("gone wild")
    expect send("bo at last", "rejoin lagoon {bo_key}").contains("You are bo: ")
  })
}

test "going wild is announced even when comings and goings aren't, and can follow a quit at once"
    with scenarios {
  with_server(() => {
    (_, cy_key) = lose_two_in_game_1()
    for at in 0..30 { _ = send("cy{at}", "rejoin lagoon {cy_key}") }
    for name in stayers { _ = send(name, "ready") }
    _ = receive("ann")
    expect send("cy29", "quit") == "Goodbye.\n"
    expect receive("ann").starts_with("bo has gone wild.\ncy has gone wild.\n\n~~~ Game 2 of 3")

    // Nobody is left to keep the season for.
    for name in stayers { _ = send(name, "quit") }
    expect send("gus", "join gus").contains("Gathered at lagoon: gus.")
  })
}
