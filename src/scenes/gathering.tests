// Joining a reef, beginning a game there, and what it shows between games.
import tasks
import server/scenarios { close, wait, write_bytes, write_bytes_until }
import ../helpers/players { finish_game, join_for_key, no_seat, receive, send, six }
import ../main { with_server }

test "players at a reef see each other come and go, and other reefs don't" with scenarios {
  with_server(() => {
    expect receive("ann").contains("join NAME")
    expect send("ann", "join Ann\r").contains("Welcome to lagoon, ann.")
    expect send("bo", "join bo").contains("Gathered at lagoon: ann, bo.")
    expect send("other", "join ann cove").contains("Gathered at cove: ann.")
    expect write_bytes("bo", "quit\n", 1s).is_closed()
    expect receive("ann") == "bo swims in. That makes 2.\nbo swims off. That leaves 1.\n"
    expect receive("other") == ""
  })
}

test "a name is held until its connection ends" with scenarios {
  with_server(() => {
    _ = send("first", "join ann")
    expect send("second", "join ann").ends_with("! That name is taken at lagoon.\n")
    close("first")
    wait(1s)
    expect send("second", "join ann").contains("Welcome")
    expect send("second", "join bo cove") == "! You're already at lagoon.\n"
  })
}

test "ten of eleven players who join at once get in" with scenarios {
  with_server(() => {
    replies = simulate(only: [], () => tasks.map_index(11, i => {
      write_bytes_until("p{i}", "join p{i}\n", 5s, reply => {
        reply.bytes().contains("Welcome") or reply.bytes().contains("is full")
      })
        .bytes()
        .utf8_lossy()
    }))

    expect replies.count(reply => reply.contains("Welcome")) == 10
    expect replies.count(reply => reply.contains("lagoon is full")) == 1
  })
}

test "a game needs six to ten, and then takes no newcomers" with scenarios {
  with_server(() => {
    for name in six[..5] { _ = send(name, "join {name}") }
    expect send("ed", "start").contains("! Gathered at lagoon")
    expect send("ed", "rest") == "! The game hasn't begun. Type: start\n"

    for name in ["flo", "gus"] { _ = send(name, "join {name}") }
    expect send("gus", "start 6") == "! 7 have gathered. Type: start\n"
    expect send("gus", "start 10").contains("  9th  ")
    expect send("gus", "start") == "! The game has already begun.\n"
    expect send("late", "join late").contains("! A game is under way at lagoon.")
  })
}

test "one person can play with wild seahorses, and then play again" with scenarios {
  with_server(() => {
    _ = send("kip", "join kip")
    for players in [10, 7] {
      _ = send("kip", "start {players}")
      expect finish_game(["kip"]).contains("Gathered at lagoon: kip.")
    }
  })
}

test "a reef that's gathering shows how its last game or season ended" with scenarios {
  with_server(() => {
    _ = send("ann", "join ann")
    key = join_for_key("bo", "bo")
    _ = send("ann", "season 2 6")
    _ = finish_game(["ann", "bo"])
    for name in ["ann", "bo"] { _ = send(name, "ready") }
    close("bo")
    (ending, gathered) = finish_game(["ann"]).cut_text("\nGathered at ")
    advice = "Wait for 6, or let wild seahorses fill in. Type: start 6\n"
    expect gathered == "lagoon: ann.\n{advice}" and ending.contains("\nAfter game 2 of 2: ")
    expect ending.contains("\nChampion: ") or ending.ends_with("\nNobody wins the season.\n")

    expect send("bo", "rejoin lagoon {key}").ends_with(no_seat)
    shown = "{ending}Gathered at lagoon: ann, bo.\n{advice}"
    (welcome, after_key) = send("bo again", "join bo").cut_text("type: rejoin lagoon ")
    expect welcome.contains("Welcome to lagoon, bo.") and after_key?.cut('\n').1 == shown
    _ = receive("ann")
    expect send("ann", "look") == shown
    expect send("ann", "start") == "! Gathered at lagoon: ann, bo.\n{advice}"

    begun = send("ann", "start 6\nlook")
    expect not begun.contains("The tide turns") and not begun.contains("After game")
    single = finish_game(["ann", "bo again"]).replace("\n\nGathered at ", "\nGathered at ")
    expect send("ann", "look") == single
    for words in ["After game", "Champion", "season"] { expect not single.contains(words) }

    for name in ["ann", "bo again"] { _ = send(name, "quit") }
    told = send("cy", "join cy")
    expect told.contains("Gathered at lagoon: cy.") and not told.contains("The tide turns")
  })
}
