// A key takes its own seat back, and nothing else does.
import tasks
import server/scenarios { close, wait, write_bytes }
import ../helpers/players { join_for_key, receive, send, six }
import ../helpers/replies { ranking_in, rejoin_line_in }
import ../main { with_server }
import ../words

test "a key gets a seat back, with the same ranking and choice" with scenarios {
  with_server(() => {
    rejoin = rejoin_line_in(send("ann", "join ann"))
    _ = send("bo", "join bo")
    ranking = ranking_in(send("ann", "start 6\ninvite bo to flash"))
    expect ranking.size == 5
    close("ann")
    wait(1s)

    expect send("thief", "join ann").contains("! A game is under way")
    guess = write_bytes("thief", "rejoin lagoon {"0".repeat(32)}\n", 1s)
    expect guess.bytes() == "! No seat there has that key.\n" and guess.is_closed()

    told = send("ann", rejoin)
    expect told.contains("ann is back.") and ranking_in(told) == ranking
    expect send("bo", "invite ann to sway").contains("ann (flash) dances with bo (sway).")
  })
}

test "someone who plays alone gets their seat back after their connection drops" with scenarios {
  with_server(() => {
    key = join_for_key("ann", "ann solo")
    ranking = ranking_in(send("ann", "start 6"))
    close("ann")
    wait(500ms)
    told = send("ann", "rejoin solo {key}")
    expect told.contains("Morning 1 of 4") and ranking_in(told) == ranking
  })
}

test "a key works in capitals" with scenarios {
  with_server(() => {
    rejoins = six.map(name => rejoin_line_in(send(name, "join {name}")))
    _ = send("ann", "start")
    close("bo")
    wait(1s)
    expect send("bo", rejoins[1].upper_ascii()).starts_with("{words.greeting}\nbo is back.\n")
  })
}

test "when a key is used on several connections at once, only one keeps the seat" with scenarios {
  with_server(() => {
    rejoin = rejoin_line_in(send("ann", "join ann"))
    _ = send("ann", "start 6")
    _ = simulate(only: [], () => tasks.map_index(2, i => send("new{i}", rejoin)))
    wait(5s)
    expect receive("ann").ends_with("Your seat was taken over with your key.\n")
    expect ["new0", "new1"].count(name => send(name, "look").contains("Waiting for ann.")) == 1
  })
}

test "only a seat's whole key, at its own reef, takes it over" with scenarios {
  with_server(() => {
    key = join_for_key("ann", "ann")
    elsewhere = join_for_key("twin", "ann cove")
    stale = join_for_key("bo", "bo")
    close("bo")
    wait(1s)
    expect key.size == 32 and Set.of([key, elsewhere, stale]).size == 3
    _ = send("ann", "start 6")
    _ = send("twin", "start 6")

    // The last three are what someone might try for a wild seahorse, which has no key.
    var guesses: List<Text> = [elsewhere, stale, "{key}0", "0{key}", key + key, "ann", "none", "0"]
    for at in 0..key.size {
      guesses.push("{key[..at]}{if key[at] == '0' { "1" } else { "0" }}{key[at + 1..]}")
      if at > 0 { guesses.append([key[..at], key[at..]]) }
    }

    tries = guesses.map(guess => "lagoon {guess}") + ["cove {key}", "nowhere {key}"]
    for at, tried in tries {
      // The move that follows a wrong key is never read.
      reply = write_bytes("thief{at}", "rejoin {tried}\nrest\n", 1s)
      expect reply.bytes() == "{words.greeting}\n! No seat there has that key.\n"
      expect reply.is_closed()
      close("thief{at}")
    }

    expect send("thief", "rejoin lagoon").ends_with("! Type: rejoin REEF KEY\n")
    expect send("twin", "rejoin lagoon {key}") == "! You're already at cove.\n"
    expect receive("ann") == "" and send("ann", "look").contains("Morning 1 of 4")
    expect send("new", "rejoin lagoon {key}").contains("You are ann: ")
  })
}

test "a key is only shown to its owner, and ends with the game that they left" with scenarios {
  with_server(() => {
    _ = send("ann", "join ann")
    key = join_for_key("bo", "bo")
    var told = send("ann", "start 6")
    _ = send("new", "rejoin lagoon {key}")
    close("new")
    for _ in 0..7 { told += send("ann", "look\nrest") }
    expect told.contains("bo is back.") and told.contains("The tide turns")
    expect not told.contains(key)

    _ = send("another", "join bo\nstart 6")
    expect send("late", "rejoin lagoon {key}").ends_with("! No seat there has that key.\n")
  })
}
