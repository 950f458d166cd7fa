// The limit on announcing comings and goings. ../notices.tests compares it with a model.
import server/scenarios { close, wait }
import ../helpers/players { join_for_key, receive, send }
import ../main { with_server, with_turn_time }

test "a key that's used again and again is announced 30 times a minute" with scenarios {
  with_turn_time("10m", () => {
    _ = send("ann", "join ann")
    key = join_for_key("bo", "bo")
    _ = send("ann", "start 6")
    wait(61s)

    // Each takes over from the one before. A scene waits 100 ms for a reply, so 2,000 wouldn't fit
    // in a minute.
    for at in 0..100 {
      told = send("bo{at}", "rejoin lagoon {key}")
      expect told.contains("\nbo is back.\n") and told.contains("You are bo: ")
    }

    expect receive("ann") == "bo is back.\n".repeat(30)
    wait(61s)
    _ = send("last", "rejoin lagoon {key}")
    expect receive("ann") == "bo is back.\n"
  })
}

test "someone who keeps joining and leaving is announced 30 times, and nobody is turned away"
    with scenarios {
  with_server(() => {
    _ = send("ann", "join ann")
    wait(61s)
    for _ in 0..100 {
      expect send("pest", "join pest").contains("Welcome to lagoon, pest.")
      close("pest")
    }

    told = send("cy", "join cy")
    expect told.contains("Welcome to lagoon, cy.") and told.contains("type: rejoin lagoon ")
    expect receive("ann")
      == "pest swims in. That makes 2.\npest swims off. That leaves 1.\n".repeat(15)
    expect send("ann", "look").starts_with("Gathered at lagoon: ann, cy.\n")
  })
}
