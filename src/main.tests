// These tests run the real main on a simulated network and clock.
import tasks
import server/scenarios { checkpoint, close, send_sigterm, wait, write_bytes, write_bytes_until }

fn with_server(scenario: fn()) {
  scenarios.run(main, settings: ["--listen", "127.0.0.1:8090"], scenario)
}

// Sends a line on the named connection, which stays open, and returns all that has arrived.
fn send(connection: Str, line: Str) -> Text {
  write_bytes(connection, "{line}\n", 100ms).bytes().utf8_lossy()
}

fn receive(connection: Str) -> Text { write_bytes(connection, "", 100ms).bytes().utf8_lossy() }

test "players at a reef see each other come and go, and other reefs don't" with scenarios {
  with_server(() => {
    expect receive("ann").contains("join NAME")
    expect send("ann", "join Ann\r").contains("Welcome to lagoon, ann.")
    expect send("bo", "join bo").contains("Gathered at lagoon: ann, bo.")
    expect send("other", "join ann cove").contains("Gathered at cove: ann.")
    expect write_bytes("bo", "quit\n", 1s).is_closed()
    expect receive("ann") == "bo swims in. That makes 2.\nbo swims off. That leaves 1.\n"
    expect receive("other") == ""
  })
}

test "a name is held until its connection ends" with scenarios {
  with_server(() => {
    _ = send("first", "join ann")
    expect send("second", "join ann").ends_with("! That name is taken at lagoon.\n")
    close("first")
    wait(1s)
    expect send("second", "join ann").contains("Welcome")
    expect send("second", "join bo cove") == "! You're already at lagoon.\n"
  })
}

test "ten of eleven players who join at once get in" with scenarios {
  with_server(() => {
    replies = simulate(only: [], () => tasks.map_index(11, i => {
      write_bytes_until("p{i}", "join p{i}\n", 5s, reply => {
        reply.bytes().contains("Welcome") or reply.bytes().contains("is full")
      })
        .bytes()
        .utf8_lossy()
    }))

    expect replies.count(reply => reply.contains("Welcome")) == 10
    expect replies.count(reply => reply.contains("lagoon is full")) == 1
  })
}

test "a typo gets a hint, but a long line or a browser is cut off" with scenarios {
  with_server(() => {
    _ = receive("ann")
    expect send("ann", "jion ann") == "! That isn't a command. Type: help\n"
    expect send("ann", "look") == "! Join a reef first. Type: join NAME\n"
    expect send("ann", "") == ""
    expect send("ann", "a".repeat(300)) == "That line was too long.\n"

    reply = write_bytes("browser", "POST / HTTP/1.1\r\nHost: x\r\n\r\njoin eve\n", 1s)
    expect reply.is_closed() and not reply.bytes().contains("Welcome")
  })
}

test "only a client that hasn't joined is dropped for silence" with scenarios {
  with_server(() => {
    _ = send("ann", "join ann")
    _ = receive("stranger")
    wait(6m)
    expect receive("stranger") == "You were silent for too long.\n"
    expect send("ann", "look").contains("Gathered")
  })
}

test "a shutdown tells players, and doesn't wait for them" with scenarios {
  with_server(() => {
    _ = send("ann", "join ann")
    since = checkpoint()
    send_sigterm()
    expect since.exit_codes() == [0]
    expect checkpoint().at - since.at < 3000
    expect receive("ann") == "The server is shutting down.\n"
  })
}
