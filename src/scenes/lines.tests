// What a client may type, and when a connection is closed for it.
import server/scenarios { wait, write_bytes }
import ../helpers/players { receive, send }
import ../main { with_server }

test "a typo gets a hint, but a long line or a browser is cut off" with scenarios {
  with_server(() => {
    _ = receive("ann")
    expect send("ann", "jion ann") == "! That isn't a command. Type: help\n"
    expect send("ann", "look") == "! Join a reef first. Type: join NAME\n"
    expect send("ann", "") == ""
    expect send("ann", "a".repeat(300)) == "That line was too long.\n"

    reply = write_bytes("browser", "POST / HTTP/1.1\r\nHost: x\r\n\r\njoin eve\n", 1s)
    expect reply.is_closed() and not reply.bytes().contains("Welcome")
  })
}

test "a line may have 256 bytes, and no more" with scenarios {
  with_server(() => {
    _ = send("ann", "join ann")
    expect send("ann", "look".pad_end(256)).starts_with("Gathered at lagoon: ann.\n")
    reply = write_bytes("ann", "{"look".pad_end(257)}\n", 1s)
    expect reply.bytes() == "That line was too long.\n" and reply.is_closed()
  })
}

test "only a client that hasn't joined is dropped for silence" with scenarios {
  with_server(() => {
    _ = send("ann", "join ann")
    _ = receive("stranger")
    wait(6m)
    expect receive("stranger") == "You were silent for too long.\n"
    expect send("ann", "look").contains("Gathered")
  })
}

test "the help explains how to play a season" with scenarios {
  with_server(() => {
    told = send("ann", "help")
    expect told.contains("A season is 2 to 9 games")
    expect told.contains("\n  season GAMES [6-10] ") and told.contains("\n  ready ")
  })
}

test "the help explains hurry" with scenarios {
  with_server(() => {
    line = send("ann", "help").lines().first_where(line => line.starts_with("  hurry "))
    expect line is some(text) and text.contains("20 seconds")
  })
}
