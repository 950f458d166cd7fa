// Players on a simulated network, for the tests in scenes/. Each connection has a name.
import server/scenarios { write_bytes }
import ./replies { key_in }

pub const six = ["ann", "bo", "cy", "di", "ed", "flo"]

pub const no_seat = "! No seat there has that key.\n"

// Sends a line on the named connection, which stays open, and returns all that has arrived.
pub fn send(connection: Str, line: Str) -> Text {
  write_bytes(connection, "{line}\n", 100ms).bytes().utf8_lossy()
}

pub fn receive(connection: Str) -> Text { write_bytes(connection, "", 100ms).bytes().utf8_lossy() }

pub fn join_for_key(connection: Str, joining: Str) -> Text {
  key_in(send(connection, "join {joining}"))
}

// Starts a game of six people, each on a connection of the same name, with nothing left to read.
pub fn start_game() {
  for name in six { _ = send(name, "join {name}") }
  expect send("ann", "start").contains("Morning 1 of 4")
  for name in six { _ = receive(name) }
}

// These people rest for one turn, and read all that they're sent. Returns what the first was told.
pub fn everyone_rests(people: [Str]) -> Text {
  replies = people.map(name => send(name, "rest"))
  news = people.map(name => receive(name))
  replies[0] + news[0]
}

// These people rest until their game ends. Returns what the first was told from its ending on.
pub fn finish_game(people: [Str]) -> Text {
  for _ in 0..7 {
    told = everyone_rests(people)
    if told.find_bytes("~~~ The tide turns ~~~") is some(at) { return told[at..] }
  }

  panic("a game is over within seven turns")
}
