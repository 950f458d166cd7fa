// Clients without sockets, for tests that provide the shared state themselves.
import shared_state
import ../reef { ClientId }
import ../sea { Shared }
import ../talk

pub fn connect() -> ClientId {
  shared_state.change(Shared, (state, tx) => state.connect(edit tx))
}

pub fn disconnect(client: ClientId) {
  shared_state.change(Shared, (state, tx) => state.disconnect(edit tx, client))
}

pub fn receive(client: ClientId) -> Text {
  shared_state.change(Shared, (state, _) => state.take_outbox(client)).text
}

// Returns the reply to the line, without anything that was sent earlier.
pub fn ask(client: ClientId, line: Str) -> Text {
  _ = receive(client)
  talk.type_line(client, line)
  receive(client)
}
