// Runs a line just as if it had arrived on the client's connection.
pub fn type_line(client: ClientId, line: Str) { run_line(client, line) }
