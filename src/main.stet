// The Seahorse Morning Dance: a matching game for six to ten players, over plain lines of TCP.

import cli
import net
import system
import tasks
import server/listener
import ./game { Game }
import ./reef { Reef }
import ./sea { Sea, Shared }
import ./talk

// There's one route from a connection to a seat, and each function on it claims whom it acts for.
claim never uses Game.choose except [Reef.choose]
claim never uses Reef.play except [Sea.run]
claim never uses Reef.ready except [Sea.run]
claim never uses Reef.hurry except [Sea.run]
claim never uses Reef.rejoin except [Sea.run]
claim never uses Reef.leave except [Sea.run, Sea.disconnect]
claim never uses Sea.run except [talk.handle_connection]

type TurnTime = Duration where 1s <= it <= 24h

// Serves the Seahorse Morning Dance.
data Options is cli.Cli {
  listen: net.Address,       // where players connect
  turn_time: TurnTime = 2m,  // how long players have for each morning or wave
}

// The exit code is 2 for a bad option, and 1 for any other failure.
fn main() {
  system.private_file_modes()
  serve(talk.options)
}

fn serve(listening: listener.Options) {
  Options { listen: address, turn_time } = cli.read<Options>("seahorse")
  with Shared = sea.new(turn_time, listening.effective_max_connections()) {
    has_listened = listener.serve(
      address.host,
      address.port,
      listening,
      port => Console.line("listening on {address.line_with_port(port)}"),
      connection => talk.handle_connection(edit connection),
      talk.send_goodbye,
      background: () => _ = tasks.all(sea.keep_time, sea.keep_room),
    )
    if not has_listened { tasks.quit(1) }
  }
}
