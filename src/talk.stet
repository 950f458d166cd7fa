// Handles one connection: it runs each line as a command, and sends whatever reaches its outbox.
import net
import shared_state
import sockets { SocketOption }
import tasks
import server/listener
import ./command
import ./reef { ClientId }
import ./sea { Shared }
import ./words

const max_line_size = 256

// How long a machine may leave a probe or a line unanswered. The wait begins again with the first
// line that it's sent, so twice this has to be under 90 seconds. Each resend waits twice as long as
// the last, so it also has to be well over twice the 15 seconds that an outage may last.
const answer_time = 40s
const probe_interval = 5s

pub const options: listener.Options = listener.Options {
  idle_timeout: 5m,  // long enough to read the help before joining
  shutdown_timeout: 4s,
  files_per_connection: 0,
  // This decides how many are let in. A client that stops reading holds the most: about 280 KB, in
  // its outbox and the listener's buffers. A game adds up to 30 KB.
  memory_per_connection: 5 * sea.max_outbox_size,
  limits: tasks.Limits { cpu: :per_slice(10s), memory: 2 << 20 },
}

// However the connection ends, even in a panic, its Session is dropped, and that runs the cleanup.
unique type Session { client: ClientId } cleanup disconnect(client)

fn disconnect(client: ClientId) {
  shared_state.change(Shared, (state, tx) => state.disconnect(edit tx, client))
}

pub fn handle_connection(edit connection: listener.Connection) {
  // A connection only acts as, and reads the outbox of, the client that was made for it.
  claim before sea.Sea.run(_, _, client, _) { sea.Sea.connect returned client }
  claim before sea.Sea.take_outbox(_, client) { sea.Sea.connect returned client }

  end_when_dead(connection.socket)
  session = Session { client: shared_state.change(Shared, (state, tx) => state.connect(edit tx)) }
  loop {
    outbox = shared_state.change(Shared, (state, _) => state.take_outbox(session.client))
    connection.send(outbox.text)
    if outbox.is_last { return hang_up(edit connection) }

    // Someone at a reef may wait a long time for the others.
    if shared_state.read(Shared, state => state.is_at_reef(session.client)) {
      connection.idle_timeout = forever
      connection.evict_when_full = :never
    }

    connection.mark_idle()
    line = connection.read_line_or(
      max_line_size,
      sea.output_added_for(session.client),
      () => shared_state.read(Shared, state => state.has_output(session.client)),
    ) else continue

    run_line(session.client, line)
  }
}

// The listener keeps an ended connection open for a while, in case more input arrives. A stream of
// refused joins would fill the room for keys that way, so this doesn't wait while any of that room
// is in use. It does if input is unread, since closing would then be a reset, which could lose the
// last message.
fn hang_up(edit connection: listener.Connection) {
  connection.flush()
  needs_room = shared_state.read(Shared, state => state.kept_room_in_use() > 0)
  if needs_room and Net.peek(connection.socket) is :quiet { Net.close(connection.socket) }
}

// Has the system end the connection if the machine at its other end stops answering. That machine
// answers probes by itself, so its player needn't type anything.
fn end_when_dead(socket: net.Conn) {
  set_option(socket, :keepalive_idle, :time(probe_interval))
  set_option(socket, :keepalive_interval, :time(probe_interval))
  set_option(socket, :keepalive_probes, :number(answer_time.ms() / probe_interval.ms()))
  set_option(socket, :user_timeout, :time(answer_time))
}

fn set_option(socket: net.Conn, option: SocketOption, value: sockets.OptionValue) {
  if Sockets.set_option(socket, option, value) is :failed(why) {
    Log.line("couldn't set {option.name}, so a dead connection may be noticed late: {why}")
  }
}

// People type these lines, so a bad one gets a hint and leaves the connection open.
fn run_line(client: ClientId, line: [u8]) {
  {
    parsed = command.parse(line) else return
    shared_state.change(Shared, (state, tx) => state.run(edit tx, client, parsed))
  } catch refusal {
    shared_state.change(Shared, (state, tx) => state.tell(edit tx, client, "! {refusal.reason}"))
  }
}

// The listener calls this whenever a connection ends, unless handle_connection returned normally.
pub fn send_goodbye(socket: net.Conn, reason: listener.EndReason) {
  match reason {
    :full => _ = Net.write(socket, "{words.full}\n")
    :draining => _ = Net.write(socket, "The server is shutting down.\n")
    :idle => _ = Net.write(socket, "You were silent for too long.\n")
    :too_long => _ = Net.write(socket, "That line was too long.\n")
    :stopped(_) | :closed | :aborted => {}
  }
}
