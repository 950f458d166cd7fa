// The state that all connections share: the reefs, and what each client has yet to be sent. A
// change runs on a draft, so one that's refused or panics leaves the state as it was.
import codec
import shared_state { KeyQueue, SharedState, Table, Tx, Visitor }
import tasks
import ./command { Command, Name, refusal }
import ./reef { ClientId, Departure, Reef }
import ./words

pub const max_outbox_size = 64 << 10  // A client that falls further behind is disconnected.
const max_deserted_games = 100
const max_kept_for_keys = 100
const seatless_time = 5s  // how long a client has to get a seat before it can be closed for room
const clock_tick = 500ms
const output_added = tasks.Notify.new()

// What a client has yet to be sent. If `is_last` is set, its connection ends after that.
pub data Outbox { text: Text = "", is_last: Bool = false }

data Client { connected: MonotonicTime, outbox: Outbox = Outbox {} }

pub shared port Shared = SharedState<Sea>

// Each reef either has a client at it or is in `deserted`, so the listener's limit on connections
// and `max_deserted_games` bound both tables.
pub type Sea {
  turn_time: Duration,
  open_room: Int = Int.max_value(),  // how many connections aren't kept for keys
  reefs: Table<Name, Reef> = Table(),
  deserted: KeyQueue<Name> = KeyQueue(),  // The reef that's been deserted longest is first.
  clients: Table<ClientId, Client> = Table(),
  seated: Table<ClientId, Name> = Table(),  // the reef of each client that has a seat
  next_client: Int = 0,
}
  // With the claim of `connect`, this means that no two connections ever get the same id.
  claim every method { @next_client >= old @next_client }

fn Sea.visit_tables(edit self, edit visitor: Visitor) {
  @reefs.visit(edit visitor)
  @deserted.visit(edit visitor)
  @clients.visit(edit visitor)
  @seated.visit(edit visitor)
}

// `connections` is how many the listener lets in.
pub fn new(turn_time: Duration, connections: Int = Int.max_value()) -> SharedState<Sea> {
  kept_for_keys = (connections / 5).clamp(1, max_kept_for_keys)
  shared_state.new(Sea { turn_time, open_room: connections - kept_for_keys }, Sea.visit_tables)
}

// Ends the turns whose time has run out and drops abandoned reefs, until the server stops.
pub fn keep_time() {
  while tasks.sleep(clock_tick) is :woke {
    late = shared_state.read(
      Shared,
      sea => sea.reefs.keys_where((_, reef) => reef.is_out_of_time() or reef.is_abandoned()),
    )

    // An isolated call may wait for every busy connection. In a loop, those waits would add up.
    tasks.each_index(late.size, at => {
      // A panic in one game mustn't end the others.
      tasks.isolated(
        () => shared_state.change(Shared, (sea, tx) => sea.call_time(edit tx, late[at]))
      ) catch why {
        Log.line("a turn couldn't be ended: {why}")
      }
    })
  }
}

fn Sea.call_time(edit self, edit tx: Tx, name: Name) {
  if @reefs.has(name) { @change_reef(edit tx, name, (edit reef) => reef.call_time()) }
}

// Keeps the room for keys clear of clients that don't use one, until the server stops. The listener
// makes room too, but only by evicting those who have never typed a line.
pub fn keep_room() {
  while tasks.sleep(clock_tick) is :woke {
    if shared_state.read(Shared, sea => sea.kept_room_in_use()) == 0 { continue }
    tasks.isolated(
      () => shared_state.change(Shared, (sea, tx) => sea.make_room(edit tx))
    ) catch why {
      Log.line("room couldn't be made: {why}")
    }
  }
}

// Whether a `join` is refused. This only counts those who have seats.
fn Sea.is_full(self) -> Bool { @seated.size() >= @open_room }

// How much of the room for keys is in use. This counts every connection, so some of it can be in
// use though the sea isn't full.
pub fn Sea.kept_room_in_use(self) -> Size { max(@clients.size() - @open_room, 0) }

// Closes those who have gone longest without a seat.
fn Sea.make_room(edit self, edit tx: Tx) {
  // Nobody with a seat is closed to make room.
  claim before Sea.tell(sea, _, client, _, _) { not sea.seated.has(client) }

  now = Clock.monotonic()
  lingering = @clients.keys_where(
    (_, client) => now - client.connected >= seatless_time and not client.outbox.is_last
  )
  seatless = lingering.filter(client => not @seated.has(client)).sorted_by(client => Int(client))
  for client in seatless.first_items(@kept_room_in_use()) {
    @tell(edit tx, client, words.full, is_last: true)
  }
}

// Woken whenever something is added to the client's outbox.
pub fn output_added_for(client: ClientId) -> tasks.Notify { output_added.derive(Int(client)) }

pub fn Sea.is_at_reef(self, client: ClientId) -> Bool { @seated.has(client) }

pub fn Sea.has_output(self, client: ClientId) -> Bool { @clients.at(client).outbox.text != "" }

pub fn Sea.take_outbox(edit self, client: ClientId) -> Outbox {
  replace(edit @clients.at_to_edit(client).outbox, Outbox {})
}

pub fn Sea.tell(edit self, edit tx: Tx, client: ClientId, text: Str, is_last: Bool = false) {
  edit outbox = @clients.at_to_edit(client).outbox
  if outbox.is_last { return }

  is_overflowing = outbox.text.size + text.size > max_outbox_size
  outbox.text.add(if is_overflowing { "You fell too far behind.\n" } else { "{text}\n" })
  outbox.is_last = is_last or is_overflowing
  tx.wake_all(output_added_for(client))
}

pub fn Sea.connect(edit self, edit tx: Tx) -> ClientId {
  claim Int(result) == old @next_client and @next_client > old @next_client

  client = ClientId(@next_client)
  @next_client += 1
  @clients.put(client, Client { connected: Clock.monotonic() })
  @tell(edit tx, client, words.greeting)
  client
}

pub fn Sea.disconnect(edit self, edit tx: Tx, client: ClientId) {
  // A lost connection costs nobody else their seat.
  claim before Reef.leave(_, leaver, departure) { leaver == client and departure is :cut_off }

  @leave(edit tx, client, :cut_off)
  @clients.remove(client)
}

fn Sea.leave(edit self, edit tx: Tx, client: ClientId, departure: Departure) {
  name = copy (@seated.get(client) else return)
  @seated.remove(client)
  @change_reef(edit tx, name, (edit reef) => reef.leave(client, departure))
}

pub fn Sea.run(edit self, edit tx: Tx, client: ClientId, command: Command) {
  // A command only ever acts for the client that sent it.
  claim before Reef.play(_, mover, move) { mover == client and command == :play(move) }
  claim before Reef.ready(_, sender) { sender == client and command is :ready }
  claim before Reef.hurry(_, sender) { sender == client and command is :hurry }
  claim before Reef.rejoin(_, taker, key) {
    taker == client and command is :rejoin(_, sent) and sent == key
  }

  claim before Reef.join(_, joiner, _, _) { joiner == client }
  claim before Reef.leave(_, leaver, departure) {
    leaver == client and command is :quit and departure is :quit
  }

  // Once a client has been told to go, nothing that it sends has any effect.
  claim if (old @clients).at(client).outbox.is_last { identical(self, old self) }

  // Its connection may have read a line before it saw its last message.
  if @clients.at(client).outbox.is_last { return }

  match command {
    :join(name, reef_name) => @join(edit tx, client, name, reef_name)
    :rejoin(reef_name, key) => @rejoin(edit tx, client, reef_name, key)
    :start(players) => {
      @change_reef(edit tx, @reef_of(client), (edit reef) => reef.start(client, players))
    }
    :season(games, players) => {
      @change_reef(edit tx, @reef_of(client), (edit reef) => reef.start(client, players, games))
    }
    :play(move) => @change_reef(edit tx, @reef_of(client), (edit reef) => reef.play(client, move))
    :ready => @change_reef(edit tx, @reef_of(client), (edit reef) => reef.ready(client))
    :hurry => @change_reef(edit tx, @reef_of(client), (edit reef) => reef.hurry(client))
    :look => @change_reef(edit tx, @reef_of(client), (edit reef) => reef.look(client))
    :help => @tell(edit tx, client, words.help)
    :quit => {
      @leave(edit tx, client, :quit)
      @tell(edit tx, client, "Goodbye.", is_last: true)
    }
  }
}

fn Sea.reef_of(self, client: ClientId) -> Name {
  @seated.get(client) else fail refusal("Join a reef first. Type: join NAME")
}

fn Sea.join(edit self, edit tx: Tx, client: ClientId, name: Name, reef_name: Name) {
  @check_is_outside(client)
  if @is_full() { return @tell(edit tx, client, words.full, is_last: true) }

  @seated.put(client, reef_name)
  if not @reefs.has(reef_name) { @reefs.put(reef_name, Reef(reef_name, @turn_time)) }

  key = codec.hex(Random.bytes(16))
  @change_reef(edit tx, reef_name, (edit reef) => reef.join(client, name, key))
}

fn Sea.rejoin(edit self, edit tx: Tx, client: ClientId, reef_name: Name, key: Str) {
  @check_is_outside(client)
  seat = @reefs.get(reef_name)?.seat_with_key(key)
    else return @tell(edit tx, client, "! No seat there has that key.", is_last: true)

  // The server may not have noticed yet that the old connection is dead.
  if @reefs.at(reef_name).client_in(seat) is some(replaced) {
    @seated.remove(replaced)
    @tell(edit tx, replaced, "Your seat was taken over with your key.", is_last: true)
  }

  @seated.put(client, reef_name)
  @change_reef(edit tx, reef_name, (edit reef) => reef.rejoin(client, key))
}

fn Sea.check_is_outside(self, client: ClientId) {
  if @seated.get(client) is some(current) { fail refusal("You're already at {current}.") }
}

// Every change to a reef goes through here, so that its letters are delivered in order.
fn Sea.change_reef<E>(edit self, edit tx: Tx, name: Name, change: fn(edit Reef) fails E) {
  // A reef, and its game, are only dropped if nobody is at it, and it's abandoned or room is
  // needed.
  claim if succeeds and not @reefs.has(name) {
    Reef.is_deserted returned true
      and (Reef.is_abandoned returned true or Sea.keep_deserted returned _)
  }

  edit reef = @reefs.at_to_edit(name)
  change(edit reef)
  letters = reef.take_letters()
  if not reef.is_deserted() {
    @deserted.remove(name)
  } else if reef.is_abandoned() {
    @drop_reef(name)
  } else {
    @keep_deserted(name)
  }

  for letter in letters { @tell(edit tx, letter.to, letter.text) }
}

// A reef that was already deserted keeps its place in the queue.
fn Sea.keep_deserted(edit self, name: Name) {
  @deserted.push_back(name)
  if @deserted.size() <= max_deserted_games { return }

  longest = @deserted.first() else panic("the queue is full")
  if not @reefs.at(longest).is_deserted() { panic("only deserted reefs are in the queue") }
  @drop_reef(longest)
}

fn Sea.drop_reef(edit self, name: Name) {
  @reefs.remove(name)
  @deserted.remove(name)
}
