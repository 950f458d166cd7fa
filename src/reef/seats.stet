// Seats and keys: how people join a reef, leave it and come back.
part of reef

const deserted_time = 2m  // how long a game is kept with nobody there

pub fn Reef.join(edit self, client: ClientId, name: Name, key: Str) {
  elsewhere = "Pick another reef: join {name} REEF"
  if @stage is not :gathering(_) { fail refusal("A game is under way at {@name}. {elsewhere}") }
  if @members.size >= max_players { fail refusal("{@name} is full. {elsewhere}") }
  if @names().has(name) { fail refusal("That name is taken at {@name}.") }

  @announce(client, "{name} swims in. That makes {@members.size + 1}.")
  @members.push(Member { name, presence: :here(client), key })
  @tell(@seat_of(client), "Welcome to {@name}, {name}.")
  @tell(@seat_of(client), "If you're cut off during a game, type: rejoin {@name} {key}")
  @look(client)
}

pub fn Reef.seat_with_key(self, key: Str) -> Seat? {
  // A seat's whole key finds it, and nothing else does.
  claim if result is some(seat) {
    @is_key_to(seat, key)
  } else {
    every seat in 0..@members.size { not @is_key_to(seat, key) }
  }

  @members.find_where(member => member.key is some(own) and sha256.constant_time_eq(own, key))
}

pub fn Reef.client_in(self, seat: Seat) -> ClientId? {
  if @members[seat].presence is :here(client) { client } else { none }
}

// Gives the seat that has this key to `client`, in place of any client that had it.
pub fn Reef.rejoin(edit self, client: ClientId, key: Str) {
  // No other seat changes, unless a break ends, or the reef gathers without those who aren't here.
  claim if @stage is not :gathering(_) or (old @stage) is :gathering(_) {
    any seat in 0..(old @members).size {
      (old self).is_key_to(seat, key)
        and @members
          == seated_after(old @stage, @stage, (old self).with_presence(seat, :here(client)))
    }
  }

  // Even then, the client keeps this seat, and nobody gets another.
  claim any member in @members { member.key == key and member.presence == :here(client) }
  claim every member in @members {
    (old @members).has(member)
      or (member.key == key and member.presence == :here(client))
      or (member.presence is :wild and ends_break(old @stage, @stage))
  }

  claim not @is_stalled()
  claim keeps_choices(old @stage, @stage)

  seat = @seat_with_key(key) else panic("the key was checked")
  @members[seat].presence = :here(client)
  notice = "{@members[seat].name} is back."
  @announce(client, notice)
  @tell(seat, notice)
  @look(client)

  // In a game that was deserted, this player may have nothing left to choose.
  @end_turns_that_are_ready()
}

pub fn Reef.leave(edit self, client: ClientId, departure: Departure) {
  // The client gives up its own seat, and nobody else's.
  claim if @stage is not :gathering(_) {
    any seat in 0..(old @members).size {
      (old self).is_held_by(seat, :here(client))
        and @members
          == seated_after(old @stage, @stage, (old self).with_presence(seat, :away(departure)))
    }
  }

  // Being cut off never turns a seahorse wild. Reef claims that of every other method.
  claim if @stage is not :gathering(_) {
    every seat, was in old @members {
      was.presence is :away(:quit)
        or (was.presence == :here(client) and departure is :quit)
        or @members[seat].key == was.key
    }
  }

  claim keeps_choices(old @stage, @stage)

  // If that deserts a game, the game is left just as it was, and its wait begins now.
  claim if @stage is not :gathering(_) and not @has_someone_here() {
    @stage == old @stage and any Clock.monotonic() returned now { @last_left == now }
  }

  seat = @seat_of(client)
  if @stage is :gathering(_) {
    member = @members.remove(seat)
    return @announce(client, "{member.name} swims off. That leaves {@members.size}.")
  }

  @members[seat].presence = :away(departure)
  @last_left = Clock.monotonic()
  @announce(client, "{@members[seat].name} has drifted off, but stays in the game.")
  @end_turns_that_are_ready()
}

// Tells everyone but `mover` that it has come or gone, unless they've heard too much of that
// lately.
fn Reef.announce(edit self, mover: ClientId, text: Str) {
  claim @letters == old @letters or Notices.admit returned true

  has_listener = @members.any(member => member.presence is :here(client) and client != mover)
  if not has_listener or not @notices.admit(Clock.monotonic()) { return }

  for seat in 0..@members.size {
    if @client_in(seat) != mover { @tell(seat, text) }
  }
}

pub fn Reef.is_deserted(self) -> Bool {
  claim result == every member in @members { member.presence is :away(_) | :wild }

  not @members.any(member => member.presence is :here(_))
}

// Nobody is here, and there's nobody to keep the reef for.
pub fn Reef.is_abandoned(self) -> Bool {
  // A player who was cut off is waited for until the reef has been deserted for two minutes.
  claim result
    == (not @has_someone_here()
      and (every member in @members { member.presence is :away(:quit) | :wild }
        or any Clock.monotonic() returned now { now >= @last_left + 2m }))

  if not @is_deserted() { return false }

  not @members.any(member => member.presence is :away(:cut_off))
    or Clock.monotonic() >= @last_left + deserted_time
}
