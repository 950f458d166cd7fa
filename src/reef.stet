// A reef is where one group of players gathers. It uses no sockets, and leaves what it has to say
// as letters for its caller to deliver.
import ./command { Name, refusal }
import ./deal { max_players }

pub type ClientId = distinct Int
pub data Letter { to: ClientId, text: Text }

data Member { name: Name, client: ClientId }

pub type Reef { name: Name, members: List<Member> = [], letters: List<Letter> = [] }

pub fn Reef.new(take name: Name) -> Reef { Reef { name } }

pub fn Reef.take_letters(edit self) -> List<Letter> { replace(edit @letters, []) }

pub fn Reef.is_deserted(self) -> Bool { @members.is_empty() }

fn Reef.seat_of(self, client: ClientId) -> Size {
  @members.find_where(member => member.client == client) else panic("the client is at this reef")
}

fn Reef.tell(edit self, seat: Size, take text: Text) {
  @letters.push(Letter { to: @members[seat].client, text })
}

fn Reef.tell_everyone(edit self, text: Str) {
  for seat in 0..@members.size { @tell(seat, text) }
}

pub fn Reef.join(edit self, client: ClientId, name: Name) {
  if @members.size >= max_players {
    fail refusal("{@name} is full. Pick another reef: join {name} REEF")
  }

  if @members.any(member => member.name == name) { fail refusal("That name is taken at {@name}.") }

  @tell_everyone("{name} swims in. That makes {@members.size + 1}.")
  @members.push(Member { name, client })
  @tell(@seat_of(client), "Welcome to {@name}, {name}.")
  @look(client)
}

pub fn Reef.leave(edit self, client: ClientId) {
  member = @members.remove(@seat_of(client))
  @tell_everyone("{member.name} swims off. That leaves {@members.size}.")
}

pub fn Reef.look(edit self, client: ClientId) {
  names = @members.map(member => member.name).join(", ")
  @tell(@seat_of(client), "Gathered at {@name}: {names}.")
}
