// Reads the lines that players type.
import ./deal { PlayerCount }
import ./game { Dance }
import ./season { GameCount }

const default_reef = "lagoon"

// The name of a seahorse or a reef. Other players see it, so it can't hold anything that would pass
// for a message or upset a terminal. Nor can it be "you", which is what the server calls the
// reader.
pub type Name = Text
  where 1 <= it.size <= 16, it.bytes.all(byte => byte is 'a'..='z' | '0'..='9'), it != "you"

// A choice for this turn, with the seahorses still named as the player named them.
pub type Move = invite(guests: List<Name>, dance: Dance) | link(Name) | rest

pub type Command =
  | join(name: Name, reef: Name)
  | rejoin(reef: Name, key: Text)
  | start(players: PlayerCount?)
  | season(games: GameCount, players: PlayerCount?)
  | play(Move)
  | ready
  | hurry
  | look
  | help
  | quit

// Why a line was refused, in words for the player who sent it.
pub data Refusal { reason: Text }

pub fn refusal(take reason: Text) -> Refusal { Refusal { reason } }

// Returns none for a blank line. Capitals, commas and extra spaces make no difference.
pub fn parse(line: [u8]) -> Command? {
  text = line.utf8_lossy().lower_ascii().replace(",", " ")
  words = text.words().list()
  match words {
    [] => none
    ["join", name] => :join(parse_name(name), parse_name(default_reef))
    ["join", name, reef] => :join(parse_name(name), parse_name(reef))
    ["join", ..] => fail refusal("Type: join NAME, or join NAME REEF")
    ["rejoin", reef, key] => :rejoin(parse_name(reef), key)
    ["rejoin", ..] => fail refusal("Type: rejoin REEF KEY")
    ["start"] => :start(none)
    ["start", count] => :start(parse_count(count))
    ["season", games] => :season(parse_games(games), none)
    ["season", games, count] => :season(parse_games(games), parse_count(count))
    ["season", ..] => fail refusal("Type: season GAMES, or season GAMES {deal.min_players}")
    ["invite", ..] => :play(parse_invitation(words[1..]))
    ["link", name] => :play(:link(parse_name(name)))
    ["link", ..] => fail refusal("Type: link NAME")
    ["rest"] => :play(:rest)
    ["ready"] => :ready
    ["hurry"] => :hurry
    ["look"] => :look
    ["help"] => :help
    ["quit"] => :quit
    else => fail refusal("That isn't a command. Type: help")
  }
}

fn parse_name(word: Str) -> Name {
  Name.of(word)
    else fail refusal("A name is 1 to 16 plain letters or digits, and can't be \"you\".")
}

fn parse_count(word: Str) -> PlayerCount {
  if word.to_int() is some(number) and PlayerCount.of(number) is some(count) { return count }
  fail refusal("A game is for {deal.min_players} to {deal.max_players} seahorses.")
}

fn parse_games(word: Str) -> GameCount {
  if word.to_int() is some(number) and GameCount.of(number) is some(games) { return games }
  fail refusal("A season is {season.min_games} to {season.max_games} games.")
}

// Reads "NAME... to DANCE".
fn parse_invitation(words: [Str]) -> Move {
  if words.size >= 3
      and words[words.size - 2] == "to"
      and Dance.from_name(words[words.size - 1]) is some(dance) {
    return :invite(words[..words.size - 2].map(word => parse_name(word)), dance)
  }

  fail refusal("Type: invite NAME... to DANCE, where the dance is flash, sway or circle")
}

expect parse("  Join  ANN ") == :join("ann", "lagoon")
expect parse("join ann cove2") == :join("ann", "cove2")
expect parse(" ") == none
expect parse("join") fails Refusal { .. }
expect parse("join seventeenletters1") fails Refusal { .. }
expect parse("join a\x1b[2J") fails Refusal { .. }
expect parse("join You") fails Refusal { .. }
expect parse("start 10") == :start(10)
expect parse("start {each("5", "11", "-6", "six")}") fails Refusal { .. }
expect parse("season 2") == :season(2, none)
expect parse("Season 9, 10") == :season(9, 10)
expect parse("invite bo, to to sway") == :play(:invite(["bo", "to"], :sway))
expect parse("invite {each("", "bo", "to sway", "bo to waltz", "bo cy sway")}") fails Refusal { .. }

test "any line is read or refused" (line: List<u8>) {
  _ = parse(line) catch refused { expect refused.reason != "" }
}
