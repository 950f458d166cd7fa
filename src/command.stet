// Reads the lines that players type.

const default_reef = "lagoon"

// The name of a seahorse or a reef. Other players see it, so it can't hold anything that would pass
// for a message or upset a terminal.
pub type Name = Text where 1 <= it.size <= 16, it.bytes.all(byte => byte is 'a'..='z' | '0'..='9')

pub type Command = join(name: Name, reef: Name) | look | help | quit

// Why a line was refused, in words for the player who sent it.
pub data Refusal { reason: Text }

pub fn refusal(take reason: Text) -> Refusal { Refusal { reason } }

// Returns none for a blank line. Capitals and extra spaces make no difference.
pub fn parse(line: [u8]) -> Command? {
  text = line.utf8_lossy().lower_ascii()
  match text.words().list() {
    [] => none
    ["join", name] => :join(parse_name(name), parse_name(default_reef))
    ["join", name, reef] => :join(parse_name(name), parse_name(reef))
    ["join", ..] => fail refusal("Type: join NAME, or join NAME REEF")
    ["look"] => :look
    ["help"] => :help
    ["quit"] => :quit
    else => fail refusal("That isn't a command. Type: help")
  }
}

fn parse_name(word: Str) -> Name {
  Name.of(word) else fail refusal("A name is 1 to 16 plain letters or digits.")
}

expect parse("  Join  ANN ") == :join("ann", "lagoon")
expect parse("join ann cove2") == :join("ann", "cove2")
expect parse(" ") == none
expect parse("join") fails Refusal { .. }
expect parse("join seventeenletters1") fails Refusal { .. }
expect parse("join a\x1b[2J") fails Refusal { .. }
