// What the server says to players.

pub const greeting = """
  ~~~ The Seahorse Morning Dance ~~~
  Type: join NAME, or help
  """

pub const help = """
  Commands:
    join NAME [REEF]  gather at a reef, which is lagoon unless you name another
    look              see all that you know
    quit              swim away
  """
