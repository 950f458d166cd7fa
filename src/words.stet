// What the server says in the same words to every client, wherever it is. story.stet lays out a
// game.
import ./game
import ./season

pub const greeting = """
  ~~~ The Seahorse Morning Dance ~~~
  Type: join NAME, or help
  """

// For a `join` that's refused, and for any connection that's closed or turned away for lack of
// room.
pub const full = "The sea is full. Try again later."

pub const help = """
  You're a seahorse with a secret ranking of the others, by their color, rhythm and perch.
  For {game.dance_mornings} mornings you invite others to dance, in secret. Two who invite each other dance. The
  whole reef then sees one thing that each of them wants, and each feels how the other ranks it.
  On the last morning you have {game.waves} waves to find a partner. Two who reach for each other in the
  same wave link tails for good, and at the end the current pairs whoever is left.
  Then any two who would both rather be together break up their pairs. If yours lasts, you score
  1 point for your last choice, and 1 more for each place above that.
  A season is {season.min_games} to {season.max_games} games with a break between them, and the highest total is champion. If you
  quit, and aren't back when the next game is dealt, your seahorse goes wild.

    join NAME [REEF]         gather at a reef, which is lagoon unless you name another
    rejoin REEF KEY          take your seat back if your connection drops
    start [6-10]             begin a game; with a number, wild seahorses fill the empty seats
    season GAMES [6-10]      begin a season of that many games, with seats filled as by start
    ready                    in a season's break, say that you're ready for the next game
    invite NAME... to DANCE  flash shows the color you want, sway the rhythm, circle the perch
    link NAME                reach for a tail, on the last morning
    rest                     do nothing this turn
    hurry                    once you and half of those here are done, give the others 20 seconds
    look                     see your ranking, what you know, the dances so far and your choice
    quit                     swim away
  """
