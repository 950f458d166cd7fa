# The Seahorse Morning Dance

A matching game for six to ten players, who reach it with any line-by-line TCP client. You're a
seahorse with a secret ranking of the others. Dance to find out who likes you, link tails, and score
only if nobody in your pair would rather be with someone who would rather be with them.

## Run it

    stet build
    tmp/main --listen 127.0.0.1:7000

`--turn-time 45s` changes how long players have for each turn or break, which is two minutes by default. To
let other machines in, listen on `0.0.0.0:7000`. Nothing is encrypted, and nothing is saved, so a restart
loses every reef, game, season and key.

The server takes about 1,600 connections for each GB of memory, or fewer if it's short of file descriptors.
It goes by the machine's or the container's memory, unless you set a limit like `STET_MEMORY=1G`.
Nobody who has joined is dropped for silence. So silent people can keep a reef's ten seats, and their
share of those connections, for as long as they like. If they fill your reef, pick another.

Each player connects with `nc 127.0.0.1 7000` or telnet. To try it alone, type this, and five wild
seahorses will play with you:

    join ann
    start 6

## Play it

| Command | What it does |
|-|-|
| `join NAME [REEF]` | Gathers at a reef, which is `lagoon` unless you name another. Each reef has its own game. |
| `start [6-10]` | Begins a game. With a number, wild seahorses fill the empty seats. |
| `season GAMES [6-10]` | Begins a season of 2 to 9 games. Seats are filled as by `start`. |
| `ready` | Says that you're ready for a season's next game, in the break before it. |
| `invite NAME... to DANCE` | Invites up to two to dance, or three in a game of nine or ten. |
| `link NAME` | Reaches for a tail, on the last morning. |
| `rest` | Does nothing this turn. |
| `hurry` | Gives those who have yet to choose 20 seconds, in any morning, wave or break. |
| `rejoin REEF KEY` | Takes your seat back if you were cut off. You get the key when you join. |
| `look` | Shows your ranking, what you know of each seahorse, every dance so far, and what you've chosen in this turn. In a season it shows the standings too. After a game, it shows how that ended. A rejoin shows the same. |
| `help`, `quit` | Explains the game, or leaves. |

1. **The deal.** Everyone has a color, a rhythm and a perch, and secretly wants one of each in a
   partner. Your first wish outweighs the other two, your second outweighs the third, and chance
   settles ties. That makes your ranking. Every deal has a way for all the pairs to last.
2. **Three mornings of dancing.** Two who invite each other dance. A `flash` shows the whole reef the
   color that you want, a `sway` the rhythm, and a `circle` the perch. Only your partner feels your
   glow, which is bright for your 1st or 2nd choice, warm for your 3rd or 4th, and otherwise pale.
3. **The last morning** has up to four waves. Two who reach for each other in the same wave link for
   good. If you reach and miss, only that seahorse feels it. The current pairs whoever is left.
4. **The tide turns.** Any two who would both rather be together break up their pairs. If yours lasts,
   you score 1 point for your last choice, and 1 more for each place above that.

Anyone at a reef may start its game or season, without asking the others. Each connection counts as a
person, even if one person has several.

A turn ends once everyone who is there has chosen, or its time is up. No turn waits for someone who is cut
off. A choice counts for the turn in which it arrives, so one that just misses a turn is taken for the next.

### Hurrying a dawdler

You're done when the turn isn't waiting for you, because you've chosen, you're ready or you're linked.
Once you're done, and so are at least half of the people who are there, counting you, you can type
`hurry`. Wild seahorses and people who are away don't count. Everyone there is told:

    ann says hurry! 20 seconds left for di, ed, flo.

Choices can be made and changed until the turn ends, and the next one gets its full time. A `hurry` never
adds time, so with under 20 seconds to go it tells what's really left. If you repeat it in the same turn,
only you are told.

### Seasons

The same seahorses play every game of a season, each time with a fresh deal. After each game, everyone
is told the standings:

    After game 1 of 3: ann 5, di 5, bo 4, flo 4, cy 3, ed 2.

The higher total comes first, then whoever's pair has lasted in more games, then the earlier seat.
Between games comes slack water, a break that ends like a turn: once everyone there has typed `ready`,
or its time is up. After the last game, the highest total is champion, and among equals whoever's pair
lasted most often. Any who are still equal share it, and nobody wins if all have 0.

If you're cut off, you keep your seat, key and total, and are dealt into each game. If you `quit`, and
aren't back when the next game is dealt, your seahorse goes wild. It keeps its name and total, and can
still win, but your key no longer works.

### Coming and going

Here a whole season, with its breaks, counts as one game.

If your machine stops answering, you count as cut off within 90 seconds, and usually after about 40. An
outage of under 15 seconds cuts nobody off, though several in quick succession can. Once you've joined,
you're never cut off for typing nothing.

When a game's last connection ends, the game is kept for two minutes. Every key to it works, and nobody
can join its reef. A rejoin ends that wait, and being deserted again begins a new one. While nobody is
there, a turn ends only when its time is up, and choices already made stand. The reef vanishes when the
two minutes are up or the game ends, or at once if everyone in the game last left by `quit`. An empty
reef with no game vanishes at once too. At most 100 deserted games are kept, and one more pushes out the
one that has been deserted longest.

While a reef gathers after a game, `look`, `join` and `rejoin` show that game's ending to anyone who is there,
word for word, and after a season its final standings and champion too. So if you missed the end, join again,
since your old key no longer works. The ending goes when the next game begins or the reef vanishes.

A reef announces at most 30 comings and goings in any 60 seconds. The rest are never announced, but
nobody is turned away or slowed for it, and `look` stays true.

### A full sea

A fifth of the server's connections, up to 100, are kept for keys. That's 10 of 51 with `STET_MEMORY=32M`,
and 100 from 320M up. Once the rest have seats, a `join` gets "The sea is full. Try again later.", and its
connection is closed. While any of the kept room is in use, a connection that has had no seat for five
seconds may be closed to make room. In a flood, one that has typed nothing may be closed sooner. Nobody
with a seat is.

These can still use that room up, and then a key is told that the sea is full too:
- People who came back by key, and are still there. A stranger can get such keys, by starting games and
  dropping out of them.
- Connections that keep arriving, and type something without getting a seat. Each has its five seconds.
- Connections without a seat that ask for more than they read. Each stays until it has read it all, or has
  taken nothing for up to a minute.

A key can also be turned away if the server is nearly full and its Internet address already has eight or
more connections, or if new connections arrive faster than the server can accept them.

## What's proved, and what's tested

The proofs are about the rules at one reef, and what each player may know there. These gaps apply to all
of them:
- It's only tested that a command is read correctly and reaches its sender's reef, and that a legal move or
  a right key isn't refused on the way.
- It's only tested that the server never replaces a reef that's in use with a new one.
- The words that players are sent, and their delivery, are only tested.
- Unless it says so, a proof doesn't rule out a panic, which is an error that stops the work partway.

**Links and scores**
- Proved: Nobody is linked to more than one partner, and no link is undone during play. Two who reach
  for each other in a wave are linked. Nobody gets a partner that they didn't reach for, except from
  the current at the end, after which at most one seahorse is alone.
- Proved: A pair breaks exactly when one of them and an outsider each prefer the other to what they
  have, so two who are each other's first choice always last. Only a lasting pair scores, both of them
  do, and the points follow the partner's place. Reaching that verdict never panics.
- Only tested: that the ending reports the verdict, and the order in which the current pairs the loose.

**Seasons**
- Proved: A season starts with no points, and its results only change when one of its games ends. That
  game's verdict is then added once, for every seat, whoever is there. The season ends after its last
  game, and no sooner, unless its reef is dropped.
- Proved: The standings list every seat once, with exactly the sum of its points, in the order given above.
  The champions are exactly those who have points and whom nobody beats on total or, at an equal total, on
  lasting pairs.
- Proved: Each seat keeps its name for the whole season. In that time a seahorse only goes wild, or loses
  its key, as a break ends while its player is away after a `quit`. Then it always does both.
- Proved: `ready` is accepted just in a break, and makes only its sender ready. Nothing takes it back.
- Only tested: that each game has a fresh deal, that the lines for the standings and the champion say what
  was worked out, and that everyone is told who has gone wild. src/comeback.tests compares seasons with its
  model too.

**Rankings**
- Proved: Each ranking holds every other seahorse exactly once. During a game, no ranking changes and
  each seat keeps its name and its key. A reef doesn't put a game away until it's over.
- Checked on every deal: The server deals again until its search finds a way for all pairs to last.
  It's proved that no pair would break in what the search finds. That it pairs everyone but an odd one
  out is only tested.
- Only tested: that rankings follow tastes, and that each seahorse's luck is drawn separately.

**Dances**
- Proved: A morning's dances are exactly its returned invitations, each with the dance that was chosen,
  and earlier mornings are kept. A choice that reaches the game is refused exactly when the rules forbid it.

**Secrets**
- Proved: A player's view of a game depends only on what the whole reef sees, their own taste, ranking
  and choice, the wishes that dances have shown, the glows that they felt, and the reaches that they made
  or felt. The ending, which shows every ranking, is only written once the game is over.
- Proved: When a reef gathers after a game, it keeps the ending that was written for that finished game.
  Nothing changes it until the next game begins.
- Only tested: that `look`, `join` and `rejoin` show it just as it was told, with a season's standings and
  champion (src/ending.tests).
- Proved: A choice changes nobody else's view until its turn ends, and who has yet to choose doesn't
  depend on what was chosen. A morning leaves the game just the same whichever invitations weren't
  returned.
- Only tested: that each player is sent their own view and nothing more, and that a wild seahorse uses
  only its own view. src/secrecy.tests plays random single games twice, with other people's rankings, tastes,
  keys and unreturned choices changed, and one player has to be sent the same bytes in both. It only
  changes the wild seahorses' rankings until the first morning ends, since their moves follow from those.
- Proved: The search that checks a deal judges the same number of pairings whatever the rankings are.
- Only tested: that the time a deal takes doesn't follow the seat of the first player's lasting partner
  (test/timing.py). Replies don't take a constant time, and nothing else about their timing is checked.

**Who may move**
- Proved: A move is only made for the seat that the sender's connection holds, or for a wild seahorse.
  A command has no effect if the message that closes its connection is already waiting to be sent.
- Proved: While a game or a season goes on, a seat only changes hands when its whole key is given, its
  player leaves, or it goes wild. Whoever leaves gives up only their own seat.
- Only tested: that leaving costs nobody else their place before a game or as it ends, that each key is
  different and is shown only to its owner, and that a wrong key or a takeover closes the connection.

**Coming and going**
- Proved: A key gives back its seat. Leaving and rejoining change no choice and no deadline, unless the
  turn ends, and only the clock ends a turn while nobody is there. A break counts as a turn.
- Proved: Nothing that happens at a reef makes it vanish while someone is there. An empty reef counts as
  abandoned at once if none of its players is away by being cut off. Otherwise that takes two minutes from
  when the last person left.
- Checked each time: A game that's pushed out has nobody at it.
- Only tested: that a game is kept until it's abandoned or pushed out, that it vanishes then, and which 100
  are kept. src/comeback.tests compares random comings and goings with a model.
- Proved: When the server's own code makes room, it closes nobody on its list of those who have seats.
- Only tested: that this list is right, that the listener closes none of them either, that a `join` can't
  take the room that's kept for keys, and that those without a seat are cleared out of it. src/scenes/full_sea.tests
  tries a key after random crowds of strangers, and test/full.py fills the built server.
- Proved: The limit on announcing comings and goings lets at most 30 through in any 60 seconds. It only
  holds one back if the last 30 came within that time, and then doesn't count it.
- Only tested: that every coming and going goes through that limit, that a reef never starts its count
  again, and that a pest's other commands send a waiting player nothing, but for one `hurry` in a turn
  (src/notices.tests).

**Hurrying**
- Proved: `hurry` is accepted exactly when a game or a season is under way, and its sender and at least half
  of the people who are there are done. It leaves 20 seconds, unless there were fewer. A refused one
  changes nothing.
- Proved: Once a turn or a break has begun, only a `hurry` can cut its time. The reef then writes a line
  to everyone who is there, using the seconds that are really left, rounded up.
- Proved: A `hurry` makes or changes no choice, and touches nobody's seat.
- Only tested: that the next turn or break gets its full time, that the line names the right people and
  shows nobody's choice (src/secrecy.tests), which refusal is given, and who hears a `hurry` that cuts no
  time. src/comeback.tests compares random hurries with its model.

**Finishing**
- Proved: Whatever was or wasn't chosen, playing a turn never panics and moves the game on, so it's over
  within seven turns. A season is over within 72 turns and breaks.
- Proved: Nobody can put off the end of a turn or a break. It ends when the reef finds that its time is
  up, which a `hurry` can make sooner. It only ends before that if everyone there has chosen. While anyone
  is there, it's never kept open for people who have left.
- Only tested: that the server keeps checking each reef's time, and that wild seahorses' moves, a season's
  deals and totals, and the words for a turn never panic.
- Only tested: that a turn or a break ends within five seconds of its deadline, however many others run out
  with it. src/busy.tests simulates a crowd, and slow/busy.py has 6,000 silent games beside 1,000 that are
  dealt nonstop. The server uses one core, so a flood that holds up every reply by seconds holds up the end
  of a turn by about twice as long.
- Only tested, and only on Linux: that a dead connection is noticed in time, and that a short outage is
  survived (test/dead.py and slow/outages.py). The operating system keeps those times.

Players who act at the same time are tested on a simulated network. test/play.py plays 40 games and
10 seasons at once against the built server, and checks every score, total and champion by itself.
test/crowd.py checks that a server with little memory turns a crowd away, and that a game under way still
finishes, even while the 100 largest deserted games or seasons are kept.

The scripts in slow/ take minutes, so `stet test --scripts` leaves them out. After `stet build`, run one as
in `PROGRAM=tmp/main PORT=7000 slow/outages.py`.
