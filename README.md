# The Seahorse Morning Dance

This is the server for a matching game of six to ten players, who reach it with any line-by-line TCP
client. You're a seahorse with a secret ranking of the others. You dance to find out who likes you, and
then link tails with a partner. You score only if neither of you would rather be with someone who would
rather be with them.

## Your first game

Build the server, and start it:

    stet build
    tmp/main --listen 127.0.0.1:7000

Open two more terminals, one for ann and one for bo, and run `nc 127.0.0.1 7000` in each. Telnet works
too. Then type these, a row at a time, with ann going first. Each turn allows two minutes.

| Ann types | Bo types | What happens |
|-|-|-|
| `join ann` | `join bo` | They gather at a reef called lagoon. |
| `start 6` | | The game begins, and the server plays four wild seahorses. |
| `invite bo to sway` | `invite ann to flash` | They invited each other, so they dance. |
| `rest` | `rest` | They sit out the second morning. |
| `rest` | `rest` | They sit out the third. |
| `link bo` | `link ann` | They link tails, the others pair off, and the scores are shown. |

As the game begins, ann sees this:

    ~~~ Morning 1 of 4 ~~~  (120 seconds left)
    You are ann: red tango coral. You want red 1st, jig 2nd, kelp 3rd.
    Your secret ranking:
           seahorse  looks                is known to want  toward you
      1st  shelly    gold jig sponge      ?                 ?
      2nd  bubbles   violet jig sponge    ?                 ?
      3rd  dulse     violet tango sponge  ?                 ?
      4th  nori      gold waltz coral     ?                 ?
      5th  bo        violet waltz sponge  ?                 ?
    Invite up to 2. Type: invite NAME... to DANCE, or rest
    A flash shows the color that you want, a sway the rhythm, and a circle the perch.

Once bo has returned her invitation, she sees this:

    ann (sway) dances with bo (flash).
    dulse (circle) dances with bubbles (sway).
    Only you notice that bo stays pale: you're its 5th choice or lower.

The wild seahorses' names and moves change with the deal, and so do everyone's looks, wishes and ranking,
bo's glow and the scores. Ann and bo always dance and link. In this deal each was the other's last choice,
so their pair broke and scored nothing. To play alone, just type `join ann` and `start 6`.

## How to play

1. **The deal.** Everyone has a color, a rhythm and a perch, and secretly wants one of each in a
   partner. Your first wish outweighs the other two, your second outweighs the third, and chance
   settles ties. That makes your ranking. Every deal has a way for all the pairs to last.
2. **Three mornings of dancing.** Two who invite each other dance, and the whole reef sees it. A `flash`
   shows everyone the color that you want, a `sway` the rhythm, and a `circle` the perch. Only your partner
   feels your glow, which is bright for your 1st or 2nd choice, warm for your 3rd or 4th, and otherwise pale.
3. **The last morning** has up to four waves. Two who reach for each other in the same wave link for
   good. If you reach and miss, only that seahorse feels it. The current pairs whoever is left.
4. **The tide turns.** Any two who would both rather be together break up their pairs. If yours lasts,
   you score 1 point for your last choice, and 1 more for each place above that.

Each morning or wave is a turn, and you can change your choice until it ends. It ends once everyone who is
there has chosen, or its time is up. A choice that just misses a turn is taken for the next.

| Command | What it does |
|-|-|
| `join NAME [REEF]` | Gathers at a reef, which is `lagoon` unless you name another. Each reef has its own game. |
| `start [6-10]` | Begins a game. With a number, wild seahorses fill the empty seats. |
| `season GAMES [6-10]` | Begins a season of 2 to 9 games. Seats are filled as by `start`. |
| `invite NAME... to DANCE` | Invites up to two to dance, or three in a game of nine or ten. |
| `link NAME` | Reaches for a tail, on the last morning. |
| `rest` | Does nothing this turn. |
| `ready` | Says that you're ready for a season's next game, in the break before it. |
| `hurry` | Gives those who have yet to choose 20 seconds, in any turn or break. |
| `look` | Shows your ranking, what you know of each seahorse, every dance so far, your choice in this turn, and a season's standings. After a game, it shows how that ended. |
| `rejoin REEF KEY` | Takes your seat back, and shows what `look` does. You get the key when you join. |
| `help`, `quit` | Explains the game, or leaves. |

Anyone at a reef may start its game or season, without asking the others. Each connection counts as a
person, even if one person has several.

### Hurrying a dawdler

You're done once you've chosen, you're ready or you're linked. You may type `hurry` when you're done, and
so are at least half of the people who are there, counting you. Wild seahorses and people who are away
don't count. Everyone there is then told:

    ann says hurry! 20 seconds left for di, ed, flo.

A `hurry` never adds time, so with under 20 seconds to go it tells what's really left. If you repeat it in
the same turn, only you are told. The next turn gets its full time.

### Seasons

The same seahorses play every game of a season, each time with a fresh deal. Between games comes a break,
called slack water, which ends once everyone there has typed `ready` or its time is up. After each game,
everyone is told the standings:

    After game 1 of 3: ann 5, di 5, bo 4, flo 4, cy 3, ed 2.

The higher total comes first, then whoever's pair has lasted in more games, then the earlier seat. After
the last game, the leader is champion. Any who are equal in both points and lasting pairs share that, and
nobody wins if all have 0.

If you're cut off, you keep your seat, key and total, and are dealt into each game. If you `quit`, and
aren't back when the next game is dealt, your seahorse goes wild. It keeps its name and total, and can
still win, but your key no longer works.

### If you're cut off

Connect again, and type the `rejoin` line that you were given. No turn waits for you meanwhile. If your
machine stops answering, you count as cut off within 90 seconds, and usually after about 40. An outage of
under 15 seconds cuts nobody off, though several in quick succession can.

A game or a season that everyone has left is kept for two minutes, each time that happens. Its keys work,
nobody can join its reef, and choices already made stand. Its turns end only when their time is up. The
reef vanishes when the two minutes are up or its last game ends, or at once if everyone last left by
`quit`. An empty reef with no game vanishes at once too.

If you missed the end, your key no longer works, so join again. Until the next game begins or the reef
vanishes, `look`, `join` and `rejoin` show its last ending word for word, with a season's final standings
and champion.

A reef announces at most 30 comings and goings in any 60 seconds. The rest are never announced, but
nobody is turned away or slowed for it, and `look` stays true.

## Hosting a server

To let other machines in, listen on `0.0.0.0:7000`. Each turn or break allows two minutes, unless you give
another time from 1 second to 24 hours, as in `--turn-time 45s`. The server exits with 2 for a bad option,
and with 1 if it can't listen. Nothing is encrypted, and nothing is saved, so a restart loses every reef,
game, season and key.

### Limits

- The server takes about 1,600 connections for each GB of memory, or fewer if it's short of file
  descriptors. It goes by the machine's or the container's memory, unless you set a limit like
  `STET_MEMORY=1G`.
- Nobody who has joined is dropped for silence. So silent people can keep a reef's ten seats, and their
  connections, for as long as they like. If they fill your reef, pick another.
- At most 100 deserted games or seasons are kept. One more pushes out the one that has been deserted longest.
- A turn or a break ends within five seconds of its deadline, however many others run out with it. But the
  server uses one core, so a flood that holds up every reply by seconds holds up a turn's end by about
  twice as long.

### A full sea

A fifth of the connections, up to 100, are kept for keys. That's 10 of 51 with `STET_MEMORY=32M`, and 100
from 320M up. Once the rest have seats, a `join` gets "The sea is full. Try again later.", and its
connection is closed. While any of the kept room is in use, a connection that has had no seat for five
seconds may be closed to make room. In a flood, one that has typed nothing may be closed sooner. Nobody
with a seat is.

Three kinds of connection can still use that room up, and then a key is told that the sea is full too:
- People who came back by key use it while they stay. A stranger can get such keys, by starting games and
  dropping out of them.
- Connections that keep arriving, and type something without getting a seat, each have their five seconds.
- A connection without a seat that asks for more than it reads stays until it has read it all, or has
  taken nothing for up to a minute.

A key can also be turned away if the server is nearly full and its Internet address already has eight or
more connections, or if new connections arrive faster than the server can accept them.

## What's proved, and what's tested

`stet prove` proves these rules of a reef, for every deal and whatever its players do:

- **Links.** Nobody has more than one partner, and no link is undone during play. Two who reach for each
  other in a wave are linked, and only the current gives you a partner that you didn't reach for.
- **Scores.** A pair breaks exactly when one of them and an outsider each prefer the other to what they
  have. Only a lasting pair scores, and its points follow the rankings.
- **Rankings.** Each holds every other seahorse once, and none changes during a game.
- **Dances.** A morning's dances are exactly the invitations that were returned.
- **Secrets.** Your view of a game depends only on your own secrets, what the whole reef sees, and the glows
  and reaches that you felt. Once its morning ends, an invitation that wasn't returned leaves no trace.
- **Seats.** A move is only made for the sender's own seat, or for a wild seahorse. During a game or a
  season, a seat only changes hands when its key is given, its player leaves, or it goes wild after a `quit`.
- **Seasons.** Each game is counted once, and the standings and champions follow from those results.
- **Time.** Nobody can put off the end of a turn or a break. Only a `hurry` cuts its time, and then a line
  with the true seconds is written to everyone there. A game is over within seven turns, and a season
  within 72 turns and breaks.

That a deal has a way for all its pairs to last is checked on every deal. That a game which is pushed out
has nobody at it is checked each time too.

The proofs say little about the server around a reef, and most don't rule out a panic, which is an error
that stops the work partway. These, among other things, are only tested:

- A command is read correctly and reaches its sender's reef, and a legal move or a right key isn't refused
  on the way. The server never replaces a reef that's in use, and keeps checking each reef's time.
- The words that players are sent are right, and reach them. Each is sent only their own view, and a
  key is shown only to its owner. A wild seahorse uses only its own view.
- Rankings follow wishes, each game has a fresh deal, and the check on a deal pairs everyone but an odd one
  out.
- Deserted games are kept and dropped as described, room is kept for keys, comings and goings go through
  the limit on announcing them, and turns end on time on a busy server.
- A dead connection is noticed in time, and a short outage is survived. That's tested only on Linux.
- The time that a deal takes doesn't tell the first player which partner would last. Replies don't take a
  constant time, and nothing else about their timing is checked.

`stet prove --list-claims` lists every claim, and `stet test --scripts` runs the tests. That leaves out the
scripts in slow/, which take minutes. After `stet build`, run one as in
`PROGRAM=tmp/main PORT=7000 slow/outages.py`. AGENTS.md says where code and tests go, and NOTES.md has the
finer rules.
