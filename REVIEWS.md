# Reviews

## 2027-01-07, at 2df267f (after `hurry`)

**No bug found.** I read the program and its claims, and tried these on the built server:
- 2,286 random games, most of them in 441 seasons, for 6 to 10 seahorses, with drops, quits, takeovers and
  hurries. A separate model checked the dances, wishes, glows, links, break-ups, points, champions, who
  went wild, the answer to each `hurry`, and that rankings follow tastes.
- Odd input: names like `to`, `rest` and `1st`, a guest named twice, bad UTF-8, telnet codes, HTTP, lines of
  256 and 257 bytes, and half a line left waiting for over five minutes.
- The real clock: early and late hurries, and a key used 118 and 121 seconds after a game was deserted.
- 20 connections using one key at once, 20 joining one reef at once, and a restart during a game.
- Load: 1,638 seasons at once, 30,000 short visits with no steady growth in memory, and 50 clients dealing
  games nonstop, which held up another player's `look` by 12 ms at most.

### For the owner to decide
None of these breaks what README.md or NOTES.md says, but each could hurt a player. The worst is first.

1. **A brief drop can cost the rest of a game.** Seven play, four link in wave 1, and the other three drop
   in wave 2. Waves 2 to 4 were played at once, the current paired two of them, and a key used straight
   afterwards got "! No seat there has that key." One drop is enough to lose a turn: ann rests, bo drops and
   rejoins at once, and it's already Morning 2. Should a turn wait a little for someone who was cut off?
2. **A full server turns away a player who has a key.** With `STET_MEMORY=32M`, bo dropped out of a game, and
   strangers took the free connections. A new connection got "The sea is full. Try again later." before it
   could give a key. Rule 8 in NOTES.md has no such exception, and silent strangers are never dropped.
   Should room be kept for those who are cut off?
3. **One stranger can wipe out every deserted game.** Ann dropped out of `season 9 6`. One client then
   joined, started and dropped at 100 other reefs, which took 0.03 seconds, and her key was refused.
   Should a game that has only just begun be able to push out an older one?
4. **A stranger can lock friends out of their reef.** Ann waits for friends. Pest joins, and types
   `season 9 6` and `quit`. Ann is now in a season, and her friends' `join` is refused until it ends or she
   quits. Should starting need anyone else's consent?
5. **One person with several connections can hurry a table.** Three extra seats beside ann, bo and cy
   rested and typed `hurry`, which left those three 20 seconds. Each connection counts as a person.
6. **A restart loses every game and season,** and their keys are refused. Players are told that the server
   is shutting down.

A repeated `hurry` is told to its sender alone, where the ticket tells everyone. That's the open question
in NOTES.md. I found no way for it to cost anyone time.

## 2027-01-07, at 4b88c10 (a second look)

**One bug, which takes a deliberate flood.** I looked where the review above didn't, on the built server:
- Connections that die without closing, made by dropping every packet at the client's own socket. Also a
  player who stops reading, a line cut short by a drop, and a season piped in from a half-closed socket.
- The clock while the server is busy, and 14,900 seasons at once that only the clock moved on. All finished.
- 164,365 games on the same seven connections. Memory stayed under 4 MB, and no seat was favored in its
  looks, its first wish, or as another's first choice.
- A shutdown while some are linked, which tells nobody a false ending. Odd numbers, spaces and line endings,
  a first line in capitals, and the edges of `--turn-time`.

### Bug: a stranger at other reefs can put off the end of a turn by minutes
**Input,** with the default options, and seconds counted from the first step:
1. At 0, a stranger's 6,000 connections each join a reef of their own, type `start 6`, and stay silent.
2. At 105, ann and bo are at lagoon. Ann types `start 6`, `rest` and `hurry`, and both are told
   "ann says hurry! 20 seconds left for bo."
3. From 113, another 1,000 connections, each at its own reef, send `start 10` and seven `rest`s over and
   over, without waiting for the replies, which they do read.

**Right answer:** "Time is up for bo." about 20 seconds after the `hurry`, as in the ticket's case 1. NOTES.md
says that nobody can put off the end of a turn (rule 9), that the seconds told are true (rule 12), and that
a turn only runs over by one half-second look at the clock.

**What it did:** the turn ended 130 seconds after the `hurry` in one run, and 106 in another. Until then,
`look` was answered in under half a second and showed "(0 seconds left)". A choice typed a minute past the
deadline was accepted.

It takes both crowds, and grows with each. Without step 1 the turn was under a second late, and so were
turns among the 14,900 silent seasons. With `STET_MEMORY=1G`, 1,000 silent games and 500 busy ones made it
9 seconds late.

### For the owner to decide
These add to the six above. The worst is first.

7. **A player whose network vanishes is waited for, for over 17 minutes.** Di's connection went dead
   without closing on Morning 1 of a season, as when a laptop's lid is shut. Cy got "Time is up for di." in
   eight turns and breaks in a row, and "di has drifted off" only after 1,059 seconds. Before a game, it took
   193. Such players count as being there, so with two of three gone, the third's `hurry` got "! Too many
   are still thinking." Their keys do work meanwhile. NOTES.md says that whoever drops out isn't waited for,
   and README.md names noticing a lost connection as a gap. Should the server notice sooner?
8. **Whoever is cut off near the end never learns the result.** Bo dropped in a season's last game, and ann
   finished it. His key was then refused. He joined again, but `look` showed no ending, standings or
   champion. Should a reef show its last result?
9. **A change of mind that comes just too late counts for the next turn.** Ann rested, and sent
   `invite bo to sway` 10 ms after the last player chose. It became her choice for Morning 2, and she was told
   "Chosen, in secret." as usual. She can change it until the others have chosen. Should that reply name
   its turn?
