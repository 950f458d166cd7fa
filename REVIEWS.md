# Reviews

## 2027-01-07, at 2df267f (after `hurry`)

**No bug found.** I read the program and its claims, and tried these on the built server:
- 2,286 random games, most of them in 441 seasons, for 6 to 10 seahorses, with drops, quits, takeovers and
  hurries. A separate model checked the dances, wishes, glows, links, break-ups, points, champions, who
  went wild, the answer to each `hurry`, and that rankings follow tastes.
- Odd input: names like `to`, `rest` and `1st`, a guest named twice, bad UTF-8, telnet codes, HTTP, lines of
  256 and 257 bytes, and half a line left waiting for over five minutes.
- The real clock: early and late hurries, and a key used 118 and 121 seconds after a game was deserted.
- 20 connections using one key at once, 20 joining one reef at once, and a restart during a game.
- Load: 1,638 seasons at once, 30,000 short visits with no steady growth in memory, and 50 clients dealing
  games nonstop, which held up another player's `look` by 12 ms at most.

### For the owner to decide
None of these breaks what README.md or NOTES.md says, but each could hurt a player. The worst is first.

1. **A brief drop can cost the rest of a game.** Seven play, four link in wave 1, and the other three drop
   in wave 2. Waves 2 to 4 were played at once, the current paired two of them, and a key used straight
   afterwards got "! No seat there has that key." One drop is enough to lose a turn: ann rests, bo drops and
   rejoins at once, and it's already Morning 2. Should a turn wait a little for someone who was cut off?
2. **A full server turns away a player who has a key.** With `STET_MEMORY=32M`, bo dropped out of a game, and
   strangers took the free connections. A new connection got "The sea is full. Try again later." before it
   could give a key. Rule 8 in NOTES.md has no such exception, and silent strangers are never dropped.
   Should room be kept for those who are cut off?
3. **One stranger can wipe out every deserted game.** Ann dropped out of `season 9 6`. One client then
   joined, started and dropped at 100 other reefs, which took 0.03 seconds, and her key was refused.
   Should a game that has only just begun be able to push out an older one?
4. **A stranger can lock friends out of their reef.** Ann waits for friends. Pest joins, and types
   `season 9 6` and `quit`. Ann is now in a season, and her friends' `join` is refused until it ends or she
   quits. Should starting need anyone else's consent?
5. **One person with several connections can hurry a table.** Three extra seats beside ann, bo and cy
   rested and typed `hurry`, which left those three 20 seconds. Each connection counts as a person.
6. **A restart loses every game and season,** and their keys are refused. Players are told that the server
   is shutting down.

A repeated `hurry` is told to its sender alone, where the ticket tells everyone. That's the open question
in NOTES.md. I found no way for it to cost anyone time.
