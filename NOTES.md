# Notes

## Rules that must always hold
1. Nobody is linked to more than one partner at a time.
2. A pair breaks when, and only when, one of them and an outsider each prefer the other to what they
   have. I score if my pair lasts, and never otherwise.
3. Rankings never change after the deal. Each game of a season has a deal of its own.
4. Nobody else sees an invitation of mine that wasn't returned, or my ranking before the game is over.
   Neither `look` nor `hurry` shows them my choice.
5. Nobody else can make or change my seahorse's choice, even by `hurry`, in any game of a season, unless
   I quit and it goes wild.
6. Nobody can put off the end of a turn or a break, or stop my game or my season from finishing: not by
   going silent, dropping out, coming back or `hurry`, and not from another reef.
7. My time is never cut short without my being told, if I'm there, and the seconds that I'm told are true.
8. If I'm cut off and use my key within two minutes, I get my seat, ranking and choice back, unless the
   game has ended or been pushed out, or the room that's kept for keys is used up (README.md says how).
   Strangers who merely join, or sit silent, can't use it up, and nobody with a seat is closed to make
   room.
9. In a season, my seat and total are kept from game to game. My total is always exactly the sum of my
   points in its finished games, however I come and go.
10. Whoever's machine stops answering counts as cut off within 90 seconds. An outage of under 15 seconds
    cuts nobody off, and someone who has joined is never dropped for typing nothing.

## Other rules that a player would notice

### Joining and typing
- A name is 1 to 16 ASCII letters or digits, and is unique at its reef. No seahorse or reef may be called
  `you`. Capitals are ignored, in names, commands and keys.
- Nobody can join a reef during a game or a season, or watch it.
- A refused command gets a line that begins with `!`, and changes nothing. If both of `season`'s numbers
  are bad, the refusal is about GAMES.
- There's no chat, so dances and reaches are the only signals.

### Playing
- Whoever hasn't chosen when a turn ends rests.
- Everyone can see who has yet to choose, but resting looks the same as inviting.
- The wish that a dance shows comes with its place among the dancer's three wishes.
- The last morning ends early once two or fewer are loose. The current pairs the loose in the order
  of their seats, which is the order that they joined, and then those that came from the wild.
- Every pair is judged at once, against the links as they were made, so no break-up causes another. A pair
  that the current made is judged and scored like any other.
- With an odd number of players, one seahorse ends up alone and scores nothing. It would rather have
  anybody than nobody, so it can still break up a pair.
- When a game ends, all rankings are shown. After a single game or a season's last, the people who are
  still connected can start another. Scores only carry over within a season.
- Wild seahorses know only what a person in their seat would.

### What `look` and `rejoin` show
- In a game, the latest standings, if there are any, come just before the dances. After those comes your
  latest accepted choice in this turn, with its guests in the order that you typed them.
- In a break, they show the last ending, the standings, the time left and who isn't ready.
- While a reef gathers, its last ending has no blank line before it, or before "Gathered at".

### Time
- The server looks at its clock twice a second, so a turn, a break or a deserted game can last that much
  longer. With a crowd at other reefs, a deserted game may be kept up to five seconds longer.
- Seconds left are rounded up, and the last is "1 second".
- A `hurry` stands if its sender leaves, or if people come back and fewer than half are then done.
- `ready` can't be taken back. It stands through a drop or a `quit`, until that break ends.

### Coming and going
- A player who drops out keeps their seat until the game or the season ends, and is linked and scored
  like anyone else. At any other time, dropping out frees the name.
- The key of someone who typed `quit` works for as long as their game is kept, or in a season until the
  next game is dealt. If they were the last one that a break was waiting for, and someone else is there,
  that's at once.
- Each seahorse that goes wild gets a line of its own, in seat order. Whoever is away then isn't told later.
- If the first person back in a deserted game has nothing left to choose, they're shown the turn as it
  stood, with "Waiting for no one.", and then it ends. So does a break, if they were already ready.
- The limit on announcing comings and goings neither holds back nor counts a `hurry`, a seahorse going
  wild, or the line that tells someone who rejoins that they're back. Nor does it count a coming or going
  that nobody else is there to hear.

### Closing connections
- A connection that the server closes, other than for `quit`, counts as cut off.
- Using a key closes any other connection that has that seat. A wrong key closes your own.
- A connection is closed after a line of over 256 bytes, five silent minutes before joining, or falling
  64 KB behind in reading. One whose machine takes nothing for 40 seconds may be closed too, even if it's
  alive, since the system has one time limit for that and for a dead machine.
- To clear the room for keys, connections without a seat are closed earliest first, and only as many as it
  takes. They're told that the sea is full, or if they never typed a line, perhaps that they were silent
  for too long.
