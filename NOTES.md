# Notes

## Open questions about the spec
- May someone be cut off for not reading? A client that leaves so much unread that its machine takes
  nothing more for 40 seconds is now cut off, though it may be alive. The system has one time limit for
  that and for a dead machine, so keeping it would mean waiting minutes for some dead ones.
- May a full server close a silent connection in under five seconds? In a flood, it closes some of the
  newest that have typed nothing, as it always has. Otherwise silent strangers could keep a key out for as
  long as they kept arriving, against rule 8.

## Rules that must always hold
1. Nobody is linked to more than one partner at a time.
2. A pair breaks when, and only when, one of them and an outsider each prefer the other to what they
   have.
3. Rankings never change after the deal. Each game of a season has a deal of its own.
4. I score if my pair lasts, and never otherwise.
5. Nobody else sees an invitation of mine that wasn't returned, or my ranking before the game is over.
6. Nobody else can move for my seahorse, in any game of a season, unless I quit and it goes wild.
7. Nobody can stop my game or my season from finishing, even by going silent or dropping out.
8. If I'm cut off and use my key within two minutes, I get my seat, ranking and choice back, unless the
   game has ended or been pushed out, or the room that's kept for keys is used up (README.md says how).
   Strangers who merely join, or sit silent, can't use it up, and nobody with a seat is closed to make
   room. In a season, my seat and total are kept from game to game.
9. Nobody can put off the end of a turn or a break, even by leaving and coming back, by `hurry`, or from
   another reef.
10. `look` never shows another player's choice.
11. My total is always exactly the sum of my points in this season's finished games, however I come
    and go.
12. My time is never cut short without my being told, if I'm there, and the seconds that I'm told are true.
13. A `hurry` never makes, changes or shows anyone's choice.
14. Whoever's machine stops answering counts as cut off within 90 seconds. An outage of under 15 seconds
    cuts nobody off, and someone who has joined is never dropped for typing nothing.

## Other rules that a player would notice
- A name is 1 to 16 ASCII letters or digits, and is unique at its reef. Capitals are ignored.
  No seahorse or reef may be called `you`.
- Nobody can join a reef during a game or a season, or watch it.
- You may change your choice until the turn ends. Whoever hasn't chosen by then rests.
- Everyone can see who has yet to choose, but resting looks the same as inviting.
- During a game, `look` and `rejoin` list every dance so far, and then your latest accepted choice in
  this turn, with its guests in the order that you typed them.
- After a season's first game, `look` and `rejoin` show the latest standings just before the dances.
  In a break they show the last ending, the standings, the time left and who isn't ready.
- While a reef gathers, its last ending is shown with no blank line before it, or before "Gathered at".
- `ready` can't be taken back. It stands through a drop or a `quit`, until that break ends.
- A `hurry` with 20 seconds or less to go leaves the deadline alone, and tells the seconds that are really
  left. Like `look`, it rounds them up, and says "1 second".
- A `hurry` stands if its sender leaves, or if people come back and fewer than half are then done.
- A `hurry` is told outside the limit on comings and goings, and doesn't count toward it.
- The whole reef sees who danced, and one thing that each dancer wants. Only the two dancers feel roughly
  how the other ranks them.
- The wish that a dance shows comes with its place among the dancer's three wishes.
- The last morning ends early once two or fewer are loose. The current pairs the loose in the order
  of their seats, which is the order that they joined, and then those that came from the wild. Such a
  pair is judged and scored like any other.
- No break-up causes another. Every pair is judged at once, against the links as they were made.
- With an odd number of players, one seahorse ends up alone and scores nothing. It would rather have
  anybody than nobody, so it can still break up a pair.
- A player who drops out keeps their seat until the game or the season ends, and is linked and scored
  like anyone else. At any other time, dropping out frees the name.
- The server looks at its clock twice a second, so a turn, a break or a deserted game can last that much
  longer. With a crowd at other reefs, it may be up to five seconds.
- The key of someone who typed `quit` works for as long as their game is kept, or in a season until the
  next game is dealt. If they were the last one that a break was waiting for, and someone else is there,
  that's at once.
- Each seahorse that goes wild gets a line of its own, in seat order. Whoever is away then isn't told later.
- A connection that the server closes, other than for `quit`, counts as cut off.
- If the first person back in a deserted game has nothing left to choose, they're shown the turn as it
  stood, with "Waiting for no one.", and then it ends. So does a break, if they were already ready.
- Someone who rejoins is always told that they're back. That line doesn't count toward the limit on
  comings and goings, and nor does a coming or going that nobody else is there to hear.
- Using a key closes any other connection that has that seat. A wrong key closes your own.
- When a game ends, all rankings are shown. After a single game or a season's last, the people who are
  still connected can start another. Scores only carry over within a season.
- If both of `season`'s numbers are bad, the refusal is about GAMES.
- Wild seahorses know only what a person in their seat would.
- There's no chat, so dances and reaches are the only signals.
- Only seats count toward refusing a `join`. Connections without one are closed earliest first, and only
  as many as it takes to clear the room for keys. They're told that the sea is full, or if they never typed
  a line, perhaps that they were silent for too long.
- A refused command gets a line that begins with `!`, and changes nothing.
- A connection is closed after a line of over 256 bytes, five silent minutes before joining, or
  falling 64 KB behind in reading. So is one whose machine has had no room for more for 40 seconds.
