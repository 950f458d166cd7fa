# Notes

## Open questions about the spec
- **Does one break-up cause another?** Taken as no. Every pair is judged at once, against the links
  as they were made. If the newly single counted, one bad pair could undo nearly all the others.
- **What if the number of players is odd?** One seahorse ends up alone and scores nothing. It would
  rather have anybody than nobody, so it can still break up a pair.
- **How does "everyone" link if their choices don't match?** They get a few tries, and then the
  current pairs those who are left. Such a pair is judged and scored like any other.
- **Who learns what from a dance?** The whole reef sees who danced, and one thing that each dancer
  wants. Only the two dancers feel roughly how the other ranks them.

## Rules that must always hold
1. Nobody is linked to more than one partner at a time.
2. A pair breaks when, and only when, one of them and an outsider each prefer the other to what they
   have.
3. Rankings never change after the deal.
4. I score if my pair lasts, and never otherwise.
5. Nobody sees an invitation that wasn't returned, or my ranking before the game is over.
6. Nobody else can move for my seahorse.
7. A player who goes silent or drops out can't hold up my game.
