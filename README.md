# The Seahorse Morning Dance

A matching game for six to ten players, who reach it with any line-by-line TCP client. You're a
seahorse with a secret ranking of the others. Dance to find out who likes you, link tails, and score
only if nobody in your pair would rather be with someone who would rather be with them.

## Run it

    stet build
    tmp/main --listen 127.0.0.1:7000

`--turn-time 45s` changes how long players have for each turn, which is two minutes by default. To
let other machines in, listen on `0.0.0.0:7000`. Nothing is encrypted, and nothing is saved.

Each player connects with `nc 127.0.0.1 7000` or telnet. To try it alone, type this, and five wild
seahorses will play with you:

    join ann
    start 6

## Play it

| Command | What it does |
|-|-|
| `join NAME [REEF]` | Gathers at a reef, which is `lagoon` unless you name another. Each reef has its own game. |
| `start [6-10]` | Begins a game. With a number, wild seahorses fill the empty seats. |
| `invite NAME... to DANCE` | Invites up to two to dance, or three in a game of nine or ten. |
| `link NAME` | Reaches for a tail, on the last morning. |
| `rest` | Does nothing this turn. |
| `rejoin REEF KEY` | Takes your seat back if you were cut off. You get the key when you join. |
| `look`, `help`, `quit` | Shows all that you know, explains the game, or leaves. |

1. **The deal.** Everyone has a color, a rhythm and a perch, and secretly wants one of each in a
   partner. Your first wish outweighs the other two, your second outweighs the third, and chance
   settles ties. That makes your ranking. Every deal has a way for all the pairs to last.
2. **Three mornings of dancing.** Two who invite each other dance. A `flash` shows the whole reef the
   color that you want, a `sway` the rhythm, and a `circle` the perch. Only your partner feels your
   glow, which is bright for your 1st or 2nd choice, warm for your 3rd or 4th, and otherwise pale.
3. **The last morning** has up to four waves. Two who reach for each other in the same wave link for
   good. If you reach and miss, only that seahorse feels it. The current pairs whoever is left.
4. **The tide turns.** Any two who would both rather be together break up their pairs. If yours lasts,
   you score 1 point for your last choice, and 1 more for each place above that.

A turn ends once everyone has chosen, or its time is up.

## What's proved, and what's tested

Proved, of the code that runs the game, for every call that returns:
- Nobody is linked to more than one partner, and no link is undone during play.
- Two who reach for each other in a wave are linked. Nobody gets a partner that they didn't reach for,
  except from the current at the end, after which at most one seahorse is alone.
- A pair breaks exactly when one of them and an outsider each prefer the other to what they have. So
  two who are each other's first choice always last.
- Only a lasting pair scores, both of them do, and the points follow the partner's place.
- Rankings never change during a game.
- Two dance only if each invited the other.

Only tested:
- That the text sent to players matches all of this, and gives away no secret.
- That rankings follow tastes, that every deal has a way for all pairs to last, and that a returned
  invitation always becomes a dance.
- Reading commands, keys, time limits, lost connections, players acting at once, and wild seahorses.

test/play.py plays 40 games at once against the built server, and checks every score by itself.
