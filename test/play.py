#!/usr/bin/env python3
"""Plays many full games and seasons at once against the built server, over real sockets.

Each ending, total and champion is checked against the spec, using only what the players were told."""
import asyncio
import random
import re
import time

from harness import connect, connect_plainly, server

REEFS = 40
SEASONS = 10
AFTER_A_GAME = ("Gathered", "Game ")


async def accepted_lines(person, *beginnings):
    """Returns the lines up to one with these beginnings. No move here may be refused."""
    lines = (await person.read_until("!", *beginnings)).split("\n")[:-1]
    assert not lines[-1].startswith("!"), lines
    return lines


async def join(name, reef):
    """Unlike the harness's `gather`, this ends its line as telnet does."""
    person = await connect()
    person.type(f"join {name} {reef}\r")
    await accepted_lines(person, "Gathered")
    return person


async def play(person, rng):
    """Plays one seat, and returns the ranking that it was dealt and the lines of the ending."""
    dealt = None
    while True:
        lines = await accepted_lines(person, "Invite up", "Reach for", "You hold", *AFTER_A_GAME)
        if lines[-1].startswith(AFTER_A_GAME):
            return dealt, lines[lines.index("~~~ The tide turns ~~~"):]

        rows = [line for line in lines if re.match(r"  \d\w\w ", line)]
        ranking = [row.split()[1] for row in rows]
        dealt = dealt or ranking
        assert ranking == dealt, "a ranking changed"

        if lines[-1].startswith("Invite"):
            person.type(f"invite {' '.join(rng.sample(ranking[:4], 2))} to sway")
        elif lines[-1].startswith("Reach"):
            loose = [row for row in rows if "linked" not in row]
            willing = [row for row in loose[:3] if "reached" in row]
            person.type(f"link {rng.choice(willing[:1] + loose[:1]).split()[1]}")


def check_ending(rankings, ending):
    """Returns each player's points."""
    table = re.findall(r"^  (p\d) +(\d) +(?:(stays with|parts from) (p\d)|alone) +(.*)$",
                       "\n".join(ending), re.M)
    assert {row[0]: row[4].split() for row in table} == rankings
    partners = {row[0]: row[3] for row in table if row[3]}
    assert len(partners) == len(rankings) // 2 * 2
    assert all(partners[partner] == name for name, partner in partners.items())

    def better(name):
        ranking = rankings[name]
        return ranking[:ranking.index(partners[name])] if name in partners else ranking

    def is_tempted(name):
        return any(name in better(other) for other in better(name))

    for name, points, fate, partner, _ in table:
        lasts = bool(partner) and not is_tempted(name) and not is_tempted(partner)
        assert (fate == "stays with") == lasts, ending
        assert int(points) == (len(rankings[name]) - len(better(name)) if lasts else 0), ending
    return {name: int(points) for name, points, *_ in table}


async def play_and_check(names, people, rng):
    """Returns the lines of the game's ending, and each player's points."""
    results = await asyncio.gather(*(play(person, rng) for person in people))
    ending = results[0][1]
    assert all(told == ending for _, told in results)
    return ending, check_ending({name: dealt for name, (dealt, _) in zip(names, results)}, ending)


async def play_game(number):
    names = [f"p{seat}" for seat in range(6 + number % 5)]
    people = [await join(name, f"reef{number}") for name in names]
    people[0].type("start")
    await play_and_check(names, people, random.Random(number))
    for person in people:
        person.writer.close()


async def play_season(number):
    """The first is the largest that there can be, with ten players and nine games."""
    names, games = [f"p{seat}" for seat in range(10 - number % 5)], 9 - number % 8
    people = [await join(name, f"season{number}") for name in names]
    people[0].type(f"season {games}")
    rng = random.Random(number)
    scores = {name: (0, 0) for name in names}  # the total, and how often the pair lasted
    for game in range(1, games + 1):
        ending, points = await play_and_check(names, people, rng)
        for name, (total, lasted) in scores.items():
            scores[name] = (total + points[name], lasted + (points[name] > 0))
        order = sorted(names, key=scores.get, reverse=True)
        totals = ", ".join(f"{name} {scores[name][0]}" for name in order)
        assert f"After game {game} of {games}: {totals}." in ending, (scores, ending)
        if game < games:
            assert ending[-1] == f"Game {game + 1} of {games} is next. Type: ready", ending
            for person in people:
                person.type("ready")

    best = max(scores.values())
    champions = ", ".join(name for name in names if scores[name] == best)
    assert ending[-3] == (f"Champion: {champions}." if best[0] else "Nobody wins the season."), ending
    for person in people:
        person.writer.close()


async def hurry_dawdlers():
    """Half of the largest table hurries the other half, 10,000 times over."""
    names = [f"seahorsenumber{seat:02}" for seat in range(10)]
    people = [await join(name, "hurried") for name in names]
    people[0].type("start")
    for person in people:
        await accepted_lines(person, "A flash")
    for person in people[:5]:
        person.type("rest")
        await accepted_lines(person, "Chosen")

    hurried = time.monotonic()
    person = people[0]
    for _ in range(100):
        person.type("\n".join(["hurry"] * 100))
        for _ in range(100):
            await accepted_lines(person, f"{names[0]} says hurry! ")

    dawdlers = ", ".join(names[5:])
    for person in people[1:]:
        assert await accepted_lines(person, "Time is up") == [
            f"{names[0]} says hurry! 20 seconds left for {dawdlers}.", f"Time is up for {dawdlers}."]
        assert time.monotonic() - hurried >= 20
        assert (await accepted_lines(person, "~~~ Morning 2"))[-1].endswith("(120 seconds left)")
    for person in people:
        person.writer.close()


async def main():
    with server():
        # This client asks for megabytes and reads none of it, which mustn't delay the games.
        with connect_plainly() as deaf:
            deaf.sendall(b"join deaf\nstart 10\n" + b"look\n" * 10_000)
            playing = [*map(play_game, range(REEFS)), *map(play_season, range(SEASONS))]
            await asyncio.wait_for(asyncio.gather(*playing, hurry_dawdlers()), 50)


asyncio.run(main())
