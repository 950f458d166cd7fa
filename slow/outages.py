#!/usr/bin/env python3
"""Has people's networks fail, briefly or for good, at drawn moments and whatever they're being sent.

Whoever stays dead has to be cut off within 90 seconds, and nobody else ever. It takes four minutes."""
import asyncio
import pathlib
import random
import sys
import time

sys.path.insert(0, str(pathlib.Path(__file__).parent.parent / "test"))
from harness import connect, gather, server

CASES = 600
QUIET_SECONDS = 240
SEED = int(sys.argv[1]) if len(sys.argv) > 1 else random.randrange(1 << 32)


async def make_news(rejoin, times):
    """Everyone at the reef is sent a line at each of these times, as a key is used again."""
    for at in sorted(times):
        await asyncio.sleep(at - time.monotonic())
        person = await connect()
        await person.ask(rejoin, "cy is back")
    await asyncio.Future()  # The last connection stays open until this is canceled.


async def check_outage(number):
    rng = random.Random(f"{SEED} {number}")
    is_in_game = rng.choice([False, True])
    quiet_before = rng.uniform(0, 60)
    outage = rng.choice([None, None, 14.9, rng.uniform(0, 15)])  # None is for good.
    news_after = [rng.uniform(-1, 15 if outage else 90) for _ in range(rng.choice([0, 1, 1, 5]))]

    ends = time.monotonic() + QUIET_SECONDS
    ann, bo, cy = await gather(f"reef{number}", "ann", "bo", "cy")
    if is_in_game:
        await ann.ask("start 6", "A flash")
    dies = time.monotonic() + quiet_before
    news = asyncio.create_task(make_news(cy.rejoin, [dies + after for after in news_after]))
    await asyncio.sleep(quiet_before)
    try:
        if outage is None:
            bo.go_dead()
            await ann.read_until("bo has drifted off" if is_in_game else "bo swims off", by=dies + 90)
            return time.monotonic() - dies

        await bo.go_dead_for(outage)
        await asyncio.sleep(ends - time.monotonic())
        here = "Waiting for ann, bo, cy." if is_in_game else "Gathered at reef%d: ann, bo, cy." % number
        await bo.ask("help\nlook", "You're a seahorse")
        await bo.read_until(here)
        return 0
    except (AssertionError, OSError) as error:
        return f"{is_in_game=} {quiet_before=:.1f} {outage=} {news_after=}: {error}"
    finally:
        news.cancel()


async def check_gathering():
    ends = time.monotonic() + QUIET_SECONDS
    ann, bo, cy = await gather("lagoon", "ann", "bo", "cy")
    bo.go_dead()
    await asyncio.gather(cy.go_dead_for(10),
                         ann.read_until("bo swims off. That leaves 2.", by=time.monotonic() + 90))
    await asyncio.sleep(ends - time.monotonic())
    await cy.ask("look", "Gathered at lagoon: ann, cy.")


async def main():
    with server():
        gathering, *results = await asyncio.gather(
            check_gathering(), *map(check_outage, range(CASES)), return_exceptions=True)
    failures = [result for result in results if not isinstance(result, (int, float))]
    assert not failures, f"{len(failures)} of {CASES} failed with seed {SEED}, such as {failures[0]}"
    assert gathering is None, gathering
    print(f"The last to be cut off took {max(results):.0f} seconds.")


asyncio.run(main())
