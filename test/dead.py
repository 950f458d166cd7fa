#!/usr/bin/env python3
"""Checks that a game doesn't wait for players whose networks have gone dead without closing."""
import asyncio
import time

from harness import connect, gather, ranking_in, server


async def main():
    with server():
        cy, di, ed = await gather("lagoon", "cy", "di", "ed")
        await cy.ask("season 3 6", "A flash")
        ranking = ranking_in(await di.read_until("A flash"))
        await ed.read_until("A flash")

        di.go_dead()
        ed.go_dead()
        cy.type("rest")
        told = await cy.read_until("~~~ Morning 2", by=time.monotonic() + 90)
        for name in ("di", "ed"):
            assert f"\n{name} has drifted off, but stays in the game.\n" in told, told
        assert "Time is up" not in told, told

        di_again = await connect()
        told = await di_again.ask(di.rejoin, "Waiting for")
        assert "\ndi is back.\n" in told and len(ranking) == 5 and ranking_in(told) == ranking, told


asyncio.run(main())
