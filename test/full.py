#!/usr/bin/env python3
"""Checks that a key still works when strangers have filled a server that has little memory."""
import asyncio
import itertools

from harness import connect, gather, ranking_in, server

FULL = "The sea is full. Try again later."


async def fill_with_strangers():
    strangers = []
    for number in itertools.count():
        stranger = await connect()
        told = await stranger.ask(f"join stranger reef{number}", "Wait for", FULL)
        if FULL in told:
            assert await asyncio.wait_for(stranger.reader.read(), 5) == b""
            return strangers
        strangers.append(stranger)


async def main():
    async with server(STET_MEMORY="32M"):
        ann, bo = await gather("lagoon", "ann", "bo")
        ann.type("start 6")
        ranking = ranking_in(await bo.read_until("A flash"))
        await bo.ask("invite ann to sway", "Chosen")
        bo.writer.close()
        await ann.read_until("bo has drifted off")

        strangers = await fill_with_strangers()
        silent = [await connect() for _ in range(60)]
        await asyncio.sleep(10)

        bo_again = await connect()
        told = await bo_again.ask(bo.rejoin, "Waiting for")
        assert "\nbo is back.\n" in told and len(ranking) == 5 and ranking_in(told) == ranking, told
        assert "\nYou have chosen: invite ann to sway\n" in told, told

        await ann.ask("look", "Waiting for ann.")
        for stranger in strangers:
            await stranger.ask("look", "Gathered")
        for person in silent:
            person.writer.close()


asyncio.run(main())
