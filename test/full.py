#!/usr/bin/env python3
"""Checks that a key still works when strangers have filled a server that has little memory."""
import asyncio
import itertools

from harness import connect, gather, ranking_in, server

FULL = "The sea is full. Try again later."


async def fill_with_strangers():
    strangers = []
    for number in itertools.count():
        stranger = await connect()
        told = await stranger.ask(f"join stranger reef{number}", "Wait for", FULL)
        if FULL in told:
            assert await asyncio.wait_for(stranger.reader.read(), 5) == b""
            return strangers
        strangers.append(stranger)


async def check_settled_crowd():
    with server(STET_MEMORY="32M"):
        ann, bo = await gather("lagoon", "ann", "bo")
        ann.type("start 6")
        ranking = ranking_in(await bo.read_until("A flash"))
        await bo.ask("invite ann to sway", "Chosen")
        bo.writer.close()
        await ann.read_until("bo has drifted off")

        strangers = await fill_with_strangers()
        silent = [await connect() for _ in range(60)]
        await asyncio.sleep(10)

        bo_again = await connect()
        told = await bo_again.ask(bo.rejoin, "Waiting for")
        assert "\nbo is back.\n" in told and len(ranking) == 5 and ranking_in(told) == ranking, told
        assert "\nYou have chosen: invite ann to sway\n" in told, told

        await ann.ask("look", "Waiting for ann.")
        for stranger in strangers:
            await stranger.ask("look", "Gathered")
        for person in silent:
            person.writer.close()


async def come_back(person):
    again = await connect()
    await again.ask(person.rejoin, "bo is back.")
    return again


async def check_stream_of_joins():
    """Each is refused, and keeps its own end open. Nobody waits for the one before them."""
    with server(STET_MEMORY="16M"):
        [bo] = await gather("lagoon", "bo")
        crowd = await fill_with_strangers()
        comebacks = []
        for _ in range(20):
            for _ in range(40):
                crowd.append(await connect())
                crowd[-1].type("join stranger cove")
                await asyncio.sleep(0.002)
            comebacks.append(asyncio.create_task(come_back(bo)))
        await asyncio.gather(*comebacks)


asyncio.run(check_settled_crowd())
asyncio.run(check_stream_of_joins())
