#!/usr/bin/env python3
"""Checks that a crowd at other reefs can't put off the end of a turn. It takes two and a half minutes."""
import asyncio
import contextlib
import multiprocessing
import pathlib
import selectors
import socket
import sys
import time

sys.path.insert(0, str(pathlib.Path(__file__).parent.parent / "test"))
from harness import ADDRESS, gather, server

SILENT = 6000
BUSY = 1000
HURRIED = 20  # One reef could be first in line by luck.


def play_nonstop(begins, ends):
    """Runs in a process of its own, so that it can't delay those who watch the time."""
    time.sleep(begins - time.monotonic())
    games = (b"start 10\n" + b"rest\n" * 7) * 10
    selector = selectors.DefaultSelector()
    for number in range(BUSY):
        client = socket.create_connection(ADDRESS)
        client.sendall(f"join pest busy{number}\n".encode())
        client.setblocking(False)
        selector.register(client, selectors.EVENT_READ | selectors.EVENT_WRITE, bytearray())

    while time.monotonic() < ends:
        for (client, _, _, unsent), events in selector.select(1):
            if events & selectors.EVENT_READ:
                assert client.recv(1 << 20), "one of the crowd was cut off"
            if events & selectors.EVENT_WRITE:
                unsent += b"" if unsent else games
                del unsent[:client.send(unsent)]


@contextlib.contextmanager
def busy_crowd(begins):
    process = multiprocessing.Process(target=play_nonstop, args=(begins, begins + 120))
    process.start()
    try:
        yield
        assert process.is_alive(), "the crowd gave up"
    finally:
        process.kill()
        process.join()


async def check_hurried_turn(reef):
    """Returns how many seconds the turn lasted after its hurry."""
    ann, bo = await gather(reef, "ann", "bo")
    await ann.ask("start 6\nrest", "Chosen")
    hurried = time.monotonic()
    await ann.ask("hurry", "ann says hurry! 20 seconds left for bo.")
    for person in (ann, bo):
        await person.read_until("Time is up for bo.", by=hurried + 25)
        assert time.monotonic() >= hurried + 20
    return time.monotonic() - hurried


async def main():
    with server():
        began = time.monotonic()
        with busy_crowd(began + 113):
            silent = []
            for number in range(SILENT):
                silent += await gather(f"silent{number}", "pest")
                silent[-1].type("start 6")

            await asyncio.sleep(began + 105 - time.monotonic())
            took = await asyncio.gather(*(check_hurried_turn(f"cove{at}") for at in range(HURRIED)))
            print(f"The last turn ended {max(took):.1f} seconds after its hurry.")
            for person in silent:
                await person.read_until("Time is up for pest.")


asyncio.run(main())
