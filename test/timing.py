#!/usr/bin/env python3
"""Checks that how long a deal takes doesn't tell a player which partner would last.

Its client is a plain socket, so that an event loop's own delays don't blur the times."""
import re
import statistics
import time

from harness import connect_plainly, receive_until, server

GAMES = 1000
MOST_CORRELATION = 0.2  # over six times what chance alone typically gives


def play(client, players):
    """Returns how long the deal took, and the seat of ann's partner in the harmony, or None."""
    began = time.perf_counter()
    client.sendall(f"start {players}\n".encode())
    told = receive_until(client, "or rest\n")
    took = time.perf_counter() - began
    seats = ["ann"] + re.search(r"From the wild: (.*)\.", told)[1].split(", ")

    # Any rests that come after the ending are refused, and the help marks the last reply.
    client.sendall(b"rest\n" * 7 + b"help\n")
    partner = re.search(r"would all have lasted: ann and (\w+)", receive_until(client, "swim away\n"))
    return took, partner and seats.index(partner[1])


def check_deals(players):
    with connect_plainly() as client:
        client.sendall(f"join ann reef{players}\n".encode())
        games = []
        for _ in range(10 * GAMES):
            took, seat = play(client, players)
            if seat:  # The harmony isn't told if every pair lasts, and ann may be alone in it.
                games.append((took, seat))
            if len(games) == GAMES:
                break
    assert len(games) == GAMES

    # Going by the order of the times keeps a few slow replies from hiding a pattern.
    seats = [seat for _, seat in sorted(games)]
    correlation = statistics.correlation(range(len(seats)), seats)
    print(f"{players} players: {correlation:.2f}")
    assert abs(correlation) < MOST_CORRELATION, "a deal's time gives its harmony away"


with server():
    check_deals(10)
    check_deals(9)
