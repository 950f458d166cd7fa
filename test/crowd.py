#!/usr/bin/env python3
"""Sends a crowd at a server that has little memory.

The server has to turn the crowd away before it runs out, so that a game under way can finish, even
while it keeps as many deserted games as it can.

Its clients are plain sockets. A Person goes on reading in the background, and some of these have to
stop."""
import contextlib
import re
import socket

from harness import ADDRESS, connect_plainly, receive_until, server

CROWD = 900  # more than either server's memory can hold
DESERTED = 100  # how many deserted games are kept
TURNS = ["Morning 1", "Morning 2", "Morning 3", "wave 1", "wave 2", "wave 3", "wave 4"]
BREAK = "Slack water"


def connect_narrowly():
    """The system holds little for such a connection, so unread output piles up in the server."""
    client = socket.socket()
    client.settimeout(30)
    client.setsockopt(socket.SOL_SOCKET, socket.SO_RCVBUF, 1024)
    client.setsockopt(socket.IPPROTO_TCP, socket.TCP_MAXSEG, 100)
    client.connect(ADDRESS)
    return client


def stop_reading(client):
    client.sendall(b"start 10\n" + b"rest\n" * 3 + b"help\n" * 1000)


def play_alone(client):
    client.sendall(b"start 10\n" + b"rest\n" * 3)
    receive_until(client, "wave 1")


def desert_large_game(reef, games):
    """Ten with the longest names dance all that they can, and drop as late as they can.

    In a season that's the last break, which holds a whole ending. Returns a line to rejoin by, and
    a heading that it shows."""
    names = [f"seahorsenumber{seat:02}" for seat in range(10)]
    with contextlib.ExitStack() as clients:
        players = [clients.enter_context(connect_plainly()) for _ in names]
        for name, player in zip(names, players):
            player.sendall(f"join {name} {reef}\n".encode())
            rejoin = re.search(r"rejoin .*\n", receive_until(player, "Gathered"))[0]
        players[0].sendall(b"start\n" if games == 1 else f"season {games}\n".encode())

        *turns, last = TURNS if games == 1 else (TURNS + [BREAK]) * (games - 1)
        for turn in turns:
            for seat, player in enumerate(players):
                receive_until(player, turn)
                guests = " ".join(names[(seat + step) % 10] for step in (1, 5, 9))
                if turn.startswith("Morning"):
                    player.sendall(f"invite {guests} to circle\n".encode())
                elif turn == BREAK:
                    player.sendall(b"ready\n")
                else:
                    player.sendall(f"link {names[(seat + 1) % 10]}\n".encode())

        for player in players:
            receive_until(player, last)
        for player in players:
            drop(player)
    return rejoin, last


def drop(client):
    """Returns once the server has closed its end too."""
    client.shutdown(socket.SHUT_WR)
    while client.recv(1 << 16):
        pass


def desert_many_games(games=1):
    """Deserts more games than memory could hold, and returns a line to rejoin each that's kept."""
    for number in range(10_000):
        with connect_plainly() as client:
            client.sendall(f"join ann solo{number}\nstart 6\n".encode())
            receive_until(client, "Morning 1")
            drop(client)
    return [desert_large_game(f"desertedreef{number:04}", games) for number in range(DESERTED)]


def check_crowd(open_connection, behave, memory="32M", fewest=30, prepare=list):
    """However the crowd behaves, ten who came first can play their game to its end."""
    with server(STET_MEMORY=memory), contextlib.ExitStack() as clients:
        rejoins = prepare()
        players = [clients.enter_context(connect_plainly()) for _ in range(10)]
        for seat, player in enumerate(players):
            player.sendall(f"join p{seat}\n".encode())
            receive_until(player, "Gathered")
        players[0].sendall(b"start\n")

        for number in range(CROWD):
            client = clients.enter_context(open_connection())
            client.sendall(f"join stranger reef{number}\n".encode())
            if "full" in receive_until(client, "Gathered", "The sea is full"):
                break
            behave(client)
        assert fewest <= number < CROWD - 1, f"{number} were let in"

        # Those without a seat can hold as much memory, in the room that's kept for keys.
        for number in range(CROWD):
            client = clients.enter_context(connect_narrowly())
            if "full" in receive_until(client, "join NAME", "The sea is full"):
                break
            stop_reading(client)
        assert number < CROWD - 1, "nobody was turned away"

        for turn in TURNS:
            for player in players:
                receive_until(player, turn)
                player.sendall(b"rest\n")
        for player in players:
            receive_until(player, "The tide turns")
            drop(player)

        for rejoin, heading in rejoins:
            with connect_plainly() as client:
                client.sendall(rejoin.encode())
                receive_until(client, heading)
                drop(client)


check_crowd(connect_plainly, play_alone)
check_crowd(connect_narrowly, stop_reading)

# This is the least memory that a server can be given.
check_crowd(connect_narrowly, stop_reading, memory="16M", fewest=10, prepare=desert_many_games)
check_crowd(connect_narrowly, stop_reading, memory="16M", fewest=10,
            prepare=lambda: desert_many_games(games=9))
