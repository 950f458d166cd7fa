#!/usr/bin/env python3
"""Sends a crowd at a server that has little memory.

The server has to turn the crowd away before it runs out, so that a game under way can finish."""
import contextlib
import os
import resource
import socket
import subprocess

ADDRESS = ("127.0.0.1", int(os.environ["PORT"]))
MEMORY = "32M"
CROWD = 900  # more than that memory can hold


@contextlib.contextmanager
def small_server():
    server = subprocess.Popen([os.environ["PROGRAM"], "--listen", "%s:%d" % ADDRESS],
                              stdout=subprocess.PIPE, env={**os.environ, "STET_MEMORY": MEMORY})
    try:
        server.stdout.readline()
        yield
    finally:
        server.terminate()
        code = server.wait()
    assert code == 0, "the server didn't stop cleanly"


def read_until(client, *endings):
    told = ""
    while not any(ending in told for ending in endings):
        more = client.recv(1 << 16).decode()
        assert more, f"cut off after {told!r}"
        told += more
    return told


def connect():
    return socket.create_connection(ADDRESS, timeout=30)


def connect_narrowly():
    """The system holds little for such a connection, so unread output piles up in the server."""
    client = socket.socket()
    client.settimeout(30)
    client.setsockopt(socket.SOL_SOCKET, socket.SO_RCVBUF, 1024)
    client.setsockopt(socket.IPPROTO_TCP, socket.TCP_MAXSEG, 100)
    client.connect(ADDRESS)
    return client


def stop_reading(client):
    client.sendall(b"start 10\n" + b"rest\n" * 3 + b"help\n" * 1000)


def play_alone(client):
    client.sendall(b"start 10\n" + b"rest\n" * 3)
    read_until(client, "wave 1")


def check_crowd(open_connection, behave):
    """However the crowd behaves, ten who came first can play their game to its end."""
    with small_server(), contextlib.ExitStack() as clients:
        players = [clients.enter_context(connect()) for _ in range(10)]
        for seat, player in enumerate(players):
            player.sendall(f"join p{seat}\n".encode())
            read_until(player, "Gathered")
        players[0].sendall(b"start\n")

        for number in range(CROWD):
            client = clients.enter_context(open_connection())
            if "full" in read_until(client, "join NAME", "The sea is full"):
                break
            client.sendall(f"join stranger reef{number}\n".encode())
            behave(client)
        assert 30 <= number < CROWD - 1, f"{number} were let in"

        for turn in ["Morning 1", "Morning 2", "Morning 3", "wave 1", "wave 2", "wave 3", "wave 4"]:
            for player in players:
                read_until(player, turn)
                player.sendall(b"rest\n")
        for player in players:
            read_until(player, "The tide turns")


# It should be memory that limits the server, and not files.
_, most_files = resource.getrlimit(resource.RLIMIT_NOFILE)
resource.setrlimit(resource.RLIMIT_NOFILE, (most_files, most_files))

check_crowd(connect, play_alone)
check_crowd(connect_narrowly, stop_reading)
