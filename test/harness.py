"""Runs the built server, and plays people at it over real sockets."""
import asyncio
import contextlib
import ctypes
import os
import re
import resource
import socket
import struct
import subprocess
import time

ADDRESS = ("127.0.0.1", int(os.environ["PORT"]))
SO_ATTACH_FILTER, SO_DETACH_FILTER = 26, 27
DROP_EVERY_PACKET = ctypes.create_string_buffer(struct.pack("HBBI", 0x06, 0, 0, 0))  # BPF: return 0


@contextlib.contextmanager
def server(**environment):
    """Runs the server for the length of a `with`, and checks that it then stops cleanly."""
    # It should be memory that limits the server, and not files.
    _, most_files = resource.getrlimit(resource.RLIMIT_NOFILE)
    resource.setrlimit(resource.RLIMIT_NOFILE, (most_files, most_files))
    with subprocess.Popen([os.environ["PROGRAM"], "--listen", "%s:%d" % ADDRESS],
                          stdout=subprocess.PIPE, env={**os.environ, **environment}) as process:
        try:
            process.stdout.readline()
            yield
        finally:
            process.terminate()
            code = process.wait()
    assert code == 0, "the server didn't stop cleanly"


class Person:
    def __init__(self, reader, writer):
        self.reader, self.writer = reader, writer
        self.socket = writer.get_extra_info("socket")
        self.rejoin = None  # the line that takes their seat back

    def type(self, lines):
        self.writer.write(f"{lines}\n".encode())

    async def read_until(self, *beginnings, by=None):
        """Returns all up to the end of a line with one of these beginnings, which is due `by` then."""
        told = line = ""
        try:
            async with asyncio.timeout_at(by or time.monotonic() + 30):
                while not line.startswith(beginnings):
                    line = (await self.reader.readline()).decode()
                    assert line, f"cut off after {told!r}"
                    told += line
        except TimeoutError:
            raise AssertionError(f"{beginnings} didn't come in time, after {told[-200:]!r}") from None
        return told

    async def ask(self, lines, *beginnings):
        self.type(lines)
        return await self.read_until(*beginnings)

    def go_dead(self):
        """Loses every packet that reaches this socket, so nothing is answered. It needs Linux."""
        program = struct.pack("HP", 1, ctypes.addressof(DROP_EVERY_PACKET))
        self.socket.setsockopt(socket.SOL_SOCKET, SO_ATTACH_FILTER, program)

    async def go_dead_for(self, seconds):
        self.go_dead()
        await asyncio.sleep(seconds)
        self.socket.setsockopt(socket.SOL_SOCKET, SO_DETACH_FILTER, 0)


async def connect():
    return Person(*await asyncio.open_connection(*ADDRESS))


async def gather(reef, *names):
    people = []
    for name in names:
        person = await connect()
        told = await person.ask(f"join {name} {reef}", "Wait for", "Anyone may")
        person.rejoin = re.search(r"rejoin .*", told)[0]
        people.append(person)
    return people


def connect_plainly():
    """Returns a blocking socket, for a script that can't use a Person and says why."""
    return socket.create_connection(ADDRESS, timeout=30)


def receive_until(client, *endings):
    """Reads from a blocking socket until one of these has arrived, and returns all that it read."""
    told = ""
    while not any(ending in told for ending in endings):
        more = client.recv(1 << 16).decode()
        assert more, f"cut off after {told!r}"
        told += more
    return told


def ranking_in(told):
    return re.findall(r"^  \d\w\w +(\w+)", told, re.M)
