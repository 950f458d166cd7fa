"""Runs the built server, and plays people at it over real sockets."""
import asyncio
import contextlib
import ctypes
import os
import re
import resource
import socket
import struct
import time

ADDRESS = ("127.0.0.1", int(os.environ["PORT"]))
SO_ATTACH_FILTER, SO_DETACH_FILTER = 26, 27
DROP_EVERY_PACKET = ctypes.create_string_buffer(struct.pack("HBBI", 0x06, 0, 0, 0))  # BPF: return 0


@contextlib.asynccontextmanager
async def server(*arguments, **environment):
    _, most_files = resource.getrlimit(resource.RLIMIT_NOFILE)
    resource.setrlimit(resource.RLIMIT_NOFILE, (most_files, most_files))
    process = await asyncio.create_subprocess_exec(
        os.environ["PROGRAM"], "--listen", "%s:%d" % ADDRESS, *arguments,
        stdout=asyncio.subprocess.PIPE, env={**os.environ, **environment})
    try:
        await process.stdout.readline()
        yield
    finally:
        process.terminate()
        code = await process.wait()
    assert code == 0, "the server didn't stop cleanly"


class Person:
    def __init__(self, reader, writer):
        self.reader, self.writer = reader, writer
        self.socket = writer.get_extra_info("socket")
        self.rejoin = None  # the line that takes their seat back

    def type(self, lines):
        self.writer.write(f"{lines}\n".encode())

    async def read_until(self, *beginnings, by=None):
        """Returns all up to the end of a line with one of these beginnings, which is due `by` then."""
        told = line = ""
        try:
            async with asyncio.timeout_at(by or time.monotonic() + 30):
                while not line.startswith(beginnings):
                    line = (await self.reader.readline()).decode()
                    assert line, f"cut off after {told!r}"
                    told += line
        except TimeoutError:
            raise AssertionError(f"{beginnings} didn't come in time, after {told[-200:]!r}") from None
        return told

    async def ask(self, lines, *beginnings):
        self.type(lines)
        return await self.read_until(*beginnings)

    def go_dead(self):
        """Loses every packet that reaches this socket, so nothing is answered. It needs Linux."""
        program = struct.pack("HP", 1, ctypes.addressof(DROP_EVERY_PACKET))
        self.socket.setsockopt(socket.SOL_SOCKET, SO_ATTACH_FILTER, program)

    async def go_dead_for(self, seconds):
        self.go_dead()
        await asyncio.sleep(seconds)
        self.socket.setsockopt(socket.SOL_SOCKET, SO_DETACH_FILTER, 0)


async def connect():
    return Person(*await asyncio.open_connection(*ADDRESS))


async def gather(reef, *names):
    people = []
    for name in names:
        person = await connect()
        told = await person.ask(f"join {name} {reef}", "Wait for", "Anyone may")
        person.rejoin = re.search(r"rejoin .*", told)[0]
        people.append(person)
    return people


def ranking_in(told):
    return re.findall(r"^  \d\w\w +(\w+)", told, re.M)
