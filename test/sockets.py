"""Starts the built server for a script, and connects to it."""
import asyncio
import contextlib
import os
import subprocess

PROGRAM, PORT = os.environ["PROGRAM"], int(os.environ["PORT"])
OPENING = b"\n=== The reunion begins ===\n"


@contextlib.contextmanager
def running_server():
    """Runs the server around a block, and then checks that it shuts down cleanly."""
    server = subprocess.Popen([PROGRAM, "--listen", f"127.0.0.1:{PORT}"], stdout=subprocess.PIPE)
    try:
        assert server.stdout.readline().startswith(b"listening on ")
        yield
        server.terminate()
        assert server.wait(10) == 0
    finally:
        server.kill()


async def join(table, name, then=b"", line_end="\n"):
    """Connects and asks for a seat. Whatever is to follow goes in the same write."""
    reader, writer = await asyncio.open_connection("127.0.0.1", PORT)
    writer.write(f"join {table} {name}{line_end}".encode() + then)
    return reader, writer


async def sit_down(table, name):
    """Joins a table that has no game on, and reads the welcome."""
    reader, writer = await join(table, name)
    await reader.readuntil(b"type: start\n")
    return reader, writer


async def start_and_whisper(reader, writer):
    """Starts a game, and whispers if it's this player's turn. Returns what came before the opening."""
    writer.write(b"start\n")
    before = await reader.readuntil(OPENING)
    await reader.readuntil(b"-inch bass.\n")
    if (await reader.readline()).startswith(b">> Your turn"):
        writer.write(b"whisper 17 ada bert\n")
    return before.removesuffix(OPENING)
