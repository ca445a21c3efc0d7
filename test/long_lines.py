"""Checks that a line of any length is refused once, and doesn't keep the game from its writer."""
import asyncio

from sockets import join, sit_down, start_and_whisper


async def send_huge_line():
    reader, writer = await join("flood", "ann", then=b"x" * 20_000_000 + b"\nquit\n")
    heard = await reader.read()
    assert heard.endswith(b"! That line is too long.\nGoodbye, and tight lines.\n"), heard


async def play_with_a_line_unfinished(size):
    (reader, writer), bob = await sit_down(f"long{size}", "ann"), await sit_down(f"long{size}", "bob")
    writer.write(b"x" * size)
    await writer.drain()
    await asyncio.sleep(0.2)
    await asyncio.wait_for(asyncio.gather(start_and_whisper(*bob), reader.readuntil(b" points)\n")), 5)
    writer.write(b" share 17 ada bert\nshare 9 cora doug\n")
    assert await reader.readline() == b"! That line is too long.\n"
    assert (await reader.readline()).startswith(b"ann shares: 9 > Cora > Doug > ")
