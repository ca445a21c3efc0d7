"""Checks that a stranger who joins and quits 5,000 times can't bury what a player needs to hear."""
import asyncio

from sockets import OPENING, join, sit_down, start_and_whisper

VISIT = b"eve pulls up a chair.\neve has gone home.\n"


async def come_and_go(table):
    for _ in range(5000):
        visit, visitor = await join(table, "eve", then=b"quit\n")
        assert b"Welcome, eve." in await visit.read()
        visitor.close()


async def come_and_go_during_a_game():
    reader, writer = await join("busy", "ann", then=b"start\n")
    await reader.readuntil(b" points)\n")  # That's the end of Ann's prompt.
    await come_and_go("busy")
    writer.write(b"quit\n")
    heard = await reader.read()
    assert heard == VISIT * 5 + b"Goodbye, and tight lines.\n", heard


async def read_slowly_until(reader, text):
    heard = b""
    while text not in heard:
        heard += await reader.read(200)
        await asyncio.sleep(0.1)
    return heard


async def come_and_go_before_a_game():
    ann, bob = await sit_down("porch", "ann"), await sit_down("porch", "bob")
    slow_reading = asyncio.create_task(read_slowly_until(ann[0], b">> Your turn"))
    await come_and_go("porch")
    bob_heard, ann_heard = await asyncio.wait_for(asyncio.gather(start_and_whisper(*bob), slow_reading), 5)
    more = b"People keep coming and going. To see who's here, type: who\n"
    assert bob_heard == VISIT * 10 + more, bob_heard
    notices = b"bob pulls up a chair.\n" + VISIT * 9 + b"eve pulls up a chair.\n"
    assert ann_heard.startswith(notices + more + OPENING), ann_heard
