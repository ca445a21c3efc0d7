#!/usr/bin/env python3
"""Runs the checks of whole games, floods and long lines against one built server, over real sockets."""
import asyncio

import floods
import full_games
import long_lines
from sockets import running_server


async def check_all():
    # The games have to come out right while other tables are being abused.
    at_once = asyncio.gather(
        long_lines.send_huge_line(), floods.come_and_go_during_a_game(), full_games.play_everywhere()
    )
    await asyncio.wait_for(at_once, 50)

    # What follows is timed, so it has the server to itself.
    await asyncio.wait_for(floods.come_and_go_before_a_game(), 50)
    for size in (300, 1_000_000):
        await asyncio.wait_for(long_lines.play_with_a_line_unfinished(size), 50)


with running_server():
    asyncio.run(check_all())
