#!/usr/bin/env python3
"""Checks how the built server exits when it can't start: with bad options, or on a port in use."""
import asyncio
import subprocess

from sockets import PORT, PROGRAM, running_server, sit_down


def check_refusal(arguments, exit_code, reason):
    result = subprocess.run([PROGRAM, *arguments], capture_output=True, text=True, timeout=30)
    assert (result.returncode, result.stdout) == (exit_code, ""), result
    assert reason in result.stderr, result


check_refusal([], 2, "--listen is needed")
check_refusal(["--listen", "nonsense"], 2, "--listen has to be HOST:PORT")

with running_server():
    check_refusal(["--listen", f"127.0.0.1:{PORT}"], 1, "in use")
    asyncio.run(asyncio.wait_for(sit_down("porch", "ann"), 30))
