#!/usr/bin/env python3
"""Checks how the built server exits when it can't start: with bad options, or on a port in use."""
import os
import socket
import subprocess

PROGRAM, PORT = os.environ["PROGRAM"], int(os.environ["PORT"])


def check_refusal(arguments, exit_code, reason):
    result = subprocess.run([PROGRAM, *arguments], capture_output=True, text=True, timeout=30)
    assert (result.returncode, result.stdout) == (exit_code, ""), result
    assert reason in result.stderr, result


check_refusal([], 2, "--listen is needed")
check_refusal(["--listen", "nonsense"], 2, "--listen has to be HOST:PORT")

first = subprocess.Popen([PROGRAM, "--listen", f"127.0.0.1:{PORT}"], stdout=subprocess.PIPE)
try:
    assert first.stdout.readline().startswith(b"listening on ")
    check_refusal(["--listen", f"127.0.0.1:{PORT}"], 1, "in use")
    with socket.create_connection(("127.0.0.1", PORT), timeout=30) as guest:
        guest.sendall(b"join porch ann\nquit\n")
        assert b"Welcome, ann." in guest.makefile("rb").read()
finally:
    first.kill()
