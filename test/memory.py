#!/usr/bin/env python3
"""Starts the built server with little memory."""
import subprocess
from pathlib import Path

from support.client import Reviewer
from support.server import has_started, running_server, server_process
from support.sessions import HEADER, deepest_book, full_size, most_rejections, most_symbols

NEEDED = "1G"  # as README.md says


def saved_data():
    return {path: (path.stat().st_size, path.stat().st_mtime_ns) for path in Path().rglob("*")}


def is_refused(limit):
    """Whether the server refuses to start. If so, it has to say what it needs, and touch nothing."""
    before = saved_data()
    with server_process(limit, stderr=subprocess.PIPE) as server:
        if has_started(server):
            return False
        log = server.stderr.read()
        assert server.wait() == 2 and f"at least {NEEDED}" in log, log
    assert saved_data() == before
    return True


def upload_most_rejections():
    ann = Reviewer("ann", "/login")
    assert "with 500,000 rejections" in ann.wait_for(ann.upload(HEADER + "\n".join(most_rejections())))


def upload_the_hungriest():
    """These have the most events, the most open orders and the most rows."""
    ann = Reviewer("ann", "/login")
    for make, expected in [
        (most_rejections, "with 500,000 rejections"),
        (deepest_book, "1 of 1 symbol replayed"),
        (most_symbols, "with 250,000 rejections"),
    ]:
        assert expected in ann.wait_for(ann.upload(full_size(make()), tick="0.0001"))


with running_server(NEEDED):
    Reviewer("ann")

# The least that the server starts with has to be enough for the largest sessions.
least = next(f"{mib}M" for mib in [32, 128, 256, 384, 512, 768, 1_023, 1_024] if not is_refused(f"{mib}M"))
print("it starts with", least)
with running_server(least):
    upload_the_hungriest()

assert is_refused("256M") and is_refused("320M")
with running_server(NEEDED):
    upload_most_rejections()
