#!/usr/bin/env python3
"""Fills the workers with the slowest symbols. Run it in an empty folder, with PROGRAM and PORT set."""
import os
import sys
import time
from concurrent.futures import ThreadPoolExecutor

sys.path.insert(0, os.path.join(os.path.dirname(__file__), "..", "test"))
from support.client import Reviewer
from support.server import running_server
from support.sessions import ONE_MESSAGE, deepest_book, full_size
from support.timing import timed


def try_slow_symbols(ann, bo):
    """A small upload doesn't wait for a worker, though Ann has a slow symbol for each of them."""
    session = full_size(deepest_book())

    def upload(collar):
        return ann.upload(session, collar=collar, tick="0.0001")

    with timed("one slow symbol") as one_slow_symbol:
        ann.wait_for(upload(10_000))
    with ThreadPoolExecutor(8) as pool:
        slow = list(pool.map(upload, range(9_990, 9_998)))

    with timed("a small upload beside eight") as small:
        bo.wait_for(bo.upload(ONE_MESSAGE))
    assert small.seconds < one_slow_symbol.seconds / 2
    for review in slow:
        ann.delete(review)


with running_server():
    try_slow_symbols(Reviewer("ann"), Reviewer("bob"))
