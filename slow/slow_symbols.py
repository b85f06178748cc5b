#!/usr/bin/env python3
"""Fills the workers with the slowest symbols. Run it in an empty folder, with PROGRAM and PORT set."""
import os
import sys
import time
from concurrent.futures import ThreadPoolExecutor

sys.path.insert(0, os.path.join(os.path.dirname(__file__), "..", "test"))
from support.client import Reviewer
from support.server import start
from support.sessions import ONE_MESSAGE, deepest_book, full_size


def try_slow_symbols(ann, bo):
    """A small upload doesn't wait for a worker, though Ann has a slow symbol for each of them."""
    session = full_size(deepest_book())

    def upload(collar):
        return ann.upload(session, collar=collar, tick="0.0001")

    one_slow_symbol = seconds_for(lambda: ann.wait_for(upload(10_000)))
    with ThreadPoolExecutor(8) as pool:
        slow = list(pool.map(upload, range(9_990, 9_998)))

    small = seconds_for(lambda: bo.wait_for(bo.upload(ONE_MESSAGE)))
    assert small < one_slow_symbol / 2, f"the small upload took {small:.1f} s"
    for review in slow:
        ann.delete(review)


def seconds_for(work):
    began = time.monotonic()
    work()
    return time.monotonic() - began


server = start()
try:
    try_slow_symbols(Reviewer("ann"), Reviewer("bob"))
finally:
    server.kill()
