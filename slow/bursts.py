#!/usr/bin/env python3
"""Sends large sessions together. Run it in an empty folder on an idle machine, with PROGRAM and PORT set."""
import contextlib
import os
import re
import shutil
import sys
import time
from concurrent.futures import ThreadPoolExecutor
from functools import partial

sys.path.insert(0, os.path.join(os.path.dirname(__file__), "..", "test"))
from support.client import Reviewer
from support.server import running_server
from support.sessions import HEADER, MAX_MESSAGES, ONE_MESSAGE, deepest_book, full_size, most_rejections

LARGE = HEADER + "".join(f"S{i % 500},buy,order{i:013},10.00,100\n" for i in range(MAX_MESSAGES))


@contextlib.contextmanager
def new_reviewers(memory):
    """Yields two reviewers of a running server, and then removes its data."""
    with running_server(memory):
        yield Reviewer("ann"), Reviewer("bob")
    shutil.rmtree("data")


def reviews_of(reviewer):
    """Returns each review's path, symbols replayed, symbols in all and rejections."""
    return re.findall(r'href="(/reviews/\w+)".*\n.*<td>(\d+) of (\d+)<td>(\d+)', reviewer.get("/reviews"))


def longest_wait(title, bob, senders, calls):
    """Makes the calls at once. Until their reviews finish, Bob keeps uploading one message."""
    longest, deadline = 0, time.monotonic() + 600
    with ThreadPoolExecutor(len(calls) + 1) as pool:
        def burst():
            for sent in [pool.submit(call) for call in calls]:
                sent.result()
            while any(row[1] != row[2] for sender in senders for row in reviews_of(sender)):
                assert time.monotonic() < deadline, "a review didn't finish"
                time.sleep(0.2)

        running = pool.submit(burst)
        while not running.done():
            began = time.monotonic()
            review = bob.upload(ONE_MESSAGE)
            while not bob.is_finished(review):
                time.sleep(0.005)
            reported = time.monotonic()
            bob.delete(review)  # This is timed too, or a single large save could go unnoticed.
            longest = max(longest, reported - began, time.monotonic() - reported)
            time.sleep(0.01)
        running.result()

    print(f"{title}: Bob waited {longest:.2f} s", flush=True)
    return longest


def try_twenty():
    with new_reviewers("16G") as (ann, bob):
        allowed = 2 * longest_wait("one upload", bob, [ann], [partial(ann.upload, LARGE)]) + 0.1
        [(first, *_)] = reviews_of(ann)
        six = [Reviewer(f"reviewer{i}") for i in range(6)]
        for title, senders, calls in [
            ("twenty uploads", [ann], [partial(ann.upload, LARGE, name=f"{i}.csv") for i in range(20)]),
            ("twenty reruns", [ann], [partial(ann.rerun, first, f"collar={100 + i}") for i in range(20)]),
            ("six reviewers", six, [partial(reviewer.upload, LARGE) for reviewer in six]),
        ]:
            assert longest_wait(title, bob, senders, calls) < allowed

        reviews = [row[1:] for sender in [ann, *six] for row in reviews_of(sender)]
        assert reviews == [("500", "500", "0")] * 47


def try_too_many(title, bob, senders, count, session, **fields):
    """Each upload either gets a review that finishes, or a 503 and none. Returns Bob's longest wait."""
    accepted = []

    def send(sender, name):
        reply, _ = sender.send_upload([303, 503], session, name, **fields)
        if reply.status == 303:
            accepted.append(reply.getheader("location"))

    calls = [partial(send, sender, f"{i}.csv") for sender in senders for i in range(count)]
    longest = longest_wait(title, bob, senders, calls)
    print(f"  {len(accepted)} of {len(calls)} were accepted")
    assert accepted and sorted(accepted) == sorted(row[0] for sender in senders for row in reviews_of(sender))
    return longest


def try_fifty():
    with new_reviewers("2G") as (ann, bob):
        try_too_many("fifty uploads in 2G", bob, [ann], 50, LARGE)


def many_rejections():
    """Each symbol is just too short to count as large."""
    return [f"S{i % 21},continuous,,," for i in range(MAX_MESSAGES)]


def try_each_shape():
    """Bob gets his turn whether it's the upload, the replay or the report that's costly."""
    for make in [most_rejections, deepest_book, many_rejections]:
        session, rules = full_size(make()), {"collar": 10_000, "tick": "0.0001"}
        for memory in ["1G", "16G"]:
            with new_reviewers(memory) as (ann, bob):
                title = f"{make.__name__} in {memory}"
                beside_one = try_too_many(title, bob, [ann], 1, session, **rules)
                eight = [Reviewer(f"reviewer{i}") for i in range(8)]
                assert try_too_many(title, bob, eight, 2, session, **rules) < 3 * beside_one


for case in [try_twenty, try_fifty, try_each_shape]:
    if sys.argv[1:] in ([], [case.__name__]):
        case()
