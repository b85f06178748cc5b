#!/usr/bin/env python3
"""Reruns, compares and exports the largest sessions on the built server."""
import http.client
from concurrent.futures import ThreadPoolExecutor

from support.client import Reviewer, begin_call, call
from support.server import running_server
from support.sessions import HEADER, MAX_MESSAGES, ONE_MESSAGE, full_size
from support.timing import timed

ALL_REFUSED = "transitions=uncross>continuous"
UNDECLARED = "Only declared transitions are allowed"


def begin_export(reviewer, comparison):
    """Returns a reply whose body hasn't been read, and is too long to fit in the sockets' buffers."""
    reply = begin_call("GET", comparison + "/csv", headers=reviewer.cookie)
    assert reply.status == 200, reply.status
    return reply


def halts(symbol_count):
    """Every line is a move that the standard transitions allow."""
    rounds = MAX_MESSAGES // symbol_count // 2
    day = ["halt,,,", "pre_open,,,"] * rounds
    return [f"S{symbol},{message}" for message in day for symbol in range(symbol_count)]


def refused_rows(lines):
    numbered = sorted((line.split(",")[0], i + 2) for i, line in enumerate(lines))
    return [f"{symbol},{number},,,,,,{UNDECLARED}," for symbol, number in numbered]


def try_most_symbols(ann, bo):
    """Each symbol is saved with the header, so the longest makes the largest change to the store."""
    lines = halts(5_000)
    before = ann.upload(full_size(lines, column="x" * (1_000 - len(HEADER))))
    with timed("rerun"):
        after, comparison = ann.rerun(before, ALL_REFUSED)
    assert call("GET", comparison + "/csv", headers=ann.cookie)[0].status == 409
    for review in [before, after]:
        ann.wait_for(review)

    with timed("comparison of 5,000 symbols"):
        page = ann.get(comparison)
    assert "500,000 lines differ, in 5,000 symbols." in page, page[:1500]
    assert page.count("/lines?symbol=") == 5_000

    export = begin_export(ann, comparison)
    with timed("small upload during an export"):
        bo.wait_for(bo.upload(ONE_MESSAGE))
    with timed("export"):
        exported = export.read()
    assert exported.decode().splitlines()[1:] == refused_rows(lines)


def try_longest_symbol(ann):
    lines = halts(1)
    before = ann.upload(full_size(lines))
    after, comparison = ann.rerun(before, ALL_REFUSED)
    same, unchanged = ann.rerun(before, "collar=1")
    for review in [before, after, same]:
        ann.wait_for(review)

    with timed("comparison of one symbol"):
        page = ann.get(comparison)
    assert "500,000 lines differ, in 1 symbol." in page, page[:1500]
    with timed("its last lines"):
        last = ann.get(f"{comparison}/lines?symbol=S0&from=499502")
    assert last.count(UNDECLARED) == 500 and "<td>500001<" in last and "More lines" not in last
    with timed("export"):
        exported = ann.get(comparison + "/csv")
    assert exported.splitlines()[1:] == refused_rows(lines)

    # These read every event, and have nothing to send on the way.
    assert "Nothing differs" in ann.get(unchanged)
    assert "Nothing differs" in ann.get(unchanged + "/lines?symbol=S0")
    assert len(ann.get(unchanged + "/csv").splitlines()) == 1

    # An export that loses a review mustn't look whole.
    export = begin_export(ann, comparison)
    ann.delete(after)
    try:
        export.read()
        raise AssertionError("the export of a deleted review ended as usual")
    except (http.client.IncompleteRead, ConnectionResetError):
        pass


def try_many_reruns(ann):
    """Together these would need more memory than the server has."""
    review = ann.upload(full_size(halts(1)))
    with ThreadPoolExecutor(60) as pool:
        assert all(after == review for after, _ in pool.map(lambda _: ann.rerun(review, ""), range(60)))


with running_server("2G"):
    ann, bo = Reviewer("ann"), Reviewer("bob")
    try_most_symbols(ann, bo)
    try_longest_symbol(ann)
    try_many_reruns(ann)
