#!/usr/bin/env python3
"""Uploads the largest sessions to the built server, for what a simulation can't show: real sockets, files and speed."""
from support.client import Reviewer
from support.server import running_server
from support.sessions import (HEADER, MAX_MESSAGES, ONE_MESSAGE, WIDER_SET, busy_day, deepest_book, full_size,
                              most_cancels, most_periods, most_rejections, most_shares, most_symbols)
from support.timing import timed


def try_largest_sessions(ann):
    for make, fields, expected, last_page in [
        (busy_day, {}, "500 of 500 symbols replayed", "S499&page=1"),
        (deepest_book, {"collar": 10_000, "tick": "0.0001"}, "with 0 rejections", "A&page=1"),
        (most_rejections, {}, "with 500,000 rejections", "A&page=1000"),
        (most_shares, {}, "1 of 1 symbol replayed", "A&page=1"),
        (most_cancels, {}, "At 10.00, 249998 would buy", "A&page=1"),
        (most_periods, {"transitions": WIDER_SET}, "<td>100000<td>0</tr>", "A&page=401"),
        (most_symbols, {}, "with 250,000 rejections", "S4999&page=1"),
    ]:
        session = full_size(make())
        with timed(f"upload of {make.__name__}"):
            review = ann.upload(session, **fields)
        with timed("its replay"):
            page = ann.wait_for(review)
        assert expected in page, page[:1500]
        ann.get(f"{review}/timeline?symbol={last_page}")
        assert ann.get(review + "/session") == session
        ann.delete(review)

    ann.refusal(413, session + "\n")
    page = ann.refusal(400, HEADER + "A,continuous,,,\n" * (MAX_MESSAGES + 1))
    assert "Line 500002: a session can have at most 500000 messages." in page, page[-300:]


with running_server():
    ann, bo = Reviewer("ann"), Reviewer("bob")
    try_largest_sessions(ann)

    # A small upload overtakes a large one, and the large one outlasts the kill that ends this block.
    large = ann.upload(full_size(most_symbols()))
    bo.wait_for(bo.upload(ONE_MESSAGE))
    assert not ann.is_finished(large), "the small upload waited for the large one"

with running_server() as server:
    assert "with 250,000 rejections" in ann.wait_for(large)
    server.terminate()
    assert server.wait(15) == 0, "the server didn't stop cleanly"
