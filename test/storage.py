#!/usr/bin/env python3
"""Fills a reviewer's 1 GiB on the built server."""
from support.client import Reviewer
from support.server import running_server
from support.sessions import HEADER

FILE_BYTES = 19_720_528  # 54 of these fit, and 55 don't.


def large_session():
    """Its lines are as long as they can be, so that there are few to replay."""
    header = HEADER.replace("\n", ",note\n")
    whole, rest = divmod(FILE_BYTES - len(header), 1_000)
    return header + "".join("A,halt,,,,".ljust(size - 1, "x") + "\n" for size in [1_000] * whole + [rest])


with running_server():
    ann, session = Reviewer("ann"), large_session()
    assert len(session) == FILE_BYTES
    reviews = [ann.upload(session, name=f"{i}.csv") for i in range(54)]

    page = ann.refusal(403, session, name="54.csv")
    assert "A reviewer can keep 1 GiB of files, so delete a review to make room." in page, page[-300:]
    assert "54.csv" not in ann.get("/reviews")

    ann.delete(reviews[0])
    ann.wait_for(ann.upload(session, name="54.csv"))
