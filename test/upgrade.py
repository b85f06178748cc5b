#!/usr/bin/env python3
"""Starts the built server on data from before reviews kept a copy of their file.

The build of commit 1030ef4 saved that data, in which Ann has uploaded SESSION under the standard rules.
"""
import os
import re
import shutil

from compare import rerun
from run import FORM, HEADER, WIDER_SET, Reviewer, call, start

SESSION = HEADER + """\
A,reference,,10.00,
A,uncross,,,0
A,continuous,,,
A,imbalance,,,
A,buy,b1,10.00,100
A,sell,s1,10.00,100
A,cancel,b1,,40
A,continuous,,,
"""

shutil.unpack_archive(os.path.join(os.path.dirname(__file__), "saved", "before_copies.tar.gz"))
server = start()
try:
    ann, bo = Reviewer("ann", "/login"), Reviewer("bob")
    [old] = re.findall(r"/reviews/\w+", ann.get("/reviews"))
    assert "with 3 rejections" in ann.get(old) and ann.get(old + "/session") == SESSION
    assert "no transition from continuous to imbalance" in ann.get(old + "/timeline?symbol=A")
    assert ann.upload(SESSION) == old

    for reviewer, fields, status, reason in [
        (ann, "collar=200", 409, "Upload its file under the new rules."),
        (ann, "", 409, "Upload its file under the new rules."),
        (ann, "collar=", 400, "The collar has to"),
        (bo, "collar=200", 404, ""),
    ]:
        reply, page = call("POST", old + "/rerun", fields, {**reviewer.cookie, **FORM})
        assert reply.status == status and reason in page, (fields, reply.status, page[-300:])
    assert ann.get("/reviews").count("day.csv") == 1

    new = ann.upload(SESSION, transitions=WIDER_SET)
    assert "with 0 rejections" in ann.wait_for(new)
    comparison = f"{old}/compare/{new.split('/')[-1]}"
    assert "3 lines differ, in 1 symbol." in ann.get(comparison)
    assert len(ann.get(comparison + "/csv").splitlines()) == 4

    ann.delete(old)
    assert "with 0 rejections" in ann.wait_for(rerun(ann, new, "collar=200")[0])
finally:
    server.kill()
