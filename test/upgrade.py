#!/usr/bin/env python3
"""Starts the built server on data that earlier versions saved."""
import itertools
import re
import shutil
from pathlib import Path

from support.client import Reviewer
from support.server import running_server
from support.sessions import HEADER, WIDER_SET

SESSION = HEADER + """\
A,reference,,10.00,
A,uncross,,,0
A,continuous,,,
A,imbalance,,,
A,buy,b1,10.00,100
A,sell,s1,10.00,100
A,cancel,b1,,40
A,continuous,,,
"""
ADVICE = "download the session, delete the review and upload it again"
WARNING = "Differences may come from the version, and not the rules."
SAVED = Path(__file__).parent / "saved"


def compared(before, after):
    return f"{before}/compare/{after.split('/')[-1]}"


def check_pages_agree_with_reruns(ann):
    """Every page calls a review too old exactly if its rerun gets the 409. They're all of one file."""
    is_old = {}
    for review in ann.reviews():
        reply, refusal = ann.send_rerun([303, 409], review, "")
        is_old[review] = reply.status == 409
        page = ann.wait_for(review)
        assert (ADVICE in page) == (ADVICE in refusal) == is_old[review]
        assert (f'action="{review}/rerun"' in page) == ("Try other rules" in page) == (not is_old[review])

    for before, after in itertools.product(is_old, repeat=2):
        [symbol, *_] = re.findall(r"\?symbol=\w+", ann.get(before))
        for part in ["", "/lines" + symbol]:
            page = ann.get(compared(before, after) + part)
            named = re.findall(r'The “(\w+)” review, <a href="(.*?)">', page)
            sides = [("before", before), ("after", after)]
            assert named == [(side, review) for side, review in sides if is_old[review]], named
            assert (WARNING in page) == (is_old[before] or is_old[after])


def before_partial_cancels(ann):
    """The build of commit fbb6299 saved a session whose cancel of 40 shares removed all 100."""
    [old] = ann.reviews()
    check_pages_agree_with_reruns(ann)
    assert ADVICE in ann.get(old) and "rerun\"" not in ann.get(old)
    _, page = ann.send_rerun([409], old, "collar=501")
    assert ADVICE in page

    session = ann.get(old + "/session")
    wider = ann.upload(session, collar=501)
    ann.wait_for(wider)
    comparison = compared(old, wider)
    assert "<td>Shares uncrossed<td>0<td>60<" in ann.get(comparison)
    [_, row] = ann.get(comparison + "/csv").splitlines()
    assert row.startswith("A,6,0,"), row
    for path in [comparison, compared(wider, old), comparison + "/lines?symbol=A"]:
        assert WARNING in ann.get(path), path
    check_pages_agree_with_reruns(ann)

    ann.delete(old)
    new = ann.upload(session)
    page = ann.wait_for(new)
    assert "with 0 rejections" in page and f'action="{new}/rerun"' in page and ADVICE not in page
    page = ann.get(compared(new, wider))
    assert "Nothing differs" in page and "<td>Shares uncrossed<td>60<td>60<" in page and WARNING not in page


def before_copies(ann):
    """The build of commit 1030ef4 saved SESSION under the standard rules, and kept no copy of it."""
    bo = Reviewer("bob")
    [old] = ann.reviews()
    assert "with 3 rejections" in ann.get(old) and ann.get(old + "/session") == SESSION
    assert "no transition from continuous to imbalance" in ann.get(old + "/timeline?symbol=A")
    assert ann.upload(SESSION) == old

    for reviewer, fields, status, reason in [
        (ann, "collar=200", 409, ADVICE),
        (ann, "", 409, ADVICE),
        (ann, "tick=0.25", 409, ADVICE),
        (ann, "tick=0.3", 409, ADVICE),  # The file's prices aren't on this tick.
        (ann, "collar=", 400, "The collar has to"),
        (bo, "collar=200", 404, ""),
    ]:
        _, page = reviewer.send_rerun([status], old, fields)
        assert reason in page, (fields, page[-300:])
    ann.send_rerun([400], old, "", query="?collar=1")
    bo.send_rerun([404], old, "", query="?collar=1")
    ann.send_rerun([415], old, '{"collar":1}', headers={"content-type": "application/json"})
    assert ann.reviews() == [old]

    new = ann.upload(SESSION, transitions=WIDER_SET)
    assert "with 0 rejections" in ann.wait_for(new)
    comparison = compared(old, new)
    assert "3 lines differ, in 1 symbol." in ann.get(comparison)
    assert len(ann.get(comparison + "/csv").splitlines()) == 4
    check_pages_agree_with_reruns(ann)

    ann.delete(old)
    assert "with 0 rejections" in ann.wait_for(ann.rerun(new, "collar=200")[0])


def ordered_transitions(ann):
    """The build of commit 585a7c7 saved example.csv under the first list, and as twin.csv under both."""
    lists = ["pre_open>halt halt>uncross", "halt>uncross pre_open>halt"]
    old = "/reviews/a1167184501fa8f5843e6fe86c94aaa9"
    twins = ["/reviews/6116ae9d7fbe7551f9274031a2942b1b", "/reviews/186ae22c4ead520cd93201463cf4ca53"]
    session, page = ann.get(old + "/session"), ann.get(old)
    assert "with 6 rejections" in page

    for moves in lists:
        assert ann.upload(session, name="example.csv", transitions=moves) == old
        assert ann.rerun(old, "transitions=" + moves)[0] == old
        assert ann.upload(session, name="twin.csv", transitions=moves) in twins
    for twin in twins:
        assert ann.rerun(twin, "")[0] == twin

    assert sorted(ann.reviews()) == sorted([old, *twins])
    assert ann.get(old) == page
    check_pages_agree_with_reruns(ann)


def killed_in_a_large_symbol(ann):
    """The build of commit 8508dc2 finished a review of a mid-day period, and was killed while C was waiting."""
    mid_day, killed = "/reviews/fe1fbfc9d5e8ed1628590c6bc16b9658", "/reviews/9689ebf6589d259ea3b41ad48780c86d"
    assert "<td>5<td><code>A,uncross,,,</code><td>Continuous trading needs a halt" in ann.get(mid_day)

    counts = {"A": 25_000, "B": 25_001, "C": 449_999}  # Only A is too short to count as large.
    assert "3 of 3 symbols replayed, with 500,000 rejections" in ann.wait_for(killed)
    for symbol, count in counts.items():
        assert f"with {count:,} rejections" in ann.get(f"{killed}/timeline?symbol={symbol}")

    session = HEADER + "".join(f"{symbol},continuous,,,\n" * count for symbol, count in counts.items())
    assert ann.upload(session) == killed
    ann.delete(killed)
    assert ann.upload(session) == killed


for case in [before_partial_cancels, before_copies, ordered_transitions, killed_in_a_large_symbol]:
    [archive] = SAVED.glob(case.__name__ + ".tar.*")
    shutil.unpack_archive(archive)
    with running_server():
        case(Reviewer("ann", "/login"))
    shutil.rmtree("data")
