#!/usr/bin/env python3
"""Fills the built server's lists, posts 1,000 faults, and checks that each screen's query answers.

Most of the faults have no sighting, which is the slow case, since all 2,791 explanations remain.
"""
import time

from server import call, running


def timed(export, **arguments):
    start = time.monotonic()
    result = call(export, **arguments)
    print(f"{export}: {time.monotonic() - start:.3f} s")
    return result


def fill():
    """Returns after fault 1 has 200 replies, none of which saw it."""
    for kind in ["browser", "device", "language"]:
        for i in range(30):
            call("lists/add", kind=kind, name=f"{kind} {i}")

    report = {"title": "A fault", "steps": "x" * 4000}
    for _ in range(1000):
        call("faults/post", seen_on=None, report=report)

    for i in range(200):
        setup = {"browser": 1 + i % 20, "device": 31 + i // 20, "language": 61}
        call("setups/add", setup=setup)
        call("replies/add", followed={"number": 1, "report": report}, setup=setup, is_seen=False, note="")
        call("setups/remove", setup=setup)

    for i in range(8):
        call("setups/add", setup={"browser": 30 - i, "device": 60 - i, "language": 90 - i})


def check():
    # The replies rule out Everywhere, 31 settings, 200 browser and device pairs, and 30 with a language.
    page = timed("fault_page/show", number=1)
    assert (page["candidate_count"], len(page["remaining"])) == (2791, 2791 - 262)
    assert len(timed("board/rows", is_closed=False)) == 1000
    asked = timed("suggestions/mine")
    assert (asked["total"], asked["requests"][0]["number"]) == (1000, 1)


def check_long_record():
    """Fault 1 is closed and reopened 500 times, each time with the longest note."""
    known = [reply["id"] for reply in call("fault_page/show", number=1)["replies"]]
    for i in range(500):
        send = timed if i == 499 else call
        version = {"number": 1, "revision": 1 + 2 * i}
        send("faults/close", seen=version, known_reply_ids=known, outcome="not_reproduced", note="é" * 500)
        send("faults/reopen", seen={**version, "revision": 2 + 2 * i})

    reopenings = timed("fault_page/show", number=1)["reopenings"]
    assert [it["revision"] for it in reopenings] == list(range(2, 1001, 2))


def check_large_team():
    """Each name is compared with all the others, and these are the longest."""
    for i in range(300):
        send = timed if i == 299 else call
        send("people/invite", name=f"{i:é>100}", email=f"{i}@example.com", role="tester")

    last = timed("people/list")[-1]
    assert timed("people/correct_name", id=last["id"], change={"was": last["name"], "now": "Ann"}) == "Ann"


with running():
    fill()
    check()
    check_long_record()
    check_large_team()
