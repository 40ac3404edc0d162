#!/usr/bin/env python3
"""Fills the built server's lists, posts 1,000 faults, and checks that each screen's query answers.

Most of the faults have no sighting, which is the slow case, since all 2,791 explanations remain,
or 4,921 once the lists have all their groups.
"""
import time

from server import ADMIN, call, invited, refusal, running


def timed(export, **arguments):
    start = time.monotonic()
    result = call(export, **arguments)
    print(f"{export}: {time.monotonic() - start:.3f} s")
    return result


def fill():
    """Returns after fault 1 has 200 replies, none of which saw it."""
    for kind in ["browser", "device", "language"]:
        for i in range(30):
            call("lists/add", kind=kind, name=f"{kind} {i}")

    report = {"title": "A fault", "steps": "x" * 4000}
    for _ in range(1000):
        call("faults/post", seen_on=None, report=report)

    for i in range(200):
        setup = {"browser": 1 + i % 20, "device": 31 + i // 20, "language": 61}
        call("setups/add", setup=setup)
        call("replies/add", followed={"number": 1, "report": report}, setup=setup, is_seen=False, note="")
        call("setups/remove", setup=setup)

    for i in range(8):
        call("setups/add", setup={"browser": 30 - i, "device": 60 - i, "language": 90 - i})


def check():
    # The replies rule out Everywhere, 31 settings, 200 browser and device pairs, and 30 with a language.
    page = timed("fault_page/show", number=1)
    assert (page["candidate_count"], len(page["remaining"])) == (2791, 2791 - 262)
    assert len(timed("board/rows", is_closed=False)) == 1000
    suggested = timed("suggestions/mine")
    first = suggested["requests"][0]  # Fault 1's best is 6 of 2,529, which is less even.
    assert (suggested["total"], first["number"], first["split"]["if_seen"]) == (1000, 2, 7)


def check_full_groups():
    """Each list gets 10 groups, each of which has all of its settings but one of the first ten."""
    for kind, first in [("browser", 1), ("device", 31), ("language", 61)]:
        for i in range(10):
            send = timed if (kind, i) == ("language", 9) else call
            ids = [id for id in range(first, first + 30) if id != first + i]
            send("groups/add", kind=kind, details={"name": f"{i:é>30}", "setting_ids": ids})

    page = timed("fault_page/show", number=1)
    assert (page["candidate_count"], len(page["remaining"])) == (4921, count_fitting(page))
    assert len(timed("board/rows", is_closed=False)) == 1000
    assert timed("suggestions/mine")["total"] == 1000
    timed("lists/coverage")

    # With no setups on the team, a fault's page looks for one to add.
    for setup in call("setups/mine"):
        call("setups/remove", setup=setup)
    assert [it["owners"] for it in timed("fault_page/show", number=2)["next_trials"]] == [[]]

    group = page["lists"]["groups"][0]
    was = {"name": group["name"], "setting_ids": group["setting_ids"]}
    timed("groups/update", id=group["id"], change={"was": was, "now": {**was, "name": "Most"}})
    timed("groups/delete", seen={**group, "name": "Most"})


def count_fitting(page):
    """Counts the explanations that cover none of the setups that were replied on."""
    parts = [(it["kind"], {it["id"]}) for it in page["lists"]["settings"]]
    parts += [(it["kind"], set(it["setting_ids"])) for it in page["lists"]["groups"]]
    causes = [[part] for part in parts] + [[a, b] for a in parts for b in parts if a[0] < b[0]]
    setups = [reply["trial"]["setup"] for reply in page["replies"]]
    return sum(not any(all(it[kind] in ids for kind, ids in cause) for it in setups) for cause in causes)


def check_many_asks(bo_id, bo):
    """Bo is asked to try every fault on each of his 8 setups."""
    setups = [{"browser": 30 - i, "device": 60 - i, "language": 90 - i} for i in range(8)]
    call("account/sign_in", **bo)
    for setup in setups:
        call("setups/add", setup=setup)
    assert timed("asks/mine") == []
    suggested = call("suggestions/mine")

    call("account/sign_in", **ADMIN)
    asked = [(number, setup) for number in range(1000, 0, -1) for setup in setups]
    for number, setup in asked:
        send = timed if (number, setup) == asked[-1] else call
        send("asks/add", number=number, colleague_id=bo_id, setup=setup)
    trials = timed("fault_page/show", number=2)["next_trials"]
    assert [owner["asked_by"] for it in trials for owner in it["owners"]] == ["Admin"] * 4
    timed("faults/close", seen={"number": 1000, "revision": 1}, known_reply_ids=[], outcome="fixed", note="")
    call("faults/reopen", seen={"number": 1000, "revision": 2})

    call("account/sign_in", **bo)
    waiting = timed("asks/mine")
    assert [(it["number"], it["setup"]) for it in waiting] == asked[8:]
    assert timed("suggestions/mine") == suggested
    timed("asks/decline", id=waiting[1]["id"])
    timed("setups/remove", setup=setups[0])
    assert len(call("asks/mine")) == 999 * 7 - 1
    call("account/sign_in", **ADMIN)


def check_long_record():
    """Fault 1 is closed and reopened 500 times, each time with the longest note."""
    known = [reply["id"] for reply in call("fault_page/show", number=1)["replies"]]
    for i in range(500):
        send = timed if i == 499 else call
        version = {"number": 1, "revision": 1 + 2 * i}
        send("faults/close", seen=version, known_reply_ids=known, outcome="not_reproduced", note="é" * 500)
        send("faults/reopen", seen={**version, "revision": 2 + 2 * i})

    reopenings = timed("fault_page/show", number=1)["reopenings"]
    assert [it["revision"] for it in reopenings] == list(range(2, 1001, 2))


def check_large_team(bo_id, bo):
    """Each name is compared with all the others, and these are the longest. Bo invites them all."""
    call("people/set_role", id=bo_id, role="lead")
    call("account/sign_in", **bo)
    for i in range(300):
        send = timed if i == 299 else call
        send("people/invite", name=f"{i:é>100}", email=f"{i}@example.com", role="tester")

    last = timed("people/list")[-1]
    assert timed("people/correct_name", id=last["id"], change={"was": last["name"], "now": "Ann"}) == "Ann"
    assert last["invited_by"] == "bo"

    call("account/sign_in", **ADMIN)
    timed("people/set_disabled", id=bo_id, is_disabled=True)
    assert [it["name"] for it in call("people/list")] == ["Admin", "bo"]


def check_hidden_steps():
    """The longest title and steps are blank, unless their last character can be seen."""
    blank = {"title": "\U000e0020" * 120, "steps": "\U000e0020" * 4000}
    report = {part: text[1:] + "x" for part, text in blank.items()}
    assert "Say what goes wrong" in refusal("faults/post", seen_on=None, report=blank)
    number = timed("faults/post", seen_on=None, report=report)
    timed("faults/update", number=number, change={"was": report, "now": {**report, "steps": "x" + blank["steps"][1:]}})
    setup = {"browser": 1, "device": 31, "language": 61}
    call("setups/add", setup=setup)
    subject = timed("faults/report_to_edit", number=number)["subject"]
    timed("replies/add", followed=subject, setup=setup, is_seen=True, note="")


with running():
    fill()
    check()
    check_full_groups()
    bo = invited("bo")
    check_many_asks(*bo)
    check_long_record()
    check_large_team(*bo)
    check_hidden_steps()
