#!/usr/bin/env python3
"""Starts the built server on data from before reopenings were kept, or names had to differ.

old_data.tar.gz is what that build saved. It has two admins who are both "Admin". Its one fault has
a reply, an edit and another reply, and was then closed.
"""
from server import ADMIN, call, restore, running


def names():
    return [person["name"] for person in call("people/list")]


restore("old_data.tar.gz")

with running():
    assert names() == ["Admin", "Admin"]
    page = call("fault_page/show", number=1)
    closure = page["closure"]
    assert (closure["outcome"], closure["note"]) == ("wont_fix", "Agreed with Risk, ref 4471")
    assert page["reopenings"] == []
    assert [reply["is_before_edit"] for reply in page["replies"]] == [True, False]
    assert len(page["remaining"]) == 3

    call("faults/reopen", seen=page["version"])
    me = next(person for person in call("people/list") if person["email"] == ADMIN["email"])
    call("people/correct_name", id=me["id"], change={"was": "Admin", "now": "Priya"})

with running():
    assert names() == ["Admin", "Priya"]
    page = call("fault_page/show", number=1)
    [reopening] = page["reopenings"]
    assert (reopening["closure"], reopening["reopener"]) == ({**closure, "closer": "Priya"}, "Priya")
    assert page.get("closure") is None and len(page["remaining"]) == 3
