#!/usr/bin/env python3
"""Starts the built server on data from before invitations had senders, or some marks were ignored.

old_invisibles.tar.gz is what that build saved. It has the common lists, with three more languages
and two more groups whose names would now be refused. The admin zed invited four people, who haven't
accepted. Both of its faults have a title and steps that show nothing.
"""
from server import call, refusal, restore, running

INVITED = ["Ann", "Ann\ufff9", "\u2800", "\u202ennA"]


def senders():
    return {it["name"]: it.get("invited_by") for it in call("people/list") if it["is_invited"]}


def check_people():
    ids = {it["name"]: it["id"] for it in call("people/list")}
    call("people/set_disabled", id=ids["zed"], is_disabled=True)
    assert senders() == dict.fromkeys(INVITED)
    for i, name in enumerate(INVITED):
        call("people/invite", name=name, email=f"{i}@example.com", role="tester")
    assert senders() == dict.fromkeys(INVITED, "Admin")
    for i, name in enumerate(INVITED[1:]):
        call("people/correct_name", id=ids[name], change={"was": name, "now": f"Ann {i}"})


def check_lists():
    lists = call("lists/all")
    ids = {it["name"]: it["id"] for it in lists["settings"]}
    for i, name in enumerate(["French", "French\ufffc", "Everywhere\ufffc", "\u2800", "Mac"]):
        call("lists/set_retired", id=ids[name], is_retired=True)
        call("lists/rename", id=ids[name], change={"was": name, "now": name})
        call("lists/rename", id=ids[name], change={"was": name, "now": f"Corrected {i}"})


def check_groups():
    lists = call("lists/all")
    pc = next(it["id"] for it in lists["settings"] if it["name"] == "Windows PC")
    assert [it["name"] for it in lists["groups"][2:]] == ["Mac\ufffc", "\ufffc"]
    for group in lists["groups"][2:]:
        was = {"name": group["name"], "setting_ids": group["setting_ids"]}
        now = {**was, "setting_ids": was["setting_ids"] + [pc]}
        assert call("groups/update", id=group["id"], change={"was": was, "now": now}) == now


def check_fault(number):
    subject = call("fault_page/show", number=number)["subject"]
    call("replies/add", followed=subject, setup=call("setups/mine")[0], is_seen=True, note="")
    was = subject["report"]
    assert "Give the steps" in refusal("faults/update", number=number, change={"was": was, "now": {**was, "steps": "\ufffc"}})
    call("faults/update", number=number, change={"was": was, "now": {**was, ["title", "steps"][number - 1]: "Corrected"}})
    page = call("fault_page/show", number=number)
    assert call("faults/close", seen=page["version"], known_reply_ids=[], outcome="fixed", note="") == "closed"


restore("old_invisibles.tar.gz")

with running():
    check_people()
    check_groups()
    check_lists()
    for number in [1, 2]:
        check_fault(number)
