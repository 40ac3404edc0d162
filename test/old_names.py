#!/usr/bin/env python3
"""Starts the built server on data from before there were asks, or Everywhere was refused as a name.

old_names.tar.gz is what that build saved. It has the common lists, a language called "Everywhere"
and a group of devices called "everywhere". Its one fault was seen on Safari, iPhone, French.
"""
from server import ADMIN, call, invited, refusal, restore, running


def renaming(id, was, now):
    return {"id": id, "change": {"was": was, "now": now}}


restore("old_names.tar.gz")

with running():
    lists = call("lists/all")
    ids = {it["name"]: it["id"] for it in lists["settings"] + lists["groups"]}
    call("lists/set_retired", id=ids["Everywhere"], is_retired=True)
    call("lists/rename", **renaming(ids["Everywhere"], "Everywhere", "EVERYWHERE"))
    was = {"name": "everywhere", "setting_ids": [ids["iPad"], ids["Mac"]]}
    now = {**was, "setting_ids": [ids["iPhone"], ids["Mac"]]}
    assert call("groups/update", id=ids["everywhere"], change={"was": was, "now": now}) == now

    bo_id, bo = invited("bo")
    setup = {"browser": ids["Firefox"], "device": ids["Mac"], "language": ids["Arabic"]}
    call("account/sign_in", **bo)
    call("setups/add", setup=setup)
    call("account/sign_in", **ADMIN)
    call("asks/add", number=1, colleague_id=bo_id, setup=setup)

with running():
    call("lists/rename", **renaming(ids["Everywhere"], "EVERYWHERE", "Esperanto"))
    reason = refusal("lists/rename", **renaming(ids["Everywhere"], "Esperanto", "Everywhere"))
    assert "Everywhere is the name of an explanation" in reason

    call("account/sign_in", **bo)
    assert [(it["asker"], it["number"], it["setup"]) for it in call("asks/mine")] == [("Admin", 1, setup)]
