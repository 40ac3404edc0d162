#!/usr/bin/env python3
"""Starts the built server on common lists from before there were groups, or Everywhere.

old_lists.tar.gz is what that build saved. Both of its faults were seen on Safari, iPhone, French.
Fault 1 was also seen on Safari, Mac, English, which left Safari, so nobody was asked about it.
Fault 2 wasn't seen on Chrome, iPhone, French, which is another of the admin's setups.
"""
from server import call, restore, running


def left(number):
    page = call("fault_page/show", number=number)
    names = {it["id"]: it["name"] for it in page["lists"]["settings"] + page["lists"]["groups"]}
    parts = [[it[kind] for kind in ["browser", "device", "language"] if kind in it] for it in page["remaining"]]
    return [" + ".join(names[id] for part in each for id in part.values()) or "Everywhere" for each in parts]


restore("old_lists.tar.gz")

with running():
    lists = call("lists/all")
    ids = {it["name"]: it["id"] for it in lists["settings"]}
    assert lists["groups"] == [] and call("fault_page/show", number=1)["candidate_count"] == 70
    assert left(1) == ["Everywhere", "Safari"]
    assert left(2) == ["Safari", "Safari + iPhone", "Safari + French"]
    first = call("suggestions/mine")["requests"][0]
    assert (first["number"], first["split"]["setup"]["browser"]) == (1, ids["Chrome"])

    call("groups/add", kind="device", details={"name": "iOS", "setting_ids": [ids["iPad"], ids["iPhone"]]})

with running():
    assert left(2) == ["Safari", "Safari + iPhone", "Safari + iOS", "Safari + French"]
