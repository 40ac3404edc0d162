#!/usr/bin/env python3
"""Fills the built server's lists, posts 1,000 faults, and checks that each screen's query answers.

Most of the faults have no sighting, which is the slow case, since all 2,790 explanations remain.
"""
import http.cookiejar
import json
import os
import subprocess
import tempfile
import time
import urllib.request
import uuid

URL = os.environ["URL"]
ADMIN = {"email": "admin@example.com", "password": "a-long-test-password"}
opener = urllib.request.build_opener(
    urllib.request.ProxyHandler({}), urllib.request.HTTPCookieProcessor(http.cookiejar.CookieJar())
)


def call(export, **arguments):
    headers = {"content-type": "application/json", "origin": URL, "idempotency-key": str(uuid.uuid4())}
    request = urllib.request.Request(f"{URL}/_calls/{export}", json.dumps(arguments).encode(), headers)
    with opener.open(request, timeout=30) as response:
        return json.loads(response.read() or "null")


def timed(export, **arguments):
    start = time.monotonic()
    result = call(export, **arguments)
    print(f"{export}: {time.monotonic() - start:.3f} s")
    return result


def wait_for_server():
    for _ in range(300):
        try:
            return opener.open(f"{URL}/healthz", timeout=5).close()
        except OSError:
            time.sleep(0.1)
    raise SystemExit("the server didn't start")


def fill():
    """Returns after fault 1 has 200 replies, none of which saw it."""
    for kind in ["browser", "device", "language"]:
        for i in range(30):
            call("lists/add", kind=kind, name=f"{kind} {i}")

    report = {"title": "A fault", "steps": "x" * 4000}
    for _ in range(1000):
        call("faults/post", seen_on=None, report=report)

    for i in range(200):
        setup = {"browser": 1 + i % 20, "device": 31 + i // 20, "language": 61}
        call("setups/add", setup=setup)
        call("replies/add", followed={"number": 1, "report": report}, setup=setup, is_seen=False, note="")
        call("setups/remove", setup=setup)

    for i in range(8):
        call("setups/add", setup={"browser": 30 - i, "device": 60 - i, "language": 90 - i})


def check():
    # The replies rule out 31 settings, 200 pairs of a browser and a device, and 30 with a language.
    page = timed("fault_page/show", number=1)
    assert (page["candidate_count"], len(page["remaining"])) == (2790, 2790 - 261)
    assert len(timed("board/rows", is_closed=False)) == 1000
    asked = timed("suggestions/mine")
    assert (asked["total"], asked["requests"][0]["number"]) == (1000, 1)


with tempfile.TemporaryDirectory() as folder:
    settings = {"DATA": f"{folder}/data", "ADMIN_EMAIL": ADMIN["email"], "ADMIN_PASSWORD": ADMIN["password"]}
    with open(f"{folder}/log", "w") as log:
        server = subprocess.Popen([os.environ["PROGRAM"]], env=os.environ | settings, stderr=log)
    try:
        wait_for_server()
        call("account/sign_in", **ADMIN)
        fill()
        check()
    finally:
        server.terminate()
        server.wait()
