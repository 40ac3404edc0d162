"""Starts the built server for a script, and calls it as its admin."""
import contextlib
import http.cookiejar
import json
import os
import pathlib
import re
import subprocess
import tarfile
import time
import urllib.error
import urllib.request
import uuid

URL = os.environ["URL"]
ADMIN = {"email": "admin@example.com", "password": "a-long-test-password"}
opener = urllib.request.build_opener(
    urllib.request.ProxyHandler({}), urllib.request.HTTPCookieProcessor(http.cookiejar.CookieJar())
)


def call(export, **arguments):
    headers = {"content-type": "application/json", "origin": URL, "idempotency-key": str(uuid.uuid4())}
    request = urllib.request.Request(f"{URL}/_calls/{export}", json.dumps(arguments).encode(), headers)
    with opener.open(request, timeout=30) as response:
        return json.loads(response.read() or "null")


def refusal(export, **arguments):
    """Returns the body of the server's refusal, or "" if it accepts the call."""
    try:
        call(export, **arguments)
    except urllib.error.HTTPError as error:
        return error.read().decode()
    return ""


def invited(name):
    """Adds the first tester, and returns their id and what they sign in with."""
    login = {"email": f"{name}@example.com", "password": ADMIN["password"]}
    call("people/invite", name=name, email=login["email"], role="tester")
    for _ in range(300):
        if codes := re.findall(r"/reset#(\w+)", pathlib.Path("log").read_text()):
            call("reset/set_password", code=codes[-1], password=login["password"])
            call("account/sign_in", **ADMIN)
            return next(it["id"] for it in call("people/list") if it["name"] == name), login
        time.sleep(0.1)
    raise SystemExit("the invitation wasn't mailed")


def restore(name):
    """Unpacks what an earlier build saved into the folder data."""
    pathlib.Path("data").mkdir(mode=0o700)
    with tarfile.open(pathlib.Path(__file__).with_name(name)) as archive:
        for file in archive:
            pathlib.Path("data", file.name).write_bytes(archive.extractfile(file).read())


def wait_for_server():
    for _ in range(300):
        try:
            return opener.open(f"{URL}/healthz", timeout=5).close()
        except OSError:
            time.sleep(0.1)
    raise SystemExit("the server didn't start")


@contextlib.contextmanager
def running():
    """Its data is in the folder data, and its mail goes to the file log."""
    settings = {"DATA": "data", "SMTP": "log", "ADMIN_EMAIL": ADMIN["email"], "ADMIN_PASSWORD": ADMIN["password"]}
    with open("log", "a") as log:
        server = subprocess.Popen([os.environ["PROGRAM"]], env=os.environ | settings, stderr=log)
    try:
        wait_for_server()
        call("account/sign_in", **ADMIN)
        yield
    finally:
        server.terminate()
        server.wait()
