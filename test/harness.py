"""What the scripts in this folder share."""
import functools
import json
import os
import subprocess
import time
import urllib.error
import urllib.request

ADMIN = "the-admin-token-for-this-script"
SALARY = 10_000_000_000


def call(token, method, path, body=None, expect=200):
    request = urllib.request.Request(
        os.environ["URL"] + path,
        method=method,
        data=None if body is None else json.dumps(body).encode(),
        headers={"authorization": f"Bearer {token}", "content-type": "application/json"},
    )
    started = time.monotonic()
    try:
        reply = urllib.request.urlopen(request, timeout=120)
    except urllib.error.HTTPError as refusal:
        reply = refusal
    text = reply.read()
    print(f"{time.monotonic() - started:6.2f} s  {reply.status} {method} {path}", flush=True)
    assert reply.status == expect, text[:500]
    return json.loads(text) if text.startswith(b"{") else None


def wait_until_up():
    for _ in range(300):
        try:
            return call(ADMIN, "GET", "/healthz")
        except OSError:
            time.sleep(0.1)
    raise SystemExit("the server didn't start")


def person(number, manager):
    return {
        "id": f"p{number}",
        "name": "n" * 100,
        "title": "t" * 100,
        "salary": SALARY,
        "manager": None if manager is None else f"p{manager}",
    }


def transfer(number, to):
    return {"type": "transfer", "person": f"p{number}", "to": f"p{to}"}


@functools.cache  # A new token would end the earlier one.
def token_for(number):
    return call(ADMIN, "POST", f"/people/p{number}/token", {}, 201)["token"]


def add_draft(author, changes):
    draft = call(author, "POST", "/drafts", {"title": "A plan", "changes": changes}, 201)
    return f"/drafts/{draft['id']}"


def approved(author, changes, by=(0,)):
    """Returns the path of a new draft that has all its approvals. `by` numbers its approvers."""
    path = add_draft(author, changes)
    assert call(author, "POST", f"{path}/submit")["waiting_for"] == sorted(f"p{n}" for n in by)
    for number in by:
        call(token_for(number), "POST", f"{path}/approve", {"round": 1})
    return path


def with_server(exercise):
    server = subprocess.Popen([os.environ["PROGRAM"]], env={**os.environ, "ADMIN_TOKEN": ADMIN})
    try:
        wait_until_up()
        exercise()
    finally:
        server.terminate()
        server.wait()
