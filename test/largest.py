#!/usr/bin/env python3
"""Takes the largest company and the largest drafts through the built server."""
import json
import os
import subprocess
import time
import urllib.error
import urllib.request
from concurrent.futures import ThreadPoolExecutor

ADMIN = "the-admin-token-for-this-script"
PEOPLE, CHANGES, SALARY = 100_000, 10_000, 10_000_000_000


def call(token, method, path, body=None, expect=200):
    request = urllib.request.Request(
        os.environ["URL"] + path,
        method=method,
        data=None if body is None else json.dumps(body).encode(),
        headers={"authorization": f"Bearer {token}", "content-type": "application/json"},
    )
    started = time.monotonic()
    try:
        reply = urllib.request.urlopen(request, timeout=120)
    except urllib.error.HTTPError as refusal:
        reply = refusal
    text = reply.read()
    print(f"{time.monotonic() - started:6.2f} s  {reply.status} {method} {path}", flush=True)
    assert reply.status == expect, text[:500]
    return json.loads(text) if text.startswith(b"{") else None


def wait_until_up():
    for _ in range(300):
        try:
            return call(ADMIN, "GET", "/healthz")
        except OSError:
            time.sleep(0.1)
    raise SystemExit("the server didn't start")


def person(number, manager):
    return {
        "id": f"p{number}",
        "name": "n" * 100,
        "title": "t" * 100,
        "salary": SALARY,
        "manager": None if manager is None else f"p{manager}",
    }


def transfer(number, to):
    return {"type": "transfer", "person": f"p{number}", "to": f"p{to}"}


def approved(top, changes):
    draft = call(top, "POST", "/drafts", {"title": "A plan", "changes": changes}, 201)
    path = f"/drafts/{draft['id']}"
    assert call(top, "POST", f"{path}/submit")["waiting_for"] == ["p0"]
    call(top, "POST", f"{path}/approve", {"round": 1})
    return path


def exercise():
    # The odd and the even numbers each make one chain under p0. That's the worst shape: nearly
    # everyone is a leader, and a move between the chains has the longest way to its approver.
    people = [person(0, None)] + [person(n, max(n - 2, 0)) for n in range(1, PEOPLE)]
    call(ADMIN, "POST", "/people", {"people": people[::-1]}, 201)
    refusal = call(ADMIN, "POST", "/people", {"people": [person(PEOPLE, 0)]}, 409)
    assert refusal["code"] == "too_many_people"
    top = call(ADMIN, "POST", "/people/p0/token", {}, 201)["token"]
    assert len(call(top, "GET", "/people")["items"]) == 1000

    moves = [transfer(PEOPLE - 1 - 2 * n, PEOPLE - 2) for n in range(CHANGES)]
    call(top, "POST", "/drafts", {"title": "Too big", "changes": moves + [transfer(1, 2)]}, 400)
    moving = approved(top, moves)
    vacancy = {"type": "open_vacancy", "title": "t" * 100, "manager": "p1", "salary": SALARY}
    hiring = approved(top, [vacancy] * CHANGES)

    # Each departure and each application looks again at the approvers of every waiting draft.
    waiting = [approved(top, moves) for _ in range(15)]
    call(ADMIN, "POST", f"{approved(top, [vacancy])}/apply", {"round": 1})
    assert call(top, "GET", waiting[-1])["status"] == "approved"

    promised = call(top, "GET", f"{moving}/preview")["leaders"]
    call(ADMIN, "POST", f"{moving}/apply", {"round": 1})
    leaders = call(top, "GET", "/leaders")["leaders"]
    assert leaders == [
        {"id": leader["id"], "name": leader["name"], **leader["after"]}
        for leader in promised
        if leader["after"]["headcount"] > 0
    ]
    assert leaders[0]["headcount"] == PEOPLE - 1
    assert leaders[0]["payroll"] == (PEOPLE - 1) * SALARY
    assert leaders[0]["layers"] == PEOPLE // 2

    # Writes that each read the whole company still all get through together.
    small = approved(top, [transfer(3, 2)])
    writes = [
        ("POST", f"{hiring}/apply", {"round": 1}, 200),
        ("POST", f"{small}/apply", {"round": 1}, 200),
        ("DELETE", f"/people/p{PEOPLE - 1}", None, 204),
        ("PATCH", "/people/p5", {"salary": 1}, 204),
    ]
    with ThreadPoolExecutor(len(writes)) as pool:
        list(pool.map(lambda write: call(ADMIN, *write), writes))

    first = call(top, "GET", "/vacancies")["items"][0]["id"]
    call(ADMIN, "POST", f"/vacancies/{first}/hire", {"id": "new", "name": "New"}, 201)
    final = call(top, "GET", "/leaders")["leaders"][0]
    assert (final["headcount"], final["vacancies"]) == (PEOPLE - 1, CHANGES)


server = subprocess.Popen([os.environ["PROGRAM"]], env={**os.environ, "ADMIN_TOKEN": ADMIN})
try:
    wait_until_up()
    exercise()
finally:
    server.terminate()
    server.wait()
