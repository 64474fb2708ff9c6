#!/usr/bin/env python3
"""Takes the largest company and the largest drafts through the built server."""
from concurrent.futures import ThreadPoolExecutor

from harness import ADMIN, SALARY, approved, call, person, token_for, transfer, with_server

PEOPLE, CHANGES = 100_000, 10_000


def exercise():
    # The odd and the even numbers each make one chain under p0. That's the worst shape: nearly
    # everyone is a leader, and a move between the chains has the longest way to its approver.
    people = [person(0, None)] + [person(n, max(n - 2, 0)) for n in range(1, PEOPLE)]
    call(ADMIN, "POST", "/people", {"people": people[::-1]}, 201)
    refusal = call(ADMIN, "POST", "/people", {"people": [person(PEOPLE, 0)]}, 409)
    assert refusal["code"] == "too_many_people"
    top = token_for(0)
    assert len(call(top, "GET", "/people")["items"]) == 1000

    moves = [transfer(PEOPLE - 1 - 2 * n, PEOPLE - 2) for n in range(CHANGES)]
    call(top, "POST", "/drafts", {"title": "Too big", "changes": moves + [transfer(1, 2)]}, 400)
    moving = approved(top, moves)
    vacancy = {"type": "open_vacancy", "title": "t" * 100, "manager": "p1", "salary": SALARY}
    hiring = approved(token_for(1), [vacancy] * CHANGES)

    # Each departure and each application looks again at the approvers of every waiting draft.
    waiting = [approved(token_for(10 + n), moves) for n in range(15)]
    call(ADMIN, "POST", f"{approved(top, [vacancy])}/apply", {"round": 1})
    assert call(top, "GET", waiting[-1])["status"] == "approved"

    promised = call(top, "GET", f"{moving}/preview")["leaders"]
    call(ADMIN, "POST", f"{moving}/apply", {"round": 1})
    leaders = call(top, "GET", "/leaders")["leaders"]
    assert leaders == [
        {"id": leader["id"], "name": leader["name"], **leader["after"]}
        for leader in promised
        if leader["after"]["headcount"] > 0
    ]
    assert leaders[0]["headcount"] == PEOPLE - 1
    assert leaders[0]["payroll"] == (PEOPLE - 1) * SALARY
    assert leaders[0]["layers"] == PEOPLE // 2

    # Writes that each read the whole company still all get through together.
    small = approved(top, [transfer(3, 2)])
    writes = [
        ("POST", f"{hiring}/apply", {"round": 1}, 200),
        ("POST", f"{small}/apply", {"round": 1}, 200),
        ("DELETE", f"/people/p{PEOPLE - 1}", None, 204),
        ("PATCH", "/people/p5", {"salary": 1}, 204),
    ]
    with ThreadPoolExecutor(len(writes)) as pool:
        list(pool.map(lambda write: call(ADMIN, *write), writes))

    first = call(top, "GET", "/vacancies")["items"][0]["id"]
    call(ADMIN, "POST", f"/vacancies/{first}/hire", {"id": "new", "name": "New"}, 201)
    final = call(top, "GET", "/leaders")["leaders"][0]
    assert (final["headcount"], final["vacancies"]) == (PEOPLE - 1, CHANGES)


with_server(exercise)
