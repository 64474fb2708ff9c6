#!/usr/bin/env python3
"""A deputy works on a draft with the most approvers, in the largest company."""
from harness import ADMIN, add_draft, call, person, token_for, transfer, with_server

PEOPLE, CHANGES, AWAY = 100_000, 10_000, 100


def exercise():
    # Everyone is in one chain, so each of these moves has an approver of its own.
    people = [person(0, None)] + [person(n, n - 1) for n in range(1, PEOPLE)]
    call(ADMIN, "POST", "/people", {"people": people}, 201)
    moves = [transfer(3 * n + 2, 3 * n) for n in range(CHANGES)]
    author, deputy = token_for(PEOPLE - 2), token_for(2)
    path = add_draft(author, moves)
    assert len(call(author, "POST", f"{path}/submit")["waiting_for"]) == CHANGES
    call(deputy, "GET", path, expect=404)

    away = [3 * n for n in range(AWAY)]
    for number in away:
        call(token_for(number), "PUT", f"/people/p{number}/deputy", {"deputy": "p2"}, 204)
    assert len(call(deputy, "GET", "/drafts")["items"]) == 1
    assert len(call(deputy, "GET", f"{path}/preview")["approvals"]) == CHANGES

    # The draft moves the deputy, so each of these reads the whole company. p0 approves that move.
    call(deputy, "POST", f"{path}/approve", {"round": 1, "for": "p0"}, 403)
    for number in away[1:4]:
        shown = call(deputy, "POST", f"{path}/approve", {"round": 1, "for": f"p{number}"})
    assert shown["by_deputy"] == {"p3": "p2", "p6": "p2", "p9": "p2"}

    for number in away:
        call(ADMIN, "DELETE", f"/people/p{number}/deputy", expect=204)
    call(deputy, "GET", path, expect=404)


with_server(exercise)
