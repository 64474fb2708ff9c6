#!/usr/bin/env python3
"""Personnel staff can still work when twelve managers have submitted all that they may."""
from harness import ADMIN, add_draft, approved, call, person, token_for, transfer, with_server

PEOPLE, MANAGERS, CHANGES = 21_000, 12, 10_000


def exercise():
    people = [person(0, None)] + [person(n, (n - 1) // 20) for n in range(1, PEOPLE)]
    call(ADMIN, "POST", "/people", {"people": people}, 201)

    for number in range(1, MANAGERS + 1):
        manager = token_for(number)
        moves = [transfer(PEOPLE - 1 - n, number) for n in range(CHANGES)]
        for _ in range(2):
            call(manager, "POST", f"{add_draft(manager, moves)}/submit")
        refusal = call(manager, "POST", f"{add_draft(manager, moves)}/submit", expect=409)
        assert refusal["code"] == "too_many_waiting"

    call(ADMIN, "POST", f"{approved(token_for(0), [transfer(5000, 1)])}/apply", {"round": 1})
    call(ADMIN, "DELETE", "/people/p5001", expect=204)


with_server(exercise)
