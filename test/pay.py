#!/usr/bin/env python3
"""Takes the largest drafts of pay cuts through the built server, in the largest company."""
from harness import ADMIN, SALARY, add_draft, approved, call, person, token_for, with_server

PEOPLE, CHANGES = 100_000, 10_000
FOOT = PEOPLE - 2 * CHANGES - 1


def cuts(first):
    return [{"type": "fill_vacancy", "vacancy": 1 + n, "person": f"p{first + n}"} for n in range(CHANGES)]


def exercise():
    # Beside one long chain, some people each have a manager of their own, and some share one.
    spread, together = FOOT + 1, FOOT + 1 + CHANGES
    people = [person(0, None)] + [person(n, n - 1) for n in range(1, FOOT + 1)]
    people += [person(spread + n, 2 * n + 1) for n in range(CHANGES)]
    people += [person(together + n, FOOT - 1) for n in range(CHANGES)]
    call(ADMIN, "POST", "/people", {"people": people}, 201)
    author, deputy = token_for(50_000), token_for(50_001)
    vacancy = {"type": "open_vacancy", "title": "t" * 100, "manager": f"p{FOOT}", "salary": 1}
    opening = approved(author, [vacancy] * CHANGES, by=[FOOT - 1])
    call(ADMIN, "POST", f"{opening}/apply", {"round": 1})

    # Each of these cuts needs two managers of its own.
    wide = add_draft(author, cuts(spread))
    assert len(call(author, "POST", f"{wide}/submit")["waiting_for"]) == 2 * CHANGES
    for number, status in ((0, 200), (1, 403), (2, 200)):
        call(token_for(number), "PUT", f"/people/p{number}/deputy", {"deputy": "p50001"}, 204)
        call(deputy, "POST", f"{wide}/approve", {"round": 1, "for": f"p{number}"}, status)

    for salary, expected in ((SALARY - 1, (1, None)), (SALARY, (2, [f"p{spread}"]))):
        call(ADMIN, "PATCH", f"/people/p{spread}", {"salary": salary}, 204)
        shown = call(author, "GET", wide)
        assert (shown["round"], shown.get("overtaken")) == expected

    narrow = approved(author, cuts(together), by=[FOOT - 1, FOOT - 2])
    call(ADMIN, "POST", f"{narrow}/apply", {"round": 1})
    assert call(ADMIN, "GET", f"/people/p{PEOPLE - 1}")["salary"] == 1


with_server(exercise)
