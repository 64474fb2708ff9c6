#!/usr/bin/env python3
"""Reads are answered while the largest set is applied, and sixty managers wait to start drafts."""
import time
from concurrent.futures import ThreadPoolExecutor

from harness import ADMIN, add_draft, approved, call, person, token_for, transfer, with_server

PEOPLE, CHANGES, MANAGERS = 100_000, 10_000, 60


def exercise():
    people = [person(0, None)] + [person(n, (n - 1) // 10) for n in range(1, PEOPLE)]
    call(ADMIN, "POST", "/people", {"people": people}, 201)
    top, managers = token_for(0), [token_for(1 + n) for n in range(MANAGERS)]

    # The last 50,000 people are under p5 to p9, so only the top approves their moves to p1.
    moves = [transfer(n, 1) for n in range(PEOPLE - 5 * CHANGES, PEOPLE)]
    five = [approved(managers[n], moves[n * CHANGES:(n + 1) * CHANGES]) for n in range(5)]
    listed = [{"id": int(path.split("/")[-1]), "round": 1} for path in five]

    with ThreadPoolExecutor(1 + MANAGERS) as pool:
        applying = pool.submit(call, ADMIN, "POST", "/joint/apply", {"drafts": listed})
        time.sleep(0.2)
        drafting = [pool.submit(add_draft, manager, []) for manager in managers]
        time.sleep(0.2)

        # This last read shows that the set hadn't been saved when the others were answered.
        for path in ("/people/p7", "/people", "/vacancies"):
            call(top, "GET", path)
        assert call(top, "GET", f"/people/p{PEOPLE - 1}")["manager"] != "p1"

        assert len(applying.result()["applied"]) == 5
        assert len({started.result() for started in drafting}) == MANAGERS
    assert call(top, "GET", f"/people/p{PEOPLE - 1}")["manager"] == "p1"


with_server(exercise)
