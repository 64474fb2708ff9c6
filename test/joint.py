#!/usr/bin/env python3
"""Takes the largest sets of drafts through the built server, in the largest company."""
from harness import ADMIN, add_draft, approved, call, person, token_for, transfer, with_server

PEOPLE, CHANGES = 100_000, 10_000


def ids_of(paths):
    return [int(path.split("/")[-1]) for path in paths]


def preview(paths, expect=200):
    listed = ",".join(map(str, ids_of(paths)))
    return call(ADMIN, "GET", f"/joint/preview?drafts={listed}", expect=expect)


def apply(paths, expect=200):
    listed = [{"id": number, "round": 1} for number in ids_of(paths)]
    return call(ADMIN, "POST", "/joint/apply", {"drafts": listed}, expect)


def exercise():
    # Two chains under p0 are the slowest shape, as in largest.py.
    people = [person(0, None)] + [person(n, max(n - 2, 0)) for n in range(1, PEOPLE)]
    call(ADMIN, "POST", "/people", {"people": people}, 201)
    top = token_for(0)

    # These have all the clashes that a set can, and every draft is party to each.
    unknown = [add_draft(top, [transfer("x", "y")] * 1000) for _ in range(50)]
    clashes = preview(unknown)["clashes"]
    assert clashes and all(clash["drafts"] == clashes[0]["drafts"] for clash in clashes)
    assert clashes[0]["drafts"] == ids_of(unknown)

    # Between them, five drafts move everyone in the odd chain to the foot of the even one.
    moves = [transfer(n, PEOPLE - 2) for n in range(1, PEOPLE, 2)]
    five = [approved(token_for(10 + n), moves[n * CHANGES:(n + 1) * CHANGES]) for n in range(5)]
    sixth = approved(top, [transfer(3, 0)])
    for route in (preview, apply):
        assert route(five + [sixth], 409)["code"] == "too_many_changes"

    promised = preview(five)
    assert promised["clashes"] == [] and len(promised["approvals"]) == 5 * CHANGES
    assert apply(five[::-1]) == {"applied": ids_of(five)}
    leaders = call(top, "GET", "/leaders")["leaders"]
    assert leaders == [
        {"id": leader["id"], "name": leader["name"], **leader["after"]}
        for leader in promised["leaders"]
        if leader["after"]["headcount"] > 0
    ]
    assert leaders[-1]["direct_reports"] == 5 * CHANGES
    overtaken = call(top, "GET", sixth)
    assert (overtaken["round"], overtaken["overtaken"]) == (2, ["p3"])


with_server(exercise)
