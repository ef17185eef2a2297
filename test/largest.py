#!/usr/bin/env python3
"""Fills the built program to every limit, and checks each route's answer at that size."""
from limits import GROUPS, NAMES, PLANS, fill, prerequisites, switch
from service import APP, call, running

USERS = [{"id": f"u{p:02}-{g:03}".ljust(255, "x"), "plan": plan, "group": group}
         for p, plan in enumerate(PLANS) for g, group in enumerate(GROUPS)]


def check_limits():
    call("PUT", "/plans", body={"plans": PLANS + ["more"]}, status=400)
    call("PUT", "/groups", body={"groups": GROUPS + [0]}, status=400)
    call("POST", "/users", body={"users": USERS[:1001]}, status=400)
    call("PUT", "/switches/more", body=switch([]), status=409)
    call("PUT", "/switches/{}", NAMES[-1], body=switch(NAMES[:51]), status=422)
    assert call("PUT", "/plans", body={"plans": []}, status=409)["plans"] == PLANS
    assert call("PUT", "/groups", body={"groups": []}, status=409)["groups"] == GROUPS


def check_answers():
    first, last, user = NAMES[0], NAMES[-1], USERS[-1]["id"]
    told = call("GET", "/users/{}/features", user, token=APP)["features"]
    assert told == dict.fromkeys(NAMES, True)
    assert call("GET", "/users/{}/features/{}", user, last, token=APP) == {"on": True}
    assert call("GET", "/users")["items"] == USERS[:1000]
    assert [each["audience"] for each in call("GET", "/switches")["switches"]] == [20_000] * 500
    assert call("GET", "/switches/{}/audience", last)["items"] == USERS[:1000]
    assert call("PUT", "/switches/{}", first, body=switch([last]), status=409)["circle"] \
        == [first, last, first]

    preview = call("POST", "/switches/{}/preview", first, body=switch([], groups=[]))
    assert preview["features"] == [{"name": name, "gains": 0, "losses": 20_000} for name in NAMES]
    assert [each["loses"] for each in preview["users"]["items"]] == [NAMES] * 100

    assert len(call("GET", "/retirements")["retirements"]) == 500


def retire(name, replacement, status=200, **more):
    body = {"replacement": replacement, **more}
    return call("POST", "/switches/{}/retire", name, body=body, status=status)


def check_kept():
    """The last switch is kept, and is in the way of all that it requires."""
    notice = switch([]) | {"requires": dict.fromkeys(NAMES[:50], "off"), "keep": True}
    call("PUT", "/switches/{}", NAMES[-1], body=notice)

    # Those that have a prerequisite can be replaced by it instead.
    suggested = call("GET", "/retirements")["retirements"]
    assert [each["name"] for each in suggested] == NAMES[1:-1]
    assert [each["replacement"]["kind"] for each in suggested] \
        == ["same_as"] * 49 + ["always_on"] * 449
    assert retire(NAMES[0], {"kind": "always_on"}, 409)["switches"] == NAMES[-1:]

    # Once ten more are kept, each switch after them has many links.
    for at in range(1, 11):
        call("PUT", "/switches/{}", NAMES[at], body=switch(prerequisites(at)) | {"keep": True})
    assert call("GET", "/retirements")["retirements"] == []
    assert retire(NAMES[-2], {"kind": "always_on"}, 409)["switches"] == NAMES[1:11]


def check_edits():
    """The database searches for a circle from each new prerequisite, and these add the most."""
    first, last = NAMES[0], NAMES[-1]
    call("PUT", "/switches/{}", NAMES[-2], body=switch([first] + NAMES[-100:-51]))

    # The first and the last change places.
    call("PUT", "/switches/{}", last, body=switch([]))
    call("PUT", "/switches/{}", first, body=switch([last]))

    # These are the largest edits that a suggestion can have.
    same_as = {"kind": "same_as", "switch": last}
    edits = dict.fromkeys(NAMES[1:-1], {"kind": "require_instead", "switch": last, "state": "on"})
    assert retire(first, same_as, 409, edits={})["edits"] == edits
    edited = retire(first, same_as, edits=edits)["edited"]
    assert [each["requires"][last] for each in edited] == ["on"] * 498
    call("PUT", "/switches/{}", first, body=switch(NAMES[-50:]))

    assert len(retire(last, {"kind": "always_on"})["edited"]) == 499
    assert call("GET", "/switches/{}", first)["audience"] == 20_000
    call("DELETE", "/switches/{}", first, status=204)


with running():
    fill(USERS)
    check_limits()
    check_answers()
    check_kept()
    check_edits()
