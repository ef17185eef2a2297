#!/usr/bin/env python3
"""Fills the built program to every limit, with 100,000 users and every switch naming 50 different
ones, and checks each route's answer and its time. README.md says how to run it."""
import statistics
import sys
from pathlib import Path

sys.path.append(str(Path(__file__).parent.parent / "test"))
from limits import GROUPS, NAMES, PLANS, fill, prerequisites, switch
from service import APP, call, running, seconds_for, slowest

USERS = [{"id": f"{n:06}".rjust(255, "u"), "plan": PLANS[n % 20], "group": GROUPS[n // 20 % 1000]}
         for n in range(100_000)]
IDS = [user["id"] for user in USERS]
NAMED = [IDS[:75_000:3][at * 50:at * 50 + 50] for at in range(500)]
MAX_SECONDS = 10


def excluded(at):
    """The first switch excludes nobody, so it can be retired."""
    return NAMED[at][25:] if at else []


def naming_switch(at):
    included = [user for user in NAMED[at] if user not in excluded(at)]
    lists = {"include": included, "exclude": excluded(at)}
    return switch(prerequisites(at)) | lists | {"keep": at % 2 == 1}


def lookup_cost():
    """A machine's speed drifts, so each lookup is timed against a request that reads no switch."""
    return statistics.median(
        seconds_for(call, "GET", "/users/{}/features", user) / seconds_for(call, "GET", "/users")
        for user in IDS[:200])


def name_users():
    before = lookup_cost()
    for at, name in enumerate(NAMES):
        call("PUT", "/switches/{}", name, body=naming_switch(at))
    slowdown = lookup_cost() / before
    print(f"with users named, a lookup takes {slowdown:.2f} times as long")
    assert slowdown < 1.5


def check_answers():
    """Whoever is excluded from a switch also loses each one after it."""
    first, last = NAMES[0], NAMES[-1]
    told = call("GET", "/users/{}/features", excluded(200)[0], token=APP)["features"]
    assert told == {name: at < 200 for at, name in enumerate(NAMES)}
    assert call("GET", "/users/{}/features/{}", excluded(499)[0], last, token=APP) == {"on": False}

    sizes = [100_000 - 25 * at for at in range(500)]
    listed = call("GET", "/switches")["switches"]
    assert [each["audience"] for each in listed] == sizes
    assert [each.get("exclude", []) for each in listed] == [excluded(at) for at in range(500)]
    assert call("GET", "/switches/{}", last)["audience"] == sizes[-1]

    left_out = {user for at in range(500) for user in excluded(at)}
    audience = [user for user in USERS if user["id"] not in left_out]
    page = call("GET", "/switches/{}/audience", last)
    assert page["items"] == audience[:1000]
    page = call("GET", "/switches/{}/audience?after={}", last, page["next"])
    assert page["items"] == audience[1000:2000]

    preview = call("POST", "/switches/{}/preview", first, body=naming_switch(0) | {"groups": []})
    assert preview["features"] == [
        {"name": name, "gains": 0, "losses": size - 50} for name, size in zip(NAMES, sizes)]
    assert [each["id"] for each in preview["users"]["items"]] \
        == [user for user in IDS[:150] if user not in NAMED[0]]

    preview = call("POST", "/switches/{}/preview", last, body=switch(prerequisites(499)))
    assert [each["id"] for each in preview["users"]["items"]] == excluded(499)
    assert [each["name"] for each in call("GET", "/retirements")["retirements"]] == [first]


def check_edits():
    first, last = NAMES[0], NAMES[-1]
    retired = call("POST", "/switches/{}/retire", first, body={"replacement": {"kind": "always_on"}})
    assert [each["include"] + each["exclude"] for each in retired["edited"]] == NAMED[1:]
    assert [each["name"] for each in retired["edited"] if "keep" in each] == NAMES[1::2]
    call("DELETE", "/users/{}", excluded(499)[0], status=204)
    assert call("GET", "/switches/{}", last)["exclude"] == excluded(499)[1:]
    call("DELETE", "/switches/{}", last, status=204)


with running():
    fill(USERS)
    name_users()
    check_answers()
    check_edits()
    assert max(slowest.values()) < MAX_SECONDS
