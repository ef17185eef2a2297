#!/usr/bin/env python3
"""Sends overlapping writes at once. A scene can't, since its statements run one at a time."""
import random
from concurrent.futures import ThreadPoolExecutor
from pathlib import Path

from service import call, running

LOG = Path("server.log")
DEADLOCK = "40P01"
PLANS = [f"p{n:02}" for n in range(20)]
GROUPS = list(range(1000))
draw = random.Random(1)


def at_once(method, route, bodies, status=200):
    with ThreadPoolExecutor(len(bodies)) as callers:
        list(callers.map(lambda body: call(method, route, body=body, status=status), bodies))
    assert DEADLOCK not in LOG.read_text(), f"{method} {route} deadlocked"


def overlapping_lists(items):
    """Each leaves out none, one or half of the items, and has an order of its own."""
    size = len(items) - draw.choice([0, 1, len(items) // 2])
    return [draw.sample(items, size) for _ in range(draw.randint(2, 6))]


def check_drawn_lists(name, items):
    for _ in range(30):
        listed = draw.sample(items, draw.choice([0, len(items) // 2, len(items)]))
        call("PUT", f"/{name}", body={name: listed})
        lists = overlapping_lists(items)
        at_once("PUT", f"/{name}", [{name: each} for each in lists])
        assert call("GET", f"/{name}")[name] in [sorted(each) for each in lists]


def check_drawn_batches():
    for _ in range(30):
        # A user's group says which batch saved them last.
        batches = dict(enumerate(overlapping_lists([f"u{n:03}" for n in range(1000)])))
        at_once("POST", "/users", status=204, bodies=[
            {"users": [{"id": user, "plan": "free", "group": group} for user in ids]}
            for group, ids in batches.items()])

        # Peel off a batch that's whole, as the last one saved must be, until none is left.
        saved = {user["id"]: user["group"] for user in call("GET", "/users")["items"]}
        assert all(user in saved for ids in batches.values() for user in ids)
        while batches:
            whole = [group for group, ids in batches.items()
                     if all(saved.get(user, group) == group for user in ids)]
            assert whole, "no order of the batches would leave the users like this"
            for user in batches.pop(whole[0]):
                saved.pop(user, None)


def check_opposite_batches():
    users = [{"id": f"u{n:03}", "plan": "free", "group": 1} for n in range(1000)]
    for _ in range(10):
        at_once("POST", "/users", [{"users": users}, {"users": users[::-1]}] * 2, status=204)
        assert call("GET", "/users")["items"] == users


def check_named_users():
    """One switch's lists are replaced while some of the users on them are moved and deleted."""
    ids = [f"u{n:03}" for n in range(50)]
    users = [{"id": user, "plan": "free", "group": 2} for user in ids]

    def name(listed):
        call("PUT", "/switches/labs", body={"plans": [], "groups": [], "requires": {},
                                            "include": listed[::2], "exclude": listed[1::2]})

    for _ in range(30):
        call("POST", "/users", body={"users": users}, status=204)
        name(ids)
        deleted, remaining = ids[:3], ids[3:]
        lists = overlapping_lists(remaining)
        with ThreadPoolExecutor(10) as callers:
            calls = [callers.submit(name, listed) for listed in lists]
            calls += [callers.submit(call, "DELETE", "/users/{}", user, status=204)
                      for user in deleted]
            calls += [callers.submit(call, "POST", "/users", body={"users": users[3:]}, status=204)]
        for each in calls:
            each.result()
        assert DEADLOCK not in LOG.read_text(), "naming users deadlocked"

        saved = call("GET", "/switches/labs")
        assert (saved["include"], saved["exclude"]) \
            in [(sorted(listed[::2]), sorted(listed[1::2])) for listed in lists]


with LOG.open("w") as log, running(log):
    check_drawn_lists("groups", GROUPS)
    check_drawn_lists("plans", PLANS)
    call("PUT", "/plans", body={"plans": ["free"]})
    call("PUT", "/groups", body={"groups": GROUPS})
    check_drawn_batches()
    check_opposite_batches()
    check_named_users()
