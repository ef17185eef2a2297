#!/usr/bin/env python3
"""Sends overlapping writes at once. A scene can't, since its statements run one at a time."""
from concurrent.futures import ThreadPoolExecutor
from pathlib import Path

from service import call, running

LOG = Path("server.log")
DEADLOCK = "40P01"


def at_once(method, route, bodies, status=200):
    with ThreadPoolExecutor(len(bodies)) as callers:
        list(callers.map(lambda body: call(method, route, body=body, status=status), bodies))
    assert DEADLOCK not in LOG.read_text(), f"{method} {route} deadlocked"


def check_opposite_batches():
    call("PUT", "/plans", body={"plans": ["free"]})
    call("PUT", "/groups", body={"groups": [1]})
    users = [{"id": f"u{n:03}", "plan": "free", "group": 1} for n in range(1000)]
    for _ in range(10):
        at_once("POST", "/users", [{"users": users}, {"users": users[::-1]}] * 2, status=204)
        assert call("GET", "/users")["items"] == users


with LOG.open("w") as log, running(log):
    check_opposite_batches()
