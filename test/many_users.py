#!/usr/bin/env python3
"""Checks that routes stay quick with many users, where a bad query plan takes half a minute."""
import os
import subprocess

from service import call, running, slowest

PLANS = [f"p{n:02}" for n in range(20)]
GROUPS = list(range(1000))
USER_COUNT = 300_000
MAX_SECONDS = 5  # Reading every user once takes about 0.1 s.


def psql(command, rows=None):
    subprocess.run(["psql", os.environ["DATABASE_URL"], "-Xqc", command],
                   input=rows, text=True, check=True)


def quickly(method, route, *names, **options):
    reply = call(method, route, *names, **options)
    seconds = slowest[method, route]
    assert seconds < MAX_SECONDS, f"{method} {route.format(*names)} took {seconds:.0f} s"
    return reply


def load(users):
    psql("truncate app_user")
    psql("copy app_user from stdin", "".join("{}\t{}\t{}\n".format(*user) for user in users))


with running():
    call("PUT", "/plans", body={"plans": PLANS})
    call("PUT", "/groups", body={"groups": GROUPS})
    load([(f"u{n:06}", PLANS[0], GROUPS[0]) for n in range(USER_COUNT)])
    psql("analyze app_user")

    call("PUT", "/switches/new", body={"plans": PLANS[-1:], "groups": "all", "requires": {}})
    assert quickly("GET", "/switches/new/audience?limit=1") == {"items": []}
