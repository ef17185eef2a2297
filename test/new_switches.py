#!/usr/bin/env python3
"""Checks that edits are as quick just after many switches are added as they are once Postgres has
counted the rows again. Here it only counts when it's told to, so nothing has to wait."""
import time

from service import call, psql, running

NAMES = [f"feature-{n:03}" for n in range(500)]


def put(at, required):
    call("PUT", "/switches/{}", NAMES[at], body={
        "plans": "all" if at else ["pro"], "groups": "all",
        "requires": {NAMES[other]: "on" for other in required}})


def chain(at):
    return [at - 1] if at else []


def add(positions, shape):
    """Those after the middle switch also require that one."""
    for at in positions:
        put(at, shape(at) + [250] * (at > 250))


def seconds_for(edit):
    began = time.monotonic()
    edit()
    return time.monotonic() - began


def retire_middle():
    replacement = {"kind": "same_as", "switch": NAMES[249]}
    retired = call("POST", "/switches/{}/retire", NAMES[250], body={"replacement": replacement})
    assert len(retired["edited"]) == 249


def check_as_quick(at_once, later, what):
    """A bad plan takes 30 times as long or more, and a busy machine doesn't."""
    print(f"{at_once:6.2f} s at once, and {later:.2f} s later: {what}")
    assert at_once < 4 * later + 0.5


def check_long_chain():
    add(range(60), chain)
    psql("analyze switch, prerequisite")
    add(range(60, 500), chain)
    suggested = {each["name"]: each["replacement"]
                 for each in call("GET", "/retirements")["retirements"]}
    assert suggested[NAMES[250]] == {"kind": "same_as", "switch": NAMES[249]}
    at_once = seconds_for(retire_middle)

    psql("analyze switch, prerequisite")
    add(range(250, 500), chain)
    check_as_quick(at_once, seconds_for(retire_middle), "retiring from a long chain")


with running():
    for table in ["switch", "prerequisite", "named_user", "app_user"]:
        psql(f"alter table {table} set (autovacuum_enabled = false)")
    call("PUT", "/plans", body={"plans": ["free", "pro"]})
    call("PUT", "/groups", body={"groups": [1, 2]})
    check_long_chain()
