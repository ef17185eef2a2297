#!/usr/bin/env python3
"""Checks that edits are as quick just after many switches are added as they are once Postgres has
counted the rows again. Here it only counts when it's told to, so nothing has to wait."""
import random

from service import call, psql, running, seconds_for

NAMES = [f"feature-{n:03}" for n in range(500)]
USERS = [f"u{n:02}" for n in range(50)]
TABLES = ["switch", "prerequisite", "named_user"]
draw = random.Random(1)


def put(at, required, include=()):
    call("PUT", "/switches/{}", NAMES[at], body={
        "plans": "all" if at else ["pro"], "groups": "all", "include": include,
        "requires": {NAMES[other]: "on" for other in required}})


# Each gives the prerequisites of a switch.
def chain(at):
    return [at - 1] if at else []


def star(at):
    return [0] if at else []


def band(at):
    return list(range(max(at - 3, 0), at))


def scattered(at):
    return chain(at) + draw.sample(range(at), min(at, 2))


def add(positions, shape, include=()):
    """Those after the middle switch also require that one."""
    for at in positions:
        put(at, shape(at) + [250] * (at > 250), include)


def count_rows():
    psql(f"analyze {', '.join(TABLES)}")


def retire_middle():
    replacement = {"kind": "same_as", "switch": NAMES[249]}
    retired = call("POST", "/switches/{}/retire", NAMES[250], body={"replacement": replacement})
    assert len(retired["edited"]) == 249


def check_as_quick(at_once, later, what):
    """A bad plan takes 30 times as long or more, and a busy machine doesn't."""
    print(f"{at_once:6.2f} s at once, and {later:.2f} s later: {what}")
    assert at_once < 4 * later + 0.5


def check_long_chain():
    add(range(60), chain)
    count_rows()
    add(range(60, 500), chain)
    suggested = {each["name"]: each["replacement"]
                 for each in call("GET", "/retirements")["retirements"]}
    assert suggested[NAMES[250]] == {"kind": "same_as", "switch": NAMES[249]}
    at_once = seconds_for(retire_middle)

    count_rows()
    add(range(250, 500), chain)
    check_as_quick(at_once, seconds_for(retire_middle), "retiring from a long chain")


def time_edits():
    """Makes each kind of edit to the switches from the middle on."""
    edits = {
        "adding prerequisites": lambda: put(498, [250, *range(400, 449)]),
        "naming users": lambda: put(499, [250], USERS),
        "retiring": retire_middle,
        "deleting": lambda: call("DELETE", "/switches/{}", NAMES[499], status=204),
    }
    return {what: seconds_for(edit) for what, edit in edits.items()}


def check_growth(counted, first_shape, later_shape):
    """Postgres last counted the rows when there were only `counted` switches."""
    psql("delete from prerequisite; delete from switch")
    psql(f"vacuum full {', '.join(TABLES)}")
    include = draw.sample(USERS, draw.randint(0, 5))
    add(range(counted), first_shape, include)
    count_rows()
    add(range(counted, 500), later_shape, include)
    at_once = time_edits()

    add(range(250, 500), later_shape, include)
    count_rows()
    history = f"{counted} in a {first_shape.__name__}, then {later_shape.__name__}"
    for what, later in time_edits().items():
        check_as_quick(at_once[what], later, f"{what}, after {history}")


with running():
    for table in TABLES:
        psql(f"alter table {table} set (autovacuum_enabled = false)")
    call("PUT", "/plans", body={"plans": ["free", "pro"]})
    call("PUT", "/groups", body={"groups": [1, 2]})
    call("POST", "/users", status=204,
         body={"users": [{"id": user, "plan": "pro", "group": 1} for user in USERS]})
    check_long_chain()
    for later_shape in [chain, band, scattered]:
        check_growth(draw.randint(2, 80), draw.choice([chain, star, band]), later_shape)
