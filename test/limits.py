"""The most that the service allows, for the scripts that fill the built program to its limits."""
from service import call

PLANS = [f"p{n:02}".ljust(100, "x") for n in range(20)]
GROUPS = [2**63 - 1000 + n for n in range(1000)]
NAMES = [f"s{n:03}".ljust(100, "x") for n in range(500)]


def switch(requires, groups=GROUPS):
    return {"plans": PLANS, "groups": groups, "requires": dict.fromkeys(requires, "on")}


def prerequisites(at):
    """Each switch requires the first, and the 49 before itself."""
    return NAMES[:min(at, 1)] + NAMES[max(at - 49, 1):at]


def fill(users):
    call("PUT", "/plans", body={"plans": PLANS})
    call("PUT", "/groups", body={"groups": GROUPS})
    for at in range(0, len(users), 1000):
        call("POST", "/users", body={"users": users[at:at + 1000]}, status=204)
    for at, name in enumerate(NAMES):
        call("PUT", "/switches/{}", name, body=switch(prerequisites(at)))
