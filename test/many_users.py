#!/usr/bin/env python3
"""Checks that routes stay quick with many users, where a bad query plan takes half a minute."""
import random

from service import call, psql, running, slowest

PLANS = [f"p{n:02}" for n in range(20)]
GROUPS = list(range(1000))
USER_COUNT = 300_000
MAX_SECONDS = 5  # Reading every user once takes about 0.1 s.
draw = random.Random(1)


def quickly(method, route, *names, **options):
    reply = call(method, route, *names, **options)
    seconds = slowest[method, route]
    assert seconds < MAX_SECONDS, f"{method} {route.format(*names)} took {seconds:.0f} s"
    return reply


def load(users):
    psql("truncate app_user cascade")
    psql("copy app_user from stdin", "".join("{}\t{}\t{}\n".format(*user) for user in users))


def some_of(items):
    return set(draw.sample(items, draw.choice([1, len(items) // 2, len(items)])))


def check_pages(users):
    newest_plan = ({PLANS[-1]}, set(GROUPS))
    for plans, groups in [(some_of(PLANS), some_of(GROUPS)) for _ in range(6)] + [newest_plan]:
        switch = {"plans": sorted(plans), "groups": sorted(groups), "requires": {}}
        audience = [user for user, plan, group in users if plan in plans and group in groups]
        call("PUT", "/switches/saved", body=switch)
        for limit in [1, 10, 100]:
            listed = quickly("GET", "/switches/saved/audience?limit={}", limit)
            preview = quickly("POST", "/switches/new/preview?limit={}", limit, body=switch)
            for page in [listed, preview["users"]]:
                assert [user["id"] for user in page["items"]] == audience[:limit]
        assert quickly("GET", "/switches/saved")["audience"] == len(audience)
    call("DELETE", "/switches/saved", status=204)


def check_named_users(users):
    """Each switch includes 25 users and excludes 25, and Postgres last counted them at the first."""
    ids = draw.sample([user for user, _, _ in users], 100 * 50)
    for at in range(100):
        include, exclude = ids[at * 50:at * 50 + 25], ids[at * 50 + 25:at * 50 + 50]
        switch = {"plans": [PLANS[-1]], "groups": "all", "requires": {},
                  "include": include, "exclude": exclude}
        quickly("PUT", "/switches/s{}", at, body=switch)
        if at == 0:
            psql("analyze switch, named_user")

    audience = [user for user, plan, _ in users
                if user in include or (plan == PLANS[-1] and user not in exclude)]
    assert quickly("GET", "/switches/s99")["audience"] == len(audience)
    listed = quickly("GET", "/switches/s99/audience?limit=100")
    preview = quickly("POST", "/switches/new/preview", body=switch)
    for page in [listed, preview["users"]]:
        assert [user["id"] for user in page["items"]] == audience[:100]
    assert quickly("GET", "/retirements")["retirements"] == []
    assert quickly("GET", "/users/{}/features/s99", include[0]) == {"on": True}
    for at in range(100):
        quickly("DELETE", "/switches/s{}", at, status=204)


def check_dropping(name, listed, used):
    for wanted in [some_of(listed) for _ in range(4)] + [set()]:
        if used - wanted:
            refusal = quickly("PUT", f"/{name}", body={name: sorted(wanted)}, status=409)
            assert refusal[name] == sorted(used - wanted)
        for allowed in [sorted(wanted | used), listed]:
            assert quickly("PUT", f"/{name}", body={name: allowed})[name] == allowed


def check_routes(users):
    check_pages(users)
    check_named_users(users)
    check_dropping("plans", PLANS, {plan for _, plan, _ in users})
    check_dropping("groups", GROUPS, {group for _, _, group in users})


# Each gives the plan and the group of the nth user.
def all_together(_):
    return PLANS[0], GROUPS[0]


def only_the_latest_spread_out(n):
    return all_together(n) if n < USER_COUNT - 20_000 else (PLANS[n % 20], GROUPS[n // 20 % 500])


with running():
    for place in [all_together, only_the_latest_spread_out]:
        call("PUT", "/plans", body={"plans": PLANS})
        call("PUT", "/groups", body={"groups": GROUPS})
        users = [(f"u{n:06}", *place(n)) for n in range(USER_COUNT)]
        load(users)

        # Postgres plans by its statistics, which lag behind an import.
        check_routes(users)
        psql("analyze app_user")
        check_routes(users)
