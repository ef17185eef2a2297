# Reviews

## 2027-01-08, at 218c753 (kept switches)

**No bug found.**

### What I tried
All of it ran against the built program, on Postgres 15.
- 10,000 random steps, compared with a model that I wrote: edits, marks, named, moved and deleted
  users, previews, circles and suggestions. They included 706 retirements, and 1,181 that were
  refused for a kept switch.
- 55 odd user ids, in paths, in lists and across pages. Misspelled, repeated and mistyped members.
  No token, a wrong one, and the app's on the developer's routes.
- Ten races, 60 times each, across two copies of the server. They included closing a circle,
  retiring twice, and marking a switch or its dependent during a retirement.
- `kill -9` during a retirement, a restart, cut database connections, and an upgrade from the build
  before kept switches.
- Every limit at once, with a `same_as` retirement of 249 dependents while users signed up, moved
  and were looked up. That was the slowest request, at 5.5 s. With a million users and two switches,
  counts, audiences and previews each took under a second.

### For the owner to decide
I saw each of these. None breaks a written rule, but each could hurt. The worst is first. A switch
covers `"all"` and requires nothing, except as given, and `ann` is on `free`.

1. **Following a suggestion can disconnect a kept kill switch.** `payments` is kept, `checkout`
   requires it on, and `refunds`, also kept, requires `checkout` on. `checkout` is suggested as
   `always_on`. After retiring it, turning `payments` off leaves `refunds` on. Retiring it as
   `same_as` `payments` is accepted too, and keeps the link, but isn't what's suggested. Likewise,
   whatever waits for a kept `outage` with no plans is suggested as `always_off`, and retiring it
   empties its unkept dependents. Should a constant be suggested when it only holds because of a
   kept switch? This is the second open question in NOTES.md.
2. **A retirement can make edits that were never shown.** `a` has no plans, and is suggested as
   `always_off` with no edits. Then `PUT` `b` with plans `["pro"]`, `"include": ["ann"]` and `a`
   required on. Retiring `a` succeeds, and erases `b`'s plans and `include`. No feature changes, but
   that setup is gone. Should the request be able to name the edits that it expects?
3. **A retirement can forget an exclusion.** `beta` has plans `["pro"]`, `export` requires it on and
   excludes `ann`, and `bulk` requires `export` on. `export` is suggested as `same_as` `beta`, with no
   word of `ann`. Retire it and move her to `pro`, and she gets `bulk`. Likewise, a switch for
   `["free", "pro"]` retires as `always_on`, and a plan that's listed later gets its dependents.
   Should a suggestion warn of that?
4. **A `PUT` that forgets `keep` unmarks the switch, and its preview shows nothing.** It's then
   suggested again. The ticket asks for this, but a preview could say that the mark would go.
5. **A user who's deleted and added again is no longer excluded,** even from a kept switch. So an
   import that deletes and adds users would give them the feature.
6. **Going back to the previous build drops the protection.** It starts on the upgraded database
   without complaint, and retired a kept switch when I asked.
7. **`/healthz` is 200 while the database is down** and the app's lookups get 503.

The first open question in NOTES.md works as it says there: a retirement that would empty a kept
switch isn't suggested, and is refused with 409 `switch_kept`. That loses nothing.

## 2027-01-08, at 5d8bcc5 (a second look)

**One bug: a retirement that times out.** I saw no wrong answer and no lost data.

### What I tried
I ran the built program on Postgres 15, with 4 cores, and looked where the review above didn't.
- Prerequisites 250 deep, narrow and wide, with Postgres's statistics fresh, old and missing.
- Up to 100 writers at once. Retiring, and changing plans and groups, while users came and went.
- Every limit, with ids made of quotes, with several heavy requests at once, and with Postgres 14's
  default memory for hashing.
- Odd `limit`s and `after`s, a deleted user's `next`, odd numbers, a plan named `all`, `HEAD`, and
  conditional headers.
- Four servers starting at once on an empty schema. `pg_dump` and `pg_restore`, after which the
  replies were the same, and the database still refused a circle.

### Bug: soon after many switches are added, a suggested retirement takes 31 s and gets 503
**Input.** Start on new tables, with Postgres's default autovacuum, and send one request at a time.
A switch covers `"all"`, except as given, and each prerequisite is required on.
1. List the plans `free` and `pro` and the group 1, and add `ann` (pro, 1).
2. `PUT` `feature-000` with plans `["pro"]`. Then `PUT` `feature-001` to `feature-059`, each
   requiring the one before.
3. Wait 70 s, in which Postgres analyzes the tables by itself.
4. `PUT` `feature-060` to `feature-499`, each requiring the one before. From `feature-251` on, each
   also requires `feature-250`. `GET /retirements` suggests `feature-250` as `same_as` `feature-249`.
5. At once, `POST /switches/feature-250/retire` with
   `{"replacement": {"kind": "same_as", "switch": "feature-249"}}`.

**The right answer** is 200, with the 249 edited switches, within 10 s. NOTES.md promises that time
at all the limits, and this is well inside them: one user, and 747 prerequisites in all. With fresh
statistics, the same request takes 0.8 s.

**What it did,** in both of two runs: after 31 s it replied 503, `{"error": "unsure", "message": "it
may have been done, so check before you try again"}`. The switch hadn't been retired.

It takes a long chain, and it doesn't last: asking again succeeded in 0.8 s. In a third run, where I
edited `feature-000` 2 s into the retirement, that succeeded in 2.8 s. To take the clock out of it,
turn autovacuum off for `prerequisite`, and run `analyze switch, prerequisite` in place of step 3.
The same shape then took 13 s with 350 switches and 19 s with 400, but 0.8 s with 500 if I restarted
the server before step 5.

### For the owner to decide
The first two are at the limits: 500 switches with up to 50 prerequisites and 50 named users each,
20 plans, 1,000 groups and 100,000 users. NOTES.md doesn't say whether its 10 s holds for several
requests at once, so I don't count them as bugs.
1. **Your own reads can stall the app.** During 16 `GET /switches/:name` at once, as a dashboard
   might send, a lookup took up to 4 s, or 7 to 10 s with the longest names and ids. With 40 at
   once, 14 of them got 504. Should lookups have room kept for them?
2. **Valid edits that are sent together can get 500.** I sent 40 `PUT`s of different switches, eight
   at a time. In each of five runs, one to three got 500 `unsure`, "this needs more CPU time than a
   request's limit of 250 ms". Those that I checked weren't saved. That's the server library's limit,
   but a script may not retry a 500. Four at a time all succeeded, as did one at a time beside 16
   callers' lookups.
3. **A `PUT` can't be made conditional, and doesn't say so.** With `If-Match: "zz"` or
   `If-None-Match: *`, it replaces the switch and gets 200. So an edit made from an old copy can
   silently undo a kill switch that was just turned off.
