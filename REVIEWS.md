# Reviews

## 2027-01-08, at 218c753 (kept switches)

**No bug found.**

### What I tried
All of it ran against the built program, on Postgres 15.
- 10,000 random steps, compared with a model that I wrote: edits, marks, named, moved and deleted
  users, previews, circles and suggestions. They included 706 retirements, and 1,181 that were
  refused for a kept switch.
- 55 odd user ids, in paths, in lists and across pages. Misspelled, repeated and mistyped members.
  No token, a wrong one, and the app's on the developer's routes.
- Ten races, 60 times each, across two copies of the server. They included closing a circle,
  retiring twice, and marking a switch or its dependent during a retirement.
- `kill -9` during a retirement, a restart, cut database connections, and an upgrade from the build
  before kept switches.
- Every limit at once, with a `same_as` retirement of 249 dependents while users signed up, moved
  and were looked up. That was the slowest request, at 5.5 s. With a million users and two switches,
  counts, audiences and previews each took under a second.

### For the owner to decide
I saw each of these. None breaks a written rule, but each could hurt. The worst is first. A switch
covers `"all"` and requires nothing, except as given, and `ann` is on `free`.

1. **Following a suggestion can disconnect a kept kill switch.** `payments` is kept, `checkout`
   requires it on, and `refunds`, also kept, requires `checkout` on. `checkout` is suggested as
   `always_on`. After retiring it, turning `payments` off leaves `refunds` on. Retiring it as
   `same_as` `payments` is accepted too, and keeps the link, but isn't what's suggested. Likewise,
   whatever waits for a kept `outage` with no plans is suggested as `always_off`, and retiring it
   empties its unkept dependents. Should a constant be suggested when it only holds because of a
   kept switch? This is the second open question in NOTES.md.
2. **A retirement can make edits that were never shown.** `a` has no plans, and is suggested as
   `always_off` with no edits. Then `PUT` `b` with plans `["pro"]`, `"include": ["ann"]` and `a`
   required on. Retiring `a` succeeds, and erases `b`'s plans and `include`. No feature changes, but
   that setup is gone. Should the request be able to name the edits that it expects?
3. **A retirement can forget an exclusion.** `beta` has plans `["pro"]`, `export` requires it on and
   excludes `ann`, and `bulk` requires `export` on. `export` is suggested as `same_as` `beta`, with no
   word of `ann`. Retire it and move her to `pro`, and she gets `bulk`. Likewise, a switch for
   `["free", "pro"]` retires as `always_on`, and a plan that's listed later gets its dependents.
   Should a suggestion warn of that?
4. **A `PUT` that forgets `keep` unmarks the switch, and its preview shows nothing.** It's then
   suggested again. The ticket asks for this, but a preview could say that the mark would go.
5. **A user who's deleted and added again is no longer excluded,** even from a kept switch. So an
   import that deletes and adds users would give them the feature.
6. **Going back to the previous build drops the protection.** It starts on the upgraded database
   without complaint, and retired a kept switch when I asked.
7. **`/healthz` is 200 while the database is down** and the app's lookups get 503.

The first open question in NOTES.md works as it says there: a retirement that would empty a kept
switch isn't suggested, and is refused with 409 `switch_kept`. That loses nothing.
