# Feature switch prerequisites

An HTTP service on Postgres for feature switches that depend on other switches. It tells your app
which features a user gets, shows each feature's real audience, previews who would gain or lose
from an edit, and finds the switches that you can retire.

Each user has one plan and one numbered group. A switch is on for a user if it covers their plan,
covers their group, and each switch that it requires is on or off for them as required. A switch can
also name users. It covers one whom it includes whatever their plan and group, though they still
need its prerequisites, and it never covers one whom it excludes.

## Running it

Build it with `stet build`. It needs Postgres 14 or later, and creates its own tables in the
database that `DATABASE_URL` names. Without that, `kit/bin/with-database` starts one for trying it.

    export ADMIN_TOKEN=$(openssl rand -hex 16)   # yours, for every route
    export APP_TOKEN=$(openssl rand -hex 16)     # your app's, which can only ask what a user gets
    kit/bin/with-database tmp/main &

It listens on 127.0.0.1:8080, unless you set `HOST` and `PORT`. Set `HOSTS` to its names if it's
called by one.

## A tour

    as() { curl -s -w '\n' -H "Authorization: Bearer $1" -X "$2" "127.0.0.1:8080$3" ${4:+--json "$4"}; }
    dev() { as "$ADMIN_TOKEN" "$@"; }

List your plans, groups and users, and add two switches:

    dev PUT /plans '{"plans": ["free", "pro"]}'
    dev PUT /groups '{"groups": [1, 2]}'
    dev PUT /users/ann '{"plan": "free", "group": 1}'
    dev PUT /users/bo '{"plan": "pro", "group": 1}'
    dev PUT /switches/cart '{"plans": ["pro"], "groups": "all", "requires": {}}'
    dev PUT /switches/one-click '{"plans": "all", "groups": [1], "requires": {"cart": "on"}}'

Your app asks what a user gets. `one-click` covers Ann, but she lacks its prerequisite:

    as "$APP_TOKEN" GET /users/ann/features
    # {"features":{"cart":false,"one-click":false}}

A circle is refused:

    dev PUT /switches/cart '{"plans": "all", "groups": "all", "requires": {"one-click": "off"}}'
    # {"error":"circle","message":"each of these would require the next","circle":["cart","one-click","cart"]}

Preview giving `cart` to everyone, and then do it:

    dev POST /switches/cart/preview '{"plans": "all", "groups": "all", "requires": {}}'
    # {"features":[{"name":"cart","gains":1,"losses":0},{"name":"one-click","gains":1,"losses":0}],
    #  "users":{"items":[{"id":"ann","plan":"free","group":1,"gains":["cart","one-click"],"loses":[]}]}}
    dev PUT /switches/cart '{"plans": "all", "groups": "all", "requires": {}}'

Now `cart` decides nothing. Change your app to use the replacement in its place, and retire it:

    dev GET /retirements
    # {"retirements":[{"name":"cart","replacement":{"kind":"always_on"},"edits":{"one-click":{"kind":"drop_prerequisite"}}}]}
    dev POST /switches/cart/retire '{"replacement": {"kind": "always_on"}, "edits": {"one-click": {"kind": "drop_prerequisite"}}}'
    # {"edited":[{"name":"one-click","plans":"all","groups":[1],"requires":{}}]}

Open a feature to every pro user and to Ann, but keep Bo on the old behavior:

    dev PUT /switches/search '{"plans": ["pro"], "groups": "all", "requires": {}, "include": ["ann"], "exclude": ["bo"]}'
    dev GET /switches/search/audience
    # {"items":[{"id":"ann","plan":"free","group":1}]}

A kill switch decides nothing today, on purpose. Mark it as kept, and it's never suggested or retired:

    dev PUT /switches/payments '{"plans": "all", "groups": "all", "requires": {}, "keep": true}'
    dev POST /switches/payments/retire '{"replacement": {"kind": "always_on"}}'
    # {"error":"switch_kept","message":"this switch is kept"}

## Routes

| Route | What it does |
|-|-|
| `GET /users/:id/features` | Every feature, and whether it's on. The app's token may call it |
| `GET /users/:id/features/:name` | One feature, as `{"on": true}`. The app's token may call it |
| `GET`, `PUT /plans` and `/groups` | Shows or replaces the list |
| `GET`, `PUT`, `DELETE /users/:id` | Shows, adds or moves, or deletes a user. Deleting takes them off every switch's lists |
| `GET /users` | A page of users |
| `POST /users` | Adds or moves `{"users": [{"id", "plan", "group"}, …]}`, all or none |
| `GET /switches`, `/switches/:name` | Switches, each with its `audience` count |
| `PUT`, `DELETE /switches/:name` | Adds or replaces a switch, or deletes one that no other requires |
| `GET /switches/:name/audience` | A page of the users who get the feature |
| `POST /switches/:name/preview` | What that `PUT` would do: totals for each feature, and a page of users |
| `GET /retirements` | The switches that decide nothing and can be retired, each with its replacement and edits |
| `POST /switches/:name/retire` | Makes those edits and removes the switch, or gets 409 if the replacement or the edits are no longer right, or a kept switch or an exclusion stands in the way |
| `GET /healthz` | Whether it's up. It needs no token |

A page has `items`, and a `next` to pass as `?after=` if there are more. `?limit=` shortens it. A
refusal has an `error` code and a `message`, and lists any `plans`, `groups`, `switches` or `users`
at fault. A `PUT` replaces the whole switch, so an `include` or `exclude` that's left out is emptied,
and a `keep` that's left out is false. A write can't be conditional, so one with `If-Match` or
`If-None-Match` gets 400 `unsupported_condition`. Reads and previews ignore both.

A replacement's `kind` is `always_on`, `always_off`, or `same_as` or `opposite_of` a `switch` that it
requires. Each switch that required the retired one loses that prerequisite, and its edit says what
else happens: nothing (`drop_prerequisite`), it requires another (`require_instead`), or its plans
and its `include` are emptied, because its conditions could never be met (`cover_no_plans`). If you
make the edits by hand, send the rest of each switch back as it was, with its lists and its `keep`.
Ask for the suggestions again after each retirement, since two suggestions' edits may clash.

A request to retire may give the suggestion's `edits` beside its `replacement`. If they aren't just
the edits that retiring would now make, in any order, it gets 409 `edits_differ`, with the present
ones in `edits`. A request without `edits` gets that refusal only if it needs a `cover_no_plans`.

Retiring another switch may edit a kept switch's prerequisites, and nothing else of it. So a
replacement that needs `cover_no_plans` for a kept switch isn't suggested, even if that's already
empty. Asking for it gets 409 `switch_kept`, with those kept ones, sorted, in `switches`. You can
still edit or delete a kept switch yourself.

A kill switch also has to go on reaching what depends on it. A prerequisite is a *link* if it's kept,
or has a link of its own. A switch that has a link is only suggested or retired in two ways:
- As `always_off`, if it includes nobody, and its plans or its groups are empty.
- If it has just one link, and would be on for everyone without that prerequisite: as `same_as` the
  link if that's required on, or `opposite_of` it if off.

Any other right replacement gets 409 `switch_kept`. Its `switches` lists, sorted, the kept ones that
the switch requires, directly or through others.

A switch that excludes anyone is only suggested or retired as `always_off`. Any other right
replacement gets 409 `switch_excludes`, with the excluded, sorted, in `users`.

A retirement can still forget things, since a replacement only has to be right for today's plans,
groups and named users, and for later changes to kept switches' plans, groups and lists:
- **A later plan or group.** A switch for `["free", "pro"]` retires as `always_on` if those are the
  only plans, so a plan that you list later gets its dependents.
- **An exclusion on one of the retired switch's prerequisites.** Say that `search` is for `pro` users
  and excludes Ann, who's on `free`, and that `export` requires `paid` and `search` on. If `paid` is
  for `pro` users too, `export` can retire as `same_as` `paid`. Once Ann moves to `pro`, she then
  gets its dependents.
- **An inclusion.** The retired switch's `include` goes with it, even if it would have mattered once
  that user was moved.
- **A prerequisite that isn't a link.** If a switch retires as a constant, editing what it required
  no longer reaches its dependents. So mark a kill switch as kept before you retire others.

The limits are 20 plans, 1,000 groups, 500 switches, 50 prerequisites and 50 named users for each
switch, and 1,000 users in one `POST`. There's no limit on users, but a count, or a page of an
audience or a preview, may read them all. So may suggesting and retiring, once anyone is named.

## What's proved, and what's tested

These are proved of the calculations in src/core/, for any switches:
- A user is told that a feature is on exactly when the rule at the top says so.
- An excluded user never gets that feature, and including or excluding one user never changes what
  another gets. A user whom no switch names gets what the rest of their plan and group do.
- An audience count is the number of users who would be told that it's on, given how many users each
  segment has. A segment is one named user, or the unnamed users of a plan and a group.
- Switches with a circle or a missing prerequisite are never accepted. An edit is only refused as a
  circle if the one that's shown is real, and the search for one always ends.
- A preview's totals, the segments that it finds affected, and each user's gains and losses are
  exactly the difference that adding or replacing a switch makes.
- A switch is suggested exactly when it isn't kept, and has a replacement that gives everyone the
  same answer, empties no kept switch, and meets the rules above for links and exclusions. Nothing is
  suggested without a plan and a group.
- A suggested switch can be retired with the edits that are shown, and that changes no remaining
  feature for anyone.
- If you retire a switch and then change only kept switches' plans, groups or lists, everyone gets
  the same remaining features as if you hadn't retired it.
- A retirement that gives `edits` makes exactly those. One that doesn't changes nothing of any
  remaining switch but its prerequisites.
- A switch that excludes anyone is only ever retired as `always_off`.
- The edits that a suggestion shows are the ones that retiring makes, if nothing has changed since.
  Making them by hand, in any order, changes no feature for anyone at any point on the way. That
  each such `PUT` is accepted is only tested.
- A kept switch is never suggested or retired. Retiring another leaves it kept, with the same plans,
  groups and named users, and no suggestion shows an edit that would change those.
- Marking a switch as kept, or unmarking it, changes no feature for any user.

For a retirement, "everyone" and "anyone" mean each named user, in the plan and group that they have
at that moment, and any other user of the plans and groups that are listed then. Nothing is promised
for a plan or a group that's listed later, or for a named user who's moved later.

These are proved of the routes:
- Every route needs the developer's role, except `/healthz` and the two that say what a user gets,
  which need either token. That covers routes that are added later. None of those three writes, and
  nor does a preview.
- A caller only gets the developer's role with a token that matches `ADMIN_TOKEN` and not
  `APP_TOKEN`, and the app's with one that matches `APP_TOKEN`. Reading those settings, and the
  server's enforcing of the roles, are only tested.
- The app's two routes reply just as the rule says, for the user and the switches that they loaded.
- The counts, the suggestions, and a preview's totals, gains and losses are those calculations'
  answers for the switches and users that were loaded.
- An audience asks the database for the users of just the segments that get the feature, and a
  preview for just those that gain or lose one.
- A preview and a `PUT` both apply the edit that was sent, and no other, to the switches that were
  loaded.
- Retiring deletes no switch but the one that was named, and only if the replacement gives everyone
  the same answer. It first saves each switch that required it, with edits that change no feature
  for anyone. If the request gives `edits`, they're exactly those, and if not, nothing is emptied.
- With the switches as retiring saves them, each kept switch still does all that it did, as above.
  Retiring deletes a switch that excludes anyone only if the replacement is `always_off`.
- Retiring never deletes a kept switch. If it saves one, that's still kept, and has the plans, groups
  and named users that were loaded.

These aren't proved of the saved rows, but the database checks them at each commit, whoever writes:
- No prerequisites form a circle. Rows from before that check are searched once, on upgrading.
- Each prerequisite, and each user's plan and group, exists.
- Each named user exists, and is on only one of a switch's two lists.

The rest is only tested: JSON and how a reply shows a switch, saving and loading, paging, the SQL
that counts and lists users, taking named users out of their plan and group's total, each refusal's
code and what it lists, refusing a bad `include`, `exclude` or `edits`, refusing a conditional write,
refusing to drop a plan or a group that a switch names, and that a valid request is carried out and
not refused.
- The whole service is compared with a plain model, on generated changes to switches, their lists and
  marks, users, plans and groups. The model reads every page, tries wrong replacements and stale
  edits, and follows the edits that are shown, both by request and by hand.
- Every route is sent `If-Match` and `If-None-Match`, by each kind of caller.
- Two services whose users get the same features for different reasons, such as being named, have
  to give the app, and a stranger, the same replies.
- Other tests race edits and reads, write circles straight to the tables, interrupt a retirement
  with crashes and lost replies, search for a request that gets a 500, and run the built program at
  all of its limits.
- Scripts send it overlapping lists of users, plans and groups at once, which mustn't deadlock, time
  its routes with 300,000 users, and time edits just after hundreds of switches are added. The last
  two need `psql`.
- slow/largest_named.py times the routes at every limit, with 100,000 users and 25,000 of them named.
  It takes three minutes, so `stet test` doesn't run it. After `stet build`, run it on a new database:

      DATA=$(mktemp -d) PROGRAM=tmp/main URL=http://127.0.0.1:8080 kit/bin/with-database slow/largest_named.py
