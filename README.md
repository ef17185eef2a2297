# Feature switch prerequisites

This is an HTTP service for a developer whose app has many feature switches, some of which depend on
others. It tells your app which features a user gets, and shows you each feature's real audience. It
also previews who would gain or lose from an edit, and finds the switches that you can retire
because they no longer decide anything. Its data is in Postgres.

Each user has one plan and one numbered group. A switch is on for a user if it covers their plan,
covers their group, and each of its *prerequisites* is on or off for them as required. A
prerequisite is another switch that it requires. A switch can also *name* users. It covers one whom
it includes whatever their plan and group, though they still need its prerequisites, and it never
covers one whom it excludes.

## Running it

You need Stet, and Postgres 14 or later. The service reads two tokens. `ADMIN_TOKEN` is yours, and
works on every route. `APP_TOKEN` is your app's, and can only ask what a user gets. If the two are
the same, that token is only the app's.

These commands build the service and start it in the background, with its log in server.log:

    stet build
    export ADMIN_TOKEN=$(openssl rand -hex 16)
    export APP_TOKEN=$(openssl rand -hex 16)
    kit/bin/with-database tmp/main 2> server.log &

The service creates its own tables in the database that `DATABASE_URL` names. If that isn't set,
`kit/bin/with-database` starts a database for trying it, which remembers your data between runs. The
service listens on 127.0.0.1:8080, unless you set `HOST` and `PORT`. If callers reach it by a host
name, list that name in `HOSTS`.

## A tour

Paste these into the same Bash shell, starting with an empty database. They need curl 7.82 or later.
A line that begins with `#` shows the reply to the command above it.

The server takes a few seconds to start, so first wait for it, and define two shorthands:

    curl -s -o /dev/null --retry 60 --retry-connrefused --retry-delay 1 127.0.0.1:8080/healthz
    as() { curl -sS -w '\n' -H "Authorization: Bearer $1" -X "$2" "127.0.0.1:8080$3" ${4:+--json "$4"}; }
    dev() { as "$ADMIN_TOKEN" "$@"; }

List your plans, groups and users, and add two switches:

    dev PUT /plans '{"plans": ["free", "pro"]}'
    dev PUT /groups '{"groups": [1, 2]}'
    dev PUT /users/ann '{"plan": "free", "group": 1}'
    dev PUT /users/bo '{"plan": "pro", "group": 1}'
    dev PUT /switches/cart '{"plans": ["pro"], "groups": "all", "requires": {}}'
    dev PUT /switches/one-click '{"plans": "all", "groups": [1], "requires": {"cart": "on"}}'

Your app asks what a user gets. `one-click` covers Ann, but she lacks its prerequisite:

    as "$APP_TOKEN" GET /users/ann/features
    # {"features":{"cart":false,"one-click":false}}

A circle is refused:

    dev PUT /switches/cart '{"plans": "all", "groups": "all", "requires": {"one-click": "off"}}'
    # {"error":"circle","message":"each of these would require the next","circle":["cart","one-click","cart"]}

Preview giving `cart` to everyone, and then do it:

    dev POST /switches/cart/preview '{"plans": "all", "groups": "all", "requires": {}}'
    # {"features":[{"name":"cart","gains":1,"losses":0},{"name":"one-click","gains":1,"losses":0}],
    #  "users":{"items":[{"id":"ann","plan":"free","group":1,"gains":["cart","one-click"],"loses":[]}]}}
    dev PUT /switches/cart '{"plans": "all", "groups": "all", "requires": {}}'

Now `cart` decides nothing. Change your app to use the replacement in its place, and retire it:

    dev GET /retirements
    # {"retirements":[{"name":"cart","replacement":{"kind":"always_on"},"edits":{"one-click":{"kind":"drop_prerequisite"}}}]}
    dev POST /switches/cart/retire '{"replacement": {"kind": "always_on"}, "edits": {"one-click": {"kind": "drop_prerequisite"}}}'
    # {"edited":[{"name":"one-click","plans":"all","groups":[1],"requires":{}}]}

Open a feature to every pro user and to Ann, but keep Bo on the old behavior:

    dev PUT /switches/search '{"plans": ["pro"], "groups": "all", "requires": {}, "include": ["ann"], "exclude": ["bo"]}'
    dev GET /switches/search/audience
    # {"items":[{"id":"ann","plan":"free","group":1}]}

A kill switch decides nothing today, on purpose. Mark it as kept, and it's never suggested or
retired:

    dev PUT /switches/payments '{"plans": "all", "groups": "all", "requires": {}, "keep": true}'
    dev POST /switches/payments/retire '{"replacement": {"kind": "always_on"}}'
    # {"error":"switch_kept","message":"this switch is kept"}

When you're done, stop the server:

    kill $!

## Routes

| Route | What it does |
|-|-|
| `GET /users/:id/features` | Every feature, and whether it's on. The app's token may call it |
| `GET /users/:id/features/:name` | One feature, as `{"on": true}`. The app's token may call it |
| `GET`, `PUT /plans` and `/groups` | Shows or replaces the list |
| `GET`, `PUT`, `DELETE /users/:id` | Shows, adds or moves, or deletes a user. Deleting takes them off every switch's lists |
| `GET /users` | A page of users |
| `POST /users` | Adds or moves `{"users": [{"id", "plan", "group"}, …]}`, all or none |
| `GET /switches`, `/switches/:name` | Switches, each with its `audience` count |
| `PUT`, `DELETE /switches/:name` | Adds or replaces a switch, or deletes one that no other requires |
| `GET /switches/:name/audience` | A page of the users who get the feature |
| `POST /switches/:name/preview` | What that `PUT` would do: totals for each feature, and a page of users |
| `GET /retirements` | The switches that decide nothing and can be retired, each with its replacement and edits |
| `POST /switches/:name/retire` | Makes those edits and removes the switch |
| `GET /healthz` | Whether it's up. It needs no token |

A page has `items`, and if there are more, a `next` to pass as `?after=`. You can shorten it with
`?limit=`. A refusal has an `error` code and a `message`, and lists any `plans`, `groups`,
`switches` or `users` at fault.

A `PUT` replaces the whole switch, so an `include` or `exclude` that's left out is emptied, and a
`keep` that's left out is false. A write can't be conditional, so one with `If-Match` or
`If-None-Match` gets 400 `unsupported_condition`. Reads and previews ignore both.

The limits are 20 plans, 1,000 groups, 500 switches, 50 prerequisites and 50 named users for each
switch, and 1,000 users in one `POST`. There's no limit on users, but a count, or a page of an
audience or a preview, may read them all. So may suggesting and retiring, once anyone is named.

## Retiring a switch

To retire a switch, ask for the suggestions, change your app to use the suggested *replacement* in
the switch's place, and send that replacement and its edits to the service. Then ask for the
suggestions again, since two suggestions' edits may clash.

### Replacements

A replacement's `kind` is `always_on`, `always_off`, `same_as` or `opposite_of`. The last two give a
`switch`, which has to be one that the retired switch requires. So two unrelated switches aren't
suggested just because they have the same audience.

A replacement is *right* if it gives everyone the same answer as the switch does. Any other gets 409
`not_replaceable`, unless the switch is kept. For a retirement, "everyone" and "anyone" mean each
named user, in the plan and group that they have at that moment, and any other user of the plans and
groups that are listed then, including one who hasn't signed up yet. Nothing is suggested until
there's a plan and a group.

The rules below refuse some right replacements. A switch is suggested if it has one that they allow.

### Edits

Each switch that required the retired one loses that prerequisite, and its edit says what else
happens to it:
- With `drop_prerequisite`, nothing else does.
- With `require_instead`, it requires another switch.
- With `cover_no_plans`, its plans and its `include` are emptied, because its conditions could never
  be met.

A request to retire may give the suggestion's `edits` beside its `replacement`. If they aren't just
the edits that retiring would now make, in any order, it gets 409 `edits_differ`, with the present
ones in `edits`. A request without `edits` gets that refusal only if it needs a `cover_no_plans`.

You can also make the edits by hand, and then delete the switch. Send the rest of each edited switch
back as it was, with its lists and its `keep`.

### Kept switches

A switch is *kept* if you've marked it with `"keep": true`, as you would a kill switch. It's never
suggested or retired, though you can still edit or delete it yourself.

Retiring another switch may edit a kept switch's prerequisites, and nothing else of it. So a
replacement that needs `cover_no_plans` for a kept switch isn't suggested, even if that's already
empty. Asking for it gets 409 `switch_kept`, with those kept ones, sorted, in `switches`.

A kill switch also has to go on reaching what depends on it. A prerequisite is a *link* if it's
kept, or has a link of its own. A switch that has a link is only suggested or retired in two ways:
- It can go as `always_off`, if it includes nobody, and its plans or its groups are empty.
- If it has just one link, and would be on for everyone without that prerequisite, it can go as
  `same_as` the link if that's required on, or `opposite_of` it if off.

Any other right replacement gets 409 `switch_kept`. Its `switches` lists, sorted, the kept ones that
the switch requires, directly or through others.

### Exclusions

A switch that excludes anyone is only suggested or retired as `always_off`. Any other right
replacement gets 409 `switch_excludes`, with the excluded, sorted, in `users`.

### What a retirement can forget

A replacement only has to be right for today's plans, groups and named users, and for later changes
to kept switches' plans, groups and lists. So a retirement can still forget these things:
- **A later plan or group.** A switch for `["free", "pro"]` retires as `always_on` if those are the
  only plans, so a plan that you list later gets its dependents.
- **An exclusion on one of the retired switch's prerequisites.** Say that `search` is for `pro`
  users and excludes Ann, who's on `free`, and that `export` requires `paid` and `search` on. If
  `paid` is for `pro` users too, `export` can retire as `same_as` `paid`. Once Ann moves to `pro`,
  she then gets its dependents.
- **An inclusion.** The retired switch's `include` goes with it, even if it would have mattered once
  that user was moved.
- **A prerequisite that isn't a link.** If a switch retires as a constant, editing what it required
  no longer reaches its dependents. So mark a kill switch as kept before you retire others.

## What's proved, and what's tested

A proof covers any switches and users, where a test only tries some. The proofs are about the
calculations in src/core/, and about how each route uses them on the switches and users that it
loaded. They stop at the database and at JSON.

So for every route, these are only tested: saving and loading, the SQL that counts and lists users,
paging, reading and writing JSON, each refusal's code and what it lists, and that a valid request is
carried out and not refused.

### Who gets a feature

These are proved:
- The app's two routes tell a user that a feature is on exactly when the rule at the top says so.
- An excluded user never gets that feature, and including or excluding one user never changes what
  another gets. A user whom no switch names gets what the rest of their plan and group do.
- Marking a switch as kept, or unmarking it, changes no feature for any user.
- An audience count is the number of users who would be told that it's on, given how many users each
  *segment* has. A segment is one named user, or the unnamed users of a plan and a group.
- An audience's page asks the database for the users of just the segments that get the feature.

Taking the named users out of their plan and group's total is only tested.

### Edits and previews

These are proved:
- Switches with a circle or a missing prerequisite are never accepted. An edit is only refused as a
  circle if the one that's shown is real, and the search for one always ends.
- A preview and a `PUT` both apply the edit that was sent, and no other. A preview saves nothing.
- A preview's totals, and each listed user's gains and losses, are exactly the difference that the
  edit makes. It asks the database for the users of just the segments that gain or lose a feature.

These aren't proved of the saved rows, but the database checks them at each commit, whoever writes:
- No prerequisites form a circle. Rows from before that check are searched once, on upgrading.
- Each prerequisite, and each user's plan and group, exists.
- Each named user exists, and is on only one of a switch's two lists.

Refusing a bad `include` or `exclude`, and refusing to drop a plan or a group that a switch names,
are only tested.

### Retiring

These are proved, with "everyone" and "anyone" meant as under Replacements above:
- A switch is suggested exactly when it isn't kept, and has a right replacement that meets the rules
  for kept switches and exclusions.
- The calculation never refuses a suggestion that's sent back as it was shown, if nothing has
  changed since.
- Retiring deletes no switch but the one that was asked for, and only if the replacement is right.
  It first saves each switch that required it, with edits that change no feature for anyone.
- A retirement that gives `edits` makes exactly those. One that doesn't changes nothing of any
  remaining switch but its prerequisites.
- Making a suggestion's edits by hand, in any order, changes no feature for anyone at any point on
  the way.
- A kept switch is never suggested or retired. Retiring another leaves it kept, with the same plans,
  groups and named users, and no suggestion shows an edit that would change those.
- If you retire a switch and then change only kept switches' plans, groups or lists, everyone gets
  the same remaining features as if you hadn't retired it.
- A switch that excludes anyone is only ever retired as `always_off`.

Nothing is promised for a plan or a group that's listed later, or for a named user who's moved
later. That each `PUT` by hand is accepted, that malformed `edits` are refused, and that a
retirement is saved whole or not at all, are only tested.

### Who may call

These are proved:
- Every route needs the developer's role, except `/healthz` and the two that say what a user gets,
  which need either token. That covers routes that are added later. None of those three writes.
- A caller only gets the developer's role with a token that matches `ADMIN_TOKEN` and not
  `APP_TOKEN`, and the app's with one that matches `APP_TOKEN`.

Reading those settings, the server's enforcing of the roles, refusing a conditional write, and that
the app's replies never show who is named, are only tested.

### Running the checks

`stet prove` runs the proofs, and `stet test --scripts` runs the tests. Besides the tests of single
rules, there are these:
- The whole service is compared with a plain model, on generated changes to switches, their lists
  and marks, users, plans and groups. The model reads every page, tries wrong replacements and stale
  edits, and follows the edits that are shown, both by request and by hand.
- Every route is sent `If-Match` and `If-None-Match`, by each kind of caller.
- Two services whose users get the same features for different reasons, such as being named, have
  to give the app, and a stranger, the same replies.
- Other tests race edits and reads, write circles straight to the tables, interrupt a retirement
  with crashes and lost replies, and search for a request that gets a 500.
- Scripts run the built program at all of its limits, and send it overlapping lists of users, plans
  and groups at once, which mustn't deadlock. Two more, which need `psql`, time its routes with
  300,000 users, and time edits just after hundreds of switches are added.

One more script times the routes at every limit, with 100,000 users and 25,000 of them named. It can
take three minutes, so `stet test` doesn't run it. After `stet build`, and with no server on that
port, run it on a new database:

    DATA=$(mktemp -d) PROGRAM=tmp/main URL=http://127.0.0.1:8080 kit/bin/with-database slow/largest_named.py
