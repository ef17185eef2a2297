# Feature switch prerequisites

An HTTP service on Postgres for feature switches that depend on other switches. It tells your app
which features a user gets, shows each feature's real audience, previews who would gain or lose
from an edit, and finds the switches that you can retire.

Each user has one plan and one numbered group. A switch is on for a user if it covers their plan,
covers their group, and each switch that it requires is on or off for them as required.

## Running it

Build it with `stet build`. It needs Postgres 14 or later, and creates its own tables in the
database that `DATABASE_URL` names. Without that, `kit/bin/with-database` starts one for trying it.

    export ADMIN_TOKEN=$(openssl rand -hex 16)   # yours, for every route
    export APP_TOKEN=$(openssl rand -hex 16)     # your app's, which can only ask what a user gets
    kit/bin/with-database tmp/main &

It listens on 127.0.0.1:8080, unless you set `HOST` and `PORT`. Set `HOSTS` to its names if it's
called by one.

## A tour

    as() { curl -s -w '\n' -H "Authorization: Bearer $1" -X "$2" "127.0.0.1:8080$3" ${4:+--json "$4"}; }
    dev() { as "$ADMIN_TOKEN" "$@"; }

List your plans, groups and users, and add two switches:

    dev PUT /plans '{"plans": ["free", "pro"]}'
    dev PUT /groups '{"groups": [1, 2]}'
    dev PUT /users/ann '{"plan": "free", "group": 1}'
    dev PUT /users/bo '{"plan": "pro", "group": 1}'
    dev PUT /switches/cart '{"plans": ["pro"], "groups": "all", "requires": {}}'
    dev PUT /switches/one-click '{"plans": "all", "groups": [1], "requires": {"cart": "on"}}'

Your app asks what a user gets. `one-click` covers Ann, but she lacks its prerequisite:

    as "$APP_TOKEN" GET /users/ann/features
    # {"features":{"cart":false,"one-click":false}}

A circle is refused:

    dev PUT /switches/cart '{"plans": "all", "groups": "all", "requires": {"one-click": "off"}}'
    # {"error":"circle","message":"each of these would require the next","circle":["cart","one-click","cart"]}

Preview giving `cart` to everyone, and then do it:

    dev POST /switches/cart/preview '{"plans": "all", "groups": "all", "requires": {}}'
    # {"features":[{"name":"cart","gains":1,"losses":0},{"name":"one-click","gains":1,"losses":0}],
    #  "users":{"items":[{"id":"ann","plan":"free","group":1,"gains":["cart","one-click"],"loses":[]}]}}
    dev PUT /switches/cart '{"plans": "all", "groups": "all", "requires": {}}'

Now `cart` decides nothing. Change your app to use the replacement in its place, and retire it:

    dev GET /retirements
    # {"retirements":[{"name":"cart","replacement":{"kind":"always_on"},"edits":{"one-click":{"kind":"drop_prerequisite"}}}]}
    dev POST /switches/cart/retire '{"replacement": {"kind": "always_on"}}'
    # {"edited":[{"name":"one-click","plans":"all","groups":[1],"requires":{}}]}

## Routes

| Route | What it does |
|-|-|
| `GET /users/:id/features` | Every feature, and whether it's on. The app's token may call it |
| `GET /users/:id/features/:name` | One feature, as `{"on": true}`. The app's token may call it |
| `GET`, `PUT /plans` and `/groups` | Shows or replaces the list |
| `GET`, `PUT`, `DELETE /users/:id` | Shows, adds or moves, or deletes a user |
| `GET /users` | A page of users |
| `POST /users` | Adds or moves `{"users": [{"id", "plan", "group"}, …]}`, all or none |
| `GET /switches`, `/switches/:name` | Switches, each with its `audience` count |
| `PUT`, `DELETE /switches/:name` | Adds or replaces a switch, or deletes one that no other requires |
| `GET /switches/:name/audience` | A page of the users who get the feature |
| `POST /switches/:name/preview` | What that `PUT` would do: totals for each feature, and a page of users |
| `GET /retirements` | The switches that decide nothing, each with its replacement and edits |
| `POST /switches/:name/retire` | Makes those edits and removes the switch, or gets 409 if the replacement is no longer right |
| `GET /healthz` | Whether it's up. It needs no token |

A page has `items`, and a `next` to pass as `?after=` if there are more. `?limit=` shortens it. A
refusal has an `error` code and a `message`, and lists any `plans`, `groups` or `switches` at fault.

A replacement's `kind` is `always_on`, `always_off`, or `same_as` or `opposite_of` a `switch` that it
requires. Each switch that required the retired one loses that prerequisite, and its edit says what
else happens: nothing (`drop_prerequisite`), it requires another (`require_instead`), or its plans
are emptied, because its conditions could never be met (`cover_no_plans`).

The limits are 20 plans, 1,000 groups, 500 switches, 50 prerequisites for each switch, and 1,000
users in one `POST`.

## What's proved, and what's tested

These are proved of the calculations in src/core/, for any switches:
- A user is told that a feature is on exactly when the rule at the top says so.
- An audience count is the number of users in the plans and groups where that same rule says it's
  on, given how many users each has.
- Switches with a circle or a missing prerequisite are never accepted. An edit is only refused as a
  circle if the one that's shown is real, and the search for one always ends.
- A preview's totals, the plans and groups that it finds affected, and each user's gains and losses
  are exactly the difference between before and after.
- A switch is suggested exactly when a replacement gives the same answer for every listed plan and
  group, once some are listed. It can then be retired, and that changes no remaining feature for any
  of them.

It's also proved that every route that writes needs the developer's role.

The rest is only tested: telling the two tokens apart, JSON, saving and loading, the SQL that counts
and lists users, and the routes that join those to the calculations. The tests compare the whole
service with a plain model on generated edits, race edits against each other, interrupt a
retirement with crashes and lost replies, and run the built program at all of its limits. At run
time, the database refuses a prerequisite, or a user's plan or group, that doesn't exist.
