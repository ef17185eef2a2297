// Helpers for the tests that run the real server beside an empty database, on a simulated network.
import json
import keys { FakeKeys }
import server/db { Schema }
import server/scenarios { Reply, TestClient, as_user }
import server/test_db
import ../database
import ../main

const admin_token: Str = "the developer's token for tests"
const app_token: Str = "the app's token for tests"

// The test database accepts any client, so its password is empty.
pub fn fake_keys() -> FakeKeys {
  FakeKeys.with_keys([
    ("DATABASE_URL", "".bytes),
    ("ADMIN_TOKEN", admin_token.bytes),
    ("APP_TOKEN", app_token.bytes),
  ])
}

pub fn with_server(scene: fn()) { test_db.run(main.main, database.Migrations.steps, scene) }

pub fn with_token(name: Str, token: Str) -> TestClient {
  as_user(name).with_header("authorization", "Bearer {token}")
}

pub fn developer() -> TestClient { with_token("developer", admin_token) }

pub fn app() -> TestClient { with_token("app", app_token) }

// Runs `scene` with the plans free, pro and team, and the groups 1, 2 and 3.
pub fn with_catalog(scene: fn()) {
  with_server(() => {
    expect developer().put("/plans", `{"plans":["free","pro","team"]}`).status() == 200
    expect developer().put("/groups", `{"groups":[1,2,3]}`).status() == 200
    scene()
  })
}

pub fn place_user(id: Str, plan: Str, group: Int) {
  body = json.object().put("plan", plan).put("group", group).finish()
  expect developer().put("/users/{id}", body).status() == 200
}

// Each part is JSON. A list of users, or `keep`, is left out unless it's given.
pub fn switch_json(
  plans: Str = `"all"`,
  groups: Str = `"all"`,
  requires: Str = `{}`,
  include: Str = "",
  exclude: Str = "",
  keep: Str = "",
) -> Text {
  var members = "\"plans\":{plans},\"groups\":{groups},\"requires\":{requires}"
  if not include.is_empty() { members.add(",\"include\":{include}") }
  if not exclude.is_empty() { members.add(",\"exclude\":{exclude}") }
  if not keep.is_empty() { members.add(",\"keep\":{keep}") }
  "\{{members}}"
}

pub fn try_switch(name: Str, body: Str) -> Reply { developer().put("/switches/{name}", body) }

pub fn set_switch(
  name: Str,
  plans: Str = `"all"`,
  groups: Str = `"all"`,
  requires: Str = `{}`,
  include: Str = "",
  exclude: Str = "",
  keep: Str = "",
) {
  body = switch_json(plans, groups, requires, include, exclude, keep)
  expect try_switch(name, body).status() == 200
}

// Runs `scene` with a new cart for paying users in groups 1 and 2, and two switches that follow it.
pub fn with_shop(scene: fn()) {
  with_catalog(() => {
    place_user("ann", "free", 1)
    place_user("bo", "pro", 1)
    place_user("cy", "team", 2)
    place_user("di", "pro", 3)
    set_switch("cart", `["pro","team"]`, "[1,2]")
    set_switch("old-cart", requires: `{"cart":"off"}`)
    set_switch("one-click", groups: "[1]", requires: `{"cart":"on"}`)
    scene()
  })
}
