// Helpers for the tests that run the real server beside an empty database, on a simulated network.
import json
import keys { FakeKeys }
import server/db { Schema }
import server/scenarios { Reply, TestClient, as_user }
import server/test_db
import ../database
import ../main

const admin_token: Str = "the developer's token for tests"
const app_token: Str = "the app's token for tests"

// The test database accepts any client, so its password is empty.
pub fn fake_keys() -> FakeKeys {
  FakeKeys.with_keys([
    ("DATABASE_URL", "".bytes),
    ("ADMIN_TOKEN", admin_token.bytes),
    ("APP_TOKEN", app_token.bytes),
  ])
}

pub fn with_server(scene: fn()) { test_db.run(main.main, database.Migrations.steps, scene) }

pub fn with_token(name: Str, token: Str) -> TestClient {
  as_user(name).with_header("authorization", "Bearer {token}")
}

pub fn developer() -> TestClient { with_token("developer", admin_token) }

pub fn app() -> TestClient { with_token("app", app_token) }

pub fn set_catalog(plans: Str, groups: Str) {
  expect developer().put("/plans", "\{\"plans\":{plans}}").status() == 200
  expect developer().put("/groups", "\{\"groups\":{groups}}").status() == 200
}

pub fn place_user(id: Str, plan: Str, group: Int) {
  body = json.object().put("plan", plan).put("group", group).finish()
  expect developer().put("/users/{id}", body).status() == 200
}

pub const pro: Str = `["pro"]`

// Each part is JSON. A list of users, or `keep`, is left out unless it's given.
pub fn switch_json(
  plans: Str = `"all"`,
  groups: Str = `"all"`,
  requires: Str = `{}`,
  include: Str = "",
  exclude: Str = "",
  keep: Str = "",
) -> Text {
  var members = "\"plans\":{plans},\"groups\":{groups},\"requires\":{requires}"
  if not include.is_empty() { members.add(",\"include\":{include}") }
  if not exclude.is_empty() { members.add(",\"exclude\":{exclude}") }
  if not keep.is_empty() { members.add(",\"keep\":{keep}") }
  "\{{members}}"
}

pub fn try_switch(name: Str, body: Str) -> Reply { developer().put("/switches/{name}", body) }

pub fn set_switch(
  name: Str,
  plans: Str = `"all"`,
  groups: Str = `"all"`,
  requires: Str = `{}`,
  include: Str = "",
  exclude: Str = "",
  keep: Str = "",
) {
  body = switch_json(plans, groups, requires, include, exclude, keep)
  expect try_switch(name, body).status() == 200
}

pub fn try_preview(name: Str, body: Str, query: Str = "") -> Reply {
  developer().post("/switches/{name}/preview{query}", body)
}

pub const always_on: Str = `{"kind":"always_on"}`
pub const always_off: Str = `{"kind":"always_off"}`

pub fn same_as(name: Str) -> Text { "\{\"kind\":\"same_as\",\"switch\":\"{name}\"}" }

pub fn opposite_of(name: Str) -> Text { "\{\"kind\":\"opposite_of\",\"switch\":\"{name}\"}" }

// The replacement and the edits are JSON. The edits are left out unless they're given.
pub fn try_retirement(name: Str, replacement: Str, edits: Str = "") -> Reply {
  var members = "\"replacement\":{replacement}"
  if not edits.is_empty() { members.add(",\"edits\":{edits}") }
  developer().post("/switches/{name}/retire", "\{{members}}")
}

// Returns all of the suggestions, as a list in JSON.
pub fn suggested() -> Text { developer().get("/retirements").json_at("retirements") }

// How one of them is written.
pub fn suggestion(name: Str, replacement: Str, edits: Str = `{}`) -> Text {
  "\{\"name\":\"{name}\",\"replacement\":{replacement},\"edits\":{edits}}"
}

pub fn suggestion_for(name: Str) -> Text? {
  listed = developer().get("/retirements")
  for at in 0..listed.int_at("retirements.size") {
    if listed.text_at("retirements.{at}.name") == name { return listed.json_at("retirements.{at}") }
  }

  none
}

pub fn features_of(id: Str) -> Text { app().get("/users/{id}/features").json_at("features") }

pub fn ids_at(path: Str) -> List<Text> {
  page = developer().get(path)
  List.filled_by(page.int_at("items.size"), at => page.text_at("items.{at}.id"))
}

// The count, the list, that list in pages of one, and what the app is told all have to agree.
pub fn check_audience(name: Str, ids: [Text]) {
  expect developer().get("/switches/{name}").int_at("audience") == ids.size
  expect ids_at("/switches/{name}/audience") == ids

  var query = ""
  for id in ids {
    page = developer().get("/switches/{name}/audience?limit=1{query}")
    expect page.text_at("items.0.id") == id
    if id != ids.last() { query = "&after={page.text_at("next")}" }
  }

  for id in ids_at("/users") {
    expect app().get("/users/{id}/features/{name}").json_at("on") == "{ids.has(id)}"
  }
}

pub fn everything() -> List<Text> {
  ["/switches", "/users", "/plans", "/groups"].map(path => developer().get(path).body)
}

// Returns the reply to `send`, which has to be refused in this way, and has to change nothing.
pub fn refusal(status: Int, code: Str, send: fn() -> Reply) -> Reply {
  before = everything()
  reply = send()
  expect reply.status() == status and reply.text_at("error") == code
  expect everything() == before
  reply
}

// Runs `scene` with the plans free and pro, the groups 1 and 2, three users and no switch.
pub fn with_three_users(scene: fn()) {
  with_server(() => {
    set_catalog(`["free","pro"]`, "[1,2]")
    place_user("ann", "free", 1)
    place_user("bo", "pro", 1)
    place_user("cy", "pro", 2)
    scene()
  })
}

// Runs `scene` with a cart for pro users, and two switches that follow it. Di is in Ann's plan and
// group, and Ed in Bo's, so that naming one of a pair can be seen to leave the other alone.
pub fn with_five_users(scene: fn()) {
  with_three_users(() => {
    place_user("di", "free", 1)
    place_user("ed", "pro", 1)
    set_switch("cart", pro)
    set_switch("one-click", groups: "[1]", requires: `{"cart":"on"}`)
    set_switch("old-cart", requires: `{"cart":"off"}`)
    scene()
  })
}

// Runs `scene` with the plans free, pro and team, and the groups 1, 2 and 3.
pub fn with_catalog(scene: fn()) {
  with_server(() => {
    set_catalog(`["free","pro","team"]`, "[1,2,3]")
    scene()
  })
}

// Runs `scene` with a new cart for paying users in groups 1 and 2, and two switches that follow it.
pub fn with_shop(scene: fn()) {
  with_catalog(() => {
    place_user("ann", "free", 1)
    place_user("bo", "pro", 1)
    place_user("cy", "team", 2)
    place_user("di", "pro", 3)
    set_switch("cart", `["pro","team"]`, "[1,2]")
    set_switch("old-cart", requires: `{"cart":"off"}`)
    set_switch("one-click", groups: "[1]", requires: `{"cart":"on"}`)
    scene()
  })
}

pub const cart_edits: Str =
  `{"old-cart":{"kind":"cover_no_plans"},"one-click":{"kind":"drop_prerequisite"}}`

// Retires the shop's cart once it's on for everyone, which empties old-cart.
pub fn retire_cart() -> Reply { try_retirement("cart", always_on, cart_edits) }
