// One story of naming users, from before a launch until after it. Each part follows on from the
// last.
import json
import keys
import server/scenarios { Reply }
import ./testing/scene {
  app, developer, place_user, set_switch, switch_json, try_switch, with_server,
}

with scenarios
with Keys, keys.KeyChecks = scene.fake_keys()

const pro: Str = `["pro"]`

// The count, the list in pages of one, and what the app is told all have to agree.
fn check_audience(name: Str, ids: [Text]) {
  expect developer().get("/switches/{name}").int_at("audience") == ids.size

  var query = ""
  for id in ids {
    page = developer().get("/switches/{name}/audience?limit=1{query}")
    expect page.text_at("items.0.id") == id
    if id != ids.last() { query = "&after={page.text_at("next")}" }
  }

  expect developer().get("/switches/{name}/audience").int_at("items.size") == ids.size
  for id in ["ann", "bo", "cy", "di", "ed"] {
    expect app().get("/users/{id}/features/{name}").json_at("on") == "{ids.has(id)}"
  }
}

// Each suggested switch's name, with its replacement in JSON.
fn suggested() -> Map<Text, Text> {
  listed = developer().get("/retirements")
  Map.of_pairs(List.filled_by(listed.int_at("retirements.size"), at => {
    (listed.text_at("retirements.{at}.name"), listed.json_at("retirements.{at}.replacement"))
  }))
}

fn retire(name: Str, kind: Str) -> Reply {
  developer().post("/switches/{name}/retire", "\{\"replacement\":\{\"kind\":\"{kind}\"}}")
}

fn set_up() {
  expect developer().put("/plans", `{"plans":["free","pro"]}`).status() == 200
  expect developer().put("/groups", `{"groups":[1,2]}`).status() == 200
  for id in ["ann", "di"] { place_user(id, "free", 1) }
  for id in ["bo", "ed"] { place_user(id, "pro", 1) }
  place_user("cy", "pro", 2)
  set_switch("cart", plans: pro)
  set_switch("one-click", groups: "[1]", requires: `{"cart":"on"}`)
  set_switch("old-cart", requires: `{"cart":"off"}`)
}

fn include_one_and_exclude_another() {
  body = switch_json(plans: pro, include: `["ann"]`, exclude: `["bo"]`)
  shown = developer().post("/switches/cart/preview", body)
  expect shown.int_at("features.size") == 3 and shown.int_at("users.items.size") == 2
  for at, name in ["cart", "old-cart", "one-click"] {
    expect shown.json_at("features.{at}") == "\{\"name\":\"{name}\",\"gains\":1,\"losses\":1}"
  }

  expect shown.json_at("users.items.0")
    == `{"id":"ann","plan":"free","group":1,"gains":["cart","one-click"],"loses":["old-cart"]}`
  expect shown.json_at("users.items.1")
    == `{"id":"bo","plan":"pro","group":1,"gains":["old-cart"],"loses":["cart","one-click"]}`

  expect try_switch("cart", body).status() == 200
  check_audience("cart", ["ann", "cy", "ed"])
  check_audience("one-click", ["ann", "ed"])
  check_audience("old-cart", ["bo", "di"])
}

fn open_labs_to_testers() {
  saved = try_switch("labs", switch_json("[]", "[]", `{"cart":"on"}`, `["di","ann","di"]`))
  expect saved.json_at("include") == `["ann","di"]` and not saved.contains("exclude")
  check_audience("labs", ["ann"])
  expect suggested() == Map.of_pairs([("old-cart", `{"kind":"opposite_of","switch":"cart"}`)])

  refused = retire("labs", "always_off")
  expect refused.status() == 409 and refused.text_at("error") == "not_replaceable"
}

fn check_refused(body: Str, code: Str, users: Str) {
  before = developer().get("/switches/labs").body
  for reply in [try_switch("labs", body), developer().post("/switches/labs/preview", body)] {
    expect reply.status() == 422 and reply.text_at("error") == code
    expect reply.json_at("users") == users
  }

  expect developer().get("/switches/labs").body == before
}

fn move_and_delete_an_excluded_user() {
  set_switch("search", exclude: `["cy"]`)
  check_audience("search", ["ann", "bo", "di", "ed"])
  expect not suggested().has("search")

  place_user("cy", "free", 1)
  check_audience("search", ["ann", "bo", "di", "ed"])

  expect developer().delete("/users/cy").status() == 204
  expect not developer().get("/switches/search").contains("exclude")
  expect suggested()["search"] == `{"kind":"always_on"}`

  place_user("cy", "pro", 2)
  check_audience("search", ["ann", "bo", "cy", "di", "ed"])
}

fn retire_search() {
  set_switch("old-search", pro, requires: `{"search":"off"}`, include: `["ann"]`, exclude: `["bo"]`)
  check_audience("old-search", [])
  expect developer()
    .get("/retirements")
    .contains(
      `"name":"search","replacement":{"kind":"always_on"},"edits":{"old-search":{"kind":"cover_no_plans"}}`
    )

  body = `{"replacement":{"kind":"always_on"},"edits":{"old-search":{"kind":"cover_no_plans"}}}`
  expect developer().post("/switches/search/retire", body).status() == 200
  expect developer().get("/switches/old-search").body
    == `{"name":"old-search","plans":[],"groups":"all","requires":{},"exclude":["bo"],"audience":0}`
  check_audience("old-search", [])
}

fn stop_naming_users_in_cart() {
  set_switch("cart", plans: pro)
  check_audience("cart", ["bo", "cy", "ed"])
  expect developer().get("/switches/labs").json_at("include") == `["ann","di"]`
  check_audience("labs", [])
  expect suggested()["labs"] == `{"kind":"always_off"}`
}

fn name_as_many_as_allowed() {
  ids = List.filled_by(51, at => "u{at}")
  for id in ids { place_user(id, "free", 1) }
  exclude = json.encode(copy ids[26..])
  set_switch("wide", include: json.encode(copy ids[..25]), exclude: exclude)
  refused = try_switch("wide", switch_json(include: json.encode(copy ids[..26]), exclude: exclude))
  expect refused.status() == 422 and refused.text_at("error") == "too_many_users"
}

test "named users are followed through previews, audiences, moves, deletions and retirements" {
  set_time_limit(120s)
  with_server(() => {
    set_up()
    include_one_and_exclude_another()
    open_labs_to_testers()
    check_refused(switch_json(include: `["zed","ann","yan"]`), "unknown_user", `["yan","zed"]`)
    check_refused(
      switch_json(include: `["ann"]`, exclude: `["ann"]`),
      "included_and_excluded",
      `["ann"]`,
    )
    move_and_delete_an_excluded_user()
    retire_search()
    stop_naming_users_in_cart()
    name_as_many_as_allowed()
  })
}
