// One story of naming users, from before a launch until after it. Each part follows on from the
// last.
import json
import keys
import server/scenarios { Reply }
import ./testing/scene {
  always_off, always_on, check_audience, developer, opposite_of, place_user, pro, refusal,
  set_switch, suggested, suggestion, suggestion_for, switch_json, try_preview, try_retirement,
  try_switch, with_three_users,
}

with scenarios
with Keys, keys.KeyChecks = scene.fake_keys()

fn set_up() {
  place_user("di", "free", 1)
  place_user("ed", "pro", 1)
  set_switch("cart", plans: pro)
  set_switch("one-click", groups: "[1]", requires: `{"cart":"on"}`)
  set_switch("old-cart", requires: `{"cart":"off"}`)
}

fn include_one_and_exclude_another() {
  body = switch_json(plans: pro, include: `["ann"]`, exclude: `["bo"]`)
  shown = try_preview("cart", body)
  expect shown.int_at("features.size") == 3 and shown.int_at("users.items.size") == 2
  for at, name in ["cart", "old-cart", "one-click"] {
    expect shown.json_at("features.{at}") == "\{\"name\":\"{name}\",\"gains\":1,\"losses\":1}"
  }

  expect shown.json_at("users.items.0")
    == `{"id":"ann","plan":"free","group":1,"gains":["cart","one-click"],"loses":["old-cart"]}`
  expect shown.json_at("users.items.1")
    == `{"id":"bo","plan":"pro","group":1,"gains":["old-cart"],"loses":["cart","one-click"]}`

  expect try_switch("cart", body).status() == 200
  check_audience("cart", ["ann", "cy", "ed"])
  check_audience("one-click", ["ann", "ed"])
  check_audience("old-cart", ["bo", "di"])
}

fn open_labs_to_testers() {
  saved = try_switch("labs", switch_json("[]", "[]", `{"cart":"on"}`, `["di","ann","di"]`))
  expect saved.json_at("include") == `["ann","di"]` and not saved.contains("exclude")
  check_audience("labs", ["ann"])
  expect suggested() == "[{suggestion("old-cart", opposite_of("cart"))}]"

  _ = refusal(409, "not_replaceable", () => try_retirement("labs", always_off))
}

fn move_and_delete_an_excluded_user() {
  set_switch("search", exclude: `["cy"]`)
  check_audience("search", ["ann", "bo", "di", "ed"])
  expect suggestion_for("search") is none

  place_user("cy", "free", 1)
  check_audience("search", ["ann", "bo", "di", "ed"])

  expect developer().delete("/users/cy").status() == 204
  expect not developer().get("/switches/search").contains("exclude")
  expect suggestion_for("search") == suggestion("search", always_on)

  place_user("cy", "pro", 2)
  check_audience("search", ["ann", "bo", "cy", "di", "ed"])
}

fn retire_search() {
  set_switch("old-search", pro, requires: `{"search":"off"}`, include: `["ann"]`, exclude: `["bo"]`)
  check_audience("old-search", [])
  edits = `{"old-search":{"kind":"cover_no_plans"}}`
  expect suggestion_for("search") == suggestion("search", always_on, edits)

  expect try_retirement("search", always_on, edits).status() == 200
  expect developer().get("/switches/old-search").body
    == `{"name":"old-search","plans":[],"groups":"all","requires":{},"exclude":["bo"],"audience":0}`
  check_audience("old-search", [])
}

fn stop_naming_users_in_cart() {
  set_switch("cart", plans: pro)
  check_audience("cart", ["bo", "cy", "ed"])
  expect developer().get("/switches/labs").json_at("include") == `["ann","di"]`
  check_audience("labs", [])
  expect suggestion_for("labs") == suggestion("labs", always_off)
}

fn name_as_many_as_allowed() {
  ids = List.filled_by(51, at => "u{at}")
  for id in ids { place_user(id, "free", 1) }
  exclude = json.encode(copy ids[26..])
  set_switch("wide", include: json.encode(copy ids[..25]), exclude: exclude)
  refused = try_switch("wide", switch_json(include: json.encode(copy ids[..26]), exclude: exclude))
  expect refused.status() == 422 and refused.text_at("error") == "too_many_users"
}

test "named users are followed through previews, audiences, moves, deletions and retirements" {
  set_time_limit(120s)
  with_three_users(() => {
    set_up()
    include_one_and_exclude_another()
    open_labs_to_testers()
    move_and_delete_an_excluded_user()
    retire_search()
    stop_naming_users_in_cart()
    name_as_many_as_allowed()
  })
}
