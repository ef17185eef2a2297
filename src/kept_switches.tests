// One story of keeping switches while others are cleared out. Each part follows on from the last.
import keys
import server/scenarios { Reply }
import ./testing/scene {
  app, developer, place_user, set_switch, switch_json, try_switch, with_server,
}

with scenarios
with Keys, keys.KeyChecks = scene.fake_keys()

const pro: Str = `["pro"]`

fn suggested() -> Text { developer().get("/retirements").json_at("retirements") }

fn retire(name: Str, replacement: Str) -> Reply {
  developer().post("/switches/{name}/retire", "\{\"replacement\":{replacement}}")
}

fn check_audience(name: Str, ids: [Text]) {
  expect developer().get("/switches/{name}").int_at("audience") == ids.size
  page = developer().get("/switches/{name}/audience")
  expect List.filled_by(page.int_at("items.size"), at => page.text_at("items.{at}.id")) == ids
}

const outage_is_off: Str = `{"name":"outage","replacement":{"kind":"always_off"},"edits":{}}`
const payments_is_on: Str = `{"name":"payments","replacement":{"kind":"always_on"},"edits":{"cart":{"kind":"drop_prerequisite"}}}`

fn set_up() {
  expect developer().put("/plans", `{"plans":["free","pro"]}`).status() == 200
  expect developer().put("/groups", `{"groups":[1,2]}`).status() == 200
  place_user("ann", "free", 1)
  place_user("bo", "pro", 1)
  place_user("cy", "pro", 2)
  set_switch("payments")
  set_switch("outage", plans: "[]")
  set_switch("cart", pro, requires: `{"payments":"on"}`)
}

fn keep_payments() {
  expect suggested() == "[{outage_is_off},{payments_is_on}]"
  body = switch_json(keep: "true")
  expect developer().post("/switches/payments/preview", body).body
    == `{"features":[],"users":{"items":[]}}`

  expect try_switch("payments", body).json_at("keep") == "true"
  shown = `{"name":"payments","plans":"all","groups":"all","requires":{},"keep":true,"audience":3}`
  expect developer().get("/switches").json_at("switches.2") == shown
  expect developer().get("/switches/payments").body == shown
  expect not developer().get("/switches/cart").body.contains("keep")
  expect suggested() == "[{outage_is_off}]"
}

fn keep_outage() {
  set_switch("outage", plans: "[]", keep: "true")
  expect suggested() == "[]"
  for name in ["outage", "payments"] {
    refused = retire(name, `{"kind":"always_off"}`)
    expect refused.status() == 409 and refused.text_at("error") == "switch_kept"
  }

  expect app().get("/users/ann/features").body
    == `{"features":{"cart":false,"outage":false,"payments":true}}`
}

fn send_bad_marks() {
  for keep in ["null", "1", `"yes"`] {
    expect try_switch("payments", switch_json(keep: keep)).status() == 400
    expect developer().post("/switches/payments/preview", switch_json(keep: keep)).status() == 400
  }

  expect developer().get("/switches/payments").json_at("keep") == "true"
}

fn retire_new_api() {
  set_switch("new-api")
  set_switch("export", pro, "[1]", `{"new-api":"on"}`, include: `["ann"]`, keep: "true")
  expect suggested()
    == `[{"name":"new-api","replacement":{"kind":"always_on"},"edits":{"export":{"kind":"drop_prerequisite"}}}]`
  expect retire("new-api", `{"kind":"always_on"}`).json_at("edited")
    == `[{"name":"export","plans":["pro"],"groups":[1],"requires":{},"include":["ann"],"keep":true}]`
  check_audience("export", ["ann", "bo"])
}

fn retire_new_cart() {
  set_switch("new-cart", requires: `{"cart":"on"}`)
  set_switch("help", groups: "[1]", requires: `{"new-cart":"off"}`, keep: "true")
  same_as = `{"kind":"same_as","switch":"cart"}`
  edits = `{"help":{"kind":"require_instead","switch":"cart","state":"off"}}`
  expect suggested() == "[\{\"name\":\"new-cart\",\"replacement\":{same_as},\"edits\":{edits}}]"

  expect retire("new-cart", same_as).status() == 200
  help = developer().get("/switches/help")
  expect help.json_at("requires") == `{"cart":"off"}` and help.json_at("keep") == "true"
  check_audience("help", ["ann"])
}

fn delete_kept_switches() {
  refused = developer().delete("/switches/payments")
  expect refused.status() == 409 and refused.text_at("error") == "switch_in_use"
  expect refused.json_at("switches") == `["cart"]`
  expect developer().delete("/switches/export").status() == 204
}

fn stop_keeping() {
  for saved in [
    try_switch("payments", switch_json()),
    try_switch("outage", switch_json(plans: "[]", keep: "false")),
  ] {
    expect saved.status() == 200 and not saved.body.contains("keep")
  }

  expect suggested() == "[{outage_is_off},{payments_is_on}]"
  expect retire("payments", `{"kind":"always_on"}`).status() == 200
}

test "kept switches outlast the retirement of others, until they're unmarked" {
  with_server(() => {
    set_up()
    keep_payments()
    keep_outage()
    send_bad_marks()
    retire_new_api()
    retire_new_cart()
    delete_kept_switches()
    stop_keeping()
  })
}
