// One story of keeping switches while others are cleared out. Each part follows on from the last.
import keys
import server/scenarios { Reply }
import ./testing/scene {
  always_off, always_on, app, check_audience, developer, pro, refusal, same_as, set_switch,
  suggested, suggestion, switch_json, try_preview, try_retirement, try_switch, with_three_users,
}

with scenarios
with Keys, keys.KeyChecks = scene.fake_keys()

const outage_is_off: Str = `{"name":"outage","replacement":{"kind":"always_off"},"edits":{}}`
const payments_is_on: Str = `{"name":"payments","replacement":{"kind":"always_on"},"edits":{"cart":{"kind":"drop_prerequisite"}}}`

fn set_up() {
  set_switch("payments")
  set_switch("outage", plans: "[]")
  set_switch("cart", pro, requires: `{"payments":"on"}`)
}

fn keep_payments() {
  expect suggested() == "[{outage_is_off},{payments_is_on}]"
  body = switch_json(keep: "true")
  expect try_preview("payments", body).body == `{"features":[],"users":{"items":[]}}`

  expect try_switch("payments", body).json_at("keep") == "true"
  shown = `{"name":"payments","plans":"all","groups":"all","requires":{},"keep":true,"audience":3}`
  expect developer().get("/switches").json_at("switches.2") == shown
  expect developer().get("/switches/payments").body == shown
  expect not developer().get("/switches/cart").body.contains("keep")
  expect suggested() == "[{outage_is_off}]"
}

fn keep_outage() {
  set_switch("outage", plans: "[]", keep: "true")
  expect suggested() == "[]"
  for name in ["outage", "payments"] {
    _ = refusal(409, "switch_kept", () => try_retirement(name, always_off))
  }

  expect app().get("/users/ann/features").body
    == `{"features":{"cart":false,"outage":false,"payments":true}}`
}

fn send_bad_marks() {
  for keep in ["null", "1", `"yes"`] {
    expect try_switch("payments", switch_json(keep: keep)).status() == 400
    expect try_preview("payments", switch_json(keep: keep)).status() == 400
  }

  expect developer().get("/switches/payments").json_at("keep") == "true"
}

fn retire_new_api() {
  set_switch("new-api")
  set_switch("export", pro, "[1]", `{"new-api":"on"}`, include: `["ann"]`, keep: "true")
  expect suggested()
    == `[{"name":"new-api","replacement":{"kind":"always_on"},"edits":{"export":{"kind":"drop_prerequisite"}}}]`
  expect try_retirement("new-api", always_on).json_at("edited")
    == `[{"name":"export","plans":["pro"],"groups":[1],"requires":{},"include":["ann"],"keep":true}]`
  check_audience("export", ["ann", "bo"])
}

fn retire_new_cart() {
  set_switch("new-cart", requires: `{"cart":"on"}`)
  set_switch("help", groups: "[1]", requires: `{"new-cart":"off"}`, keep: "true")
  edits = `{"help":{"kind":"require_instead","switch":"cart","state":"off"}}`
  expect suggested() == "[{suggestion("new-cart", same_as("cart"), edits)}]"

  expect try_retirement("new-cart", same_as("cart")).status() == 200
  help = developer().get("/switches/help")
  expect help.json_at("requires") == `{"cart":"off"}` and help.json_at("keep") == "true"
  check_audience("help", ["ann"])
}

fn delete_kept_switches() {
  refused = developer().delete("/switches/payments")
  expect refused.status() == 409 and refused.text_at("error") == "switch_in_use"
  expect refused.json_at("switches") == `["cart"]`
  expect developer().delete("/switches/export").status() == 204
}

fn stop_keeping() {
  for saved in [
    try_switch("payments", switch_json()),
    try_switch("outage", switch_json(plans: "[]", keep: "false")),
  ] {
    expect saved.status() == 200 and not saved.body.contains("keep")
  }

  expect suggested() == "[{outage_is_off},{payments_is_on}]"
  expect try_retirement("payments", always_on).status() == 200
}

test "kept switches outlast the retirement of others, until they're unmarked" {
  with_three_users(() => {
    set_up()
    keep_payments()
    keep_outage()
    send_bad_marks()
    retire_new_api()
    retire_new_cart()
    delete_kept_switches()
    stop_keeping()
  })
}
