// A retirement mustn't lose a kill switch, a switch's setup or an exclusion.
import keys
import tasks
import server/scenarios { Reply }
import ./testing/scene { developer, place_user, set_switch, switch_json, try_switch, with_server }

with scenarios
with Keys, keys.KeyChecks = scene.fake_keys()

const pro: Str = `["pro"]`
const always_on: Str = `{"kind":"always_on"}`
const always_off: Str = `{"kind":"always_off"}`

fn same_as(name: Str) -> Text { "\{\"kind\":\"same_as\",\"switch\":\"{name}\"}" }

fn with_three_users(scene: fn()) {
  with_server(() => {
    expect developer().put("/plans", `{"plans":["free","pro"]}`).status() == 200
    expect developer().put("/groups", `{"groups":[1,2]}`).status() == 200
    place_user("ann", "free", 1)
    place_user("bo", "pro", 1)
    place_user("cy", "pro", 2)
    scene()
  })
}

fn suggested() -> Text { developer().get("/retirements").json_at("retirements") }

fn suggestion(name: Str, replacement: Str, edits: Str) -> Text {
  "\{\"name\":\"{name}\",\"replacement\":{replacement},\"edits\":{edits}}"
}

// The edits are left out unless they're given.
fn retire(name: Str, replacement: Str, edits: Str = "") -> Reply {
  var members = "\"replacement\":{replacement}"
  if not edits.is_empty() { members.add(",\"edits\":{edits}") }
  developer().post("/switches/{name}/retire", "\{{members}}")
}

// Returns the refusal, which has to be a 409 with that code, and has to change nothing.
fn refusal(code: Str, name: Str, replacement: Str, edits: Str = "") -> Reply {
  before = developer().get("/switches").body
  reply = retire(name, replacement, edits)
  expect reply.status() == 409 and reply.text_at("error") == code
  expect developer().get("/switches").body == before
  reply
}

test "a kill switch still reaches the dependents of a switch that's retired" {
  with_three_users(() => {
    set_switch("payments", keep: "true")
    set_switch("checkout", requires: `{"payments":"on"}`)
    set_switch("one-click", pro, requires: `{"checkout":"on"}`)
    edits = `{"one-click":{"kind":"require_instead","switch":"payments","state":"on"}}`
    expect suggested() == "[{suggestion("checkout", same_as("payments"), edits)}]"
    expect refusal("switch_kept", "checkout", always_on).json_at("switches") == `["payments"]`

    expect retire("checkout", same_as("payments")).status() == 200
    shown = developer().post("/switches/payments/preview", switch_json("[]", keep: "true"))
    expect shown.json_at("features")
      == `[{"name":"one-click","gains":0,"losses":2},{"name":"payments","gains":0,"losses":3}]`
  })
}

test "a switch that waits on a kept one is only retired if it covers nobody or just follows it" {
  with_three_users(() => {
    set_switch("outage", "[]", keep: "true")
    set_switch("banner", pro, requires: `{"outage":"on"}`)
    set_switch("dead", "[]", requires: `{"outage":"on"}`)
    set_switch("normal", requires: `{"outage":"off"}`)
    set_switch("both", requires: `{"normal":"on","dead":"off"}`)
    dead = suggestion("dead", always_off, `{"both":{"kind":"drop_prerequisite"}}`)
    normal = suggestion(
      "normal",
      `{"kind":"opposite_of","switch":"outage"}`,
      `{"both":{"kind":"require_instead","switch":"outage","state":"off"}}`,
    )
    expect suggested() == "[{dead},{normal}]"

    for refused in [
      refusal("switch_kept", "banner", always_off),
      refusal("switch_kept", "banner", same_as("outage")),
      refusal("switch_kept", "both", always_on),
      refusal("switch_kept", "both", same_as("normal")),
    ] {
      expect refused.json_at("switches") == `["outage"]`
    }

    expect retire("dead", always_off).status() == 200
    expect suggested() == "[{suggestion("both", same_as("normal"), `{}`)},{normal}]"
  })
}

test "a kept switch that's already empty doesn't lose the prerequisite that holds it off" {
  with_three_users(() => {
    set_switch("old", "[]")
    set_switch("spare", "[]", requires: `{"old":"on"}`, keep: "true")
    expect suggested() == "[]"
    for edits in ["", `{"spare":{"kind":"cover_no_plans"}}`] {
      expect refusal("switch_kept", "old", always_off, edits).json_at("switches") == `["spare"]`
    }
  })
}

test "a switch that excludes someone is only retired once it's off for everyone" {
  with_three_users(() => {
    set_switch("beta", pro)
    set_switch("export", requires: `{"beta":"on"}`, exclude: `["ann"]`)
    set_switch("bulk", groups: "[1]", requires: `{"export":"on"}`)
    expect suggested() == "[]"
    expect refusal("switch_excludes", "export", same_as("beta")).json_at("users") == `["ann"]`

    set_switch("export", "[]", requires: `{"beta":"on"}`, exclude: `["ann"]`)
    expect developer().get("/retirements").json_at("retirements.1")
      == suggestion("export", always_off, `{"bulk":{"kind":"cover_no_plans"}}`)
  })
}

test "a switch that was added since the suggestion isn't emptied until the request shows that" {
  with_three_users(() => {
    set_switch("a", "[]")
    expect suggested() == "[{suggestion("a", always_off, `{}`)}]"
    set_switch("b", pro, requires: `{"a":"on"}`, include: `["ann"]`)

    present = `{"b":{"kind":"cover_no_plans"}}`
    for edits in ["", `{}`] {
      expect refusal("edits_differ", "a", always_off, edits).json_at("edits") == present
    }

    expect retire("a", always_off, "null").status() == 400
    expect retire("a", always_off, present).status() == 200
    expect developer().get("/switches/b").body
      == `{"name":"b","plans":[],"groups":"all","requires":{},"audience":0}`
  })
}

test "edits that are malformed get 400, and change nothing" {
  with_three_users(() => {
    set_switch("a")
    set_switch("b", requires: `{"a":"on"}`)
    for edits in [
      "[]",
      `""`,
      `[["b",{"kind":"drop_prerequisite"}]]`,
      `{"b":null}`,
      `{"b":{}}`,
      `{"b":"drop_prerequisite"}`,
      `{"b":{"kind":"drop"}}`,
      `{"b":{"kind":"drop_prerequisite","switch":"a"}}`,
      `{"b":{"kind":"require_instead","switch":"a"}}`,
      `{"b":{"kind":"require_instead","switch":"a","state":true}}`,
      `{"b c":{"kind":"drop_prerequisite"}}`,
      `{"b":{"kind":"cover_no_plans"},"b":{"kind":"drop_prerequisite"}}`,
    ] {
      expect retire("a", always_on, edits).status() == 400
    }

    expect developer().get("/switches/b").json_at("requires") == `{"a":"on"}`
  })
}

test "a switch that's added during a retirement is never emptied" {
  set_time_limit(120s)
  edits = each("", `{}`)
  with_three_users(() => {
    scenarios.set_peer("sql", :slow(10ms))
    var outcomes = Set<Int>()
    for step in 0..10 {
      _ = developer().delete("/switches/b")
      set_switch("a", "[]")
      statuses = tasks.map_index(2, at => {
        _ = tasks.sleep(if at == 0 { 150ms } else { 40ms * step })
        if at == 0 { return retire("a", always_off, edits).status() }
        try_switch("b", switch_json(pro, requires: `{"a":"on"}`)).status()
      })

      outcomes.add(statuses[0])
      expect statuses == [200, 422] or statuses == [409, 200]
      if statuses[1] == 200 {
        expect developer().get("/switches/b").json_at("plans") == pro
      }
    }

    expect outcomes == Set.of([200, 409])
  })
}
