// A retirement mustn't lose a kill switch, a switch's setup or an exclusion.
import keys
import tasks
import server/scenarios { Reply }
import ./testing/scene {
  always_off, always_on, developer, opposite_of, pro, refusal, same_as, set_switch, suggested,
  suggestion, switch_json, try_preview, try_retirement, try_switch, with_three_users,
}

with scenarios
with Keys, keys.KeyChecks = scene.fake_keys()

test "a kill switch still reaches the dependents of a switch that's retired" {
  with_three_users(() => {
    set_switch("payments", keep: "true")
    set_switch("checkout", requires: `{"payments":"on"}`)
    set_switch("one-click", pro, requires: `{"checkout":"on"}`)
    edits = `{"one-click":{"kind":"require_instead","switch":"payments","state":"on"}}`
    expect suggested() == "[{suggestion("checkout", same_as("payments"), edits)}]"
    expect refusal(409, "switch_kept", () => try_retirement("checkout", always_on))
        .json_at("switches")
      == `["payments"]`

    expect try_retirement("checkout", same_as("payments")).status() == 200
    shown = try_preview("payments", switch_json("[]", keep: "true"))
    expect shown.json_at("features")
      == `[{"name":"one-click","gains":0,"losses":2},{"name":"payments","gains":0,"losses":3}]`
  })
}

test "a switch that waits on a kept one is only retired if it covers nobody or just follows it" {
  with_three_users(() => {
    set_switch("outage", "[]", keep: "true")
    set_switch("banner", pro, requires: `{"outage":"on"}`)
    set_switch("dead", "[]", requires: `{"outage":"on"}`)
    set_switch("normal", requires: `{"outage":"off"}`)
    set_switch("both", requires: `{"normal":"on","dead":"off"}`)
    dead = suggestion("dead", always_off, `{"both":{"kind":"drop_prerequisite"}}`)
    normal = suggestion(
      "normal",
      opposite_of("outage"),
      `{"both":{"kind":"require_instead","switch":"outage","state":"off"}}`,
    )
    expect suggested() == "[{dead},{normal}]"

    for refused in [
      refusal(409, "switch_kept", () => try_retirement("banner", always_off)),
      refusal(409, "switch_kept", () => try_retirement("banner", same_as("outage"))),
      refusal(409, "switch_kept", () => try_retirement("both", always_on)),
      refusal(409, "switch_kept", () => try_retirement("both", same_as("normal"))),
    ] {
      expect refused.json_at("switches") == `["outage"]`
    }

    expect try_retirement("dead", always_off).status() == 200
    expect suggested() == "[{suggestion("both", same_as("normal"))},{normal}]"
  })
}

test "a kept switch that's already empty doesn't lose the prerequisite that holds it off" {
  with_three_users(() => {
    set_switch("old", "[]")
    set_switch("spare", "[]", requires: `{"old":"on"}`, keep: "true")
    expect suggested() == "[]"
    for edits in ["", `{"spare":{"kind":"cover_no_plans"}}`] {
      expect refusal(409, "switch_kept", () => try_retirement("old", always_off, edits))
          .json_at("switches")
        == `["spare"]`
    }
  })
}

test "a switch that excludes someone is only retired once it's off for everyone" {
  with_three_users(() => {
    set_switch("beta", pro)
    set_switch("export", requires: `{"beta":"on"}`, exclude: `["ann"]`)
    set_switch("bulk", groups: "[1]", requires: `{"export":"on"}`)
    expect suggested() == "[]"
    expect refusal(409, "switch_excludes", () => try_retirement("export", same_as("beta")))
        .json_at("users")
      == `["ann"]`

    set_switch("export", "[]", requires: `{"beta":"on"}`, exclude: `["ann"]`)
    expect developer().get("/retirements").json_at("retirements.1")
      == suggestion("export", always_off, `{"bulk":{"kind":"cover_no_plans"}}`)
  })
}

test "a switch that was added since the suggestion isn't emptied until the request shows that" {
  with_three_users(() => {
    set_switch("a", "[]")
    expect suggested() == "[{suggestion("a", always_off)}]"
    set_switch("b", pro, requires: `{"a":"on"}`, include: `["ann"]`)

    present = `{"b":{"kind":"cover_no_plans"}}`
    for edits in ["", `{}`] {
      expect refusal(409, "edits_differ", () => try_retirement("a", always_off, edits))
          .json_at("edits")
        == present
    }

    expect try_retirement("a", always_off, "null").status() == 400
    expect try_retirement("a", always_off, present).status() == 200
    expect developer().get("/switches/b").body
      == `{"name":"b","plans":[],"groups":"all","requires":{},"audience":0}`
  })
}

test "edits that are malformed get 400, and change nothing" {
  with_three_users(() => {
    set_switch("a")
    set_switch("b", requires: `{"a":"on"}`)
    for edits in [
      "[]",
      `""`,
      `[["b",{"kind":"drop_prerequisite"}]]`,
      `{"b":null}`,
      `{"b":{}}`,
      `{"b":"drop_prerequisite"}`,
      `{"b":{"kind":"drop"}}`,
      `{"b":{"kind":"drop_prerequisite","switch":"a"}}`,
      `{"b":{"kind":"require_instead","switch":"a"}}`,
      `{"b":{"kind":"require_instead","switch":"a","state":true}}`,
      `{"b c":{"kind":"drop_prerequisite"}}`,
      `{"b":{"kind":"cover_no_plans"},"b":{"kind":"drop_prerequisite"}}`,
    ] {
      expect try_retirement("a", always_on, edits).status() == 400
    }

    expect developer().get("/switches/b").json_at("requires") == `{"a":"on"}`
  })
}

test "a switch that's added during a retirement is never emptied" {
  set_time_limit(120s)
  edits = each("", `{}`)
  with_three_users(() => {
    scenarios.set_peer("sql", :slow(10ms))
    var outcomes = Set<Int>()
    for step in 0..10 {
      _ = developer().delete("/switches/b")
      set_switch("a", "[]")
      statuses = tasks.map_index(2, at => {
        _ = tasks.sleep(if at == 0 { 150ms } else { 40ms * step })
        if at == 0 { return try_retirement("a", always_off, edits).status() }
        try_switch("b", switch_json(pro, requires: `{"a":"on"}`)).status()
      })

      outcomes.add(statuses[0])
      expect statuses == [200, 422] or statuses == [409, 200]
      if statuses[1] == 200 {
        expect developer().get("/switches/b").json_at("plans") == pro
      }
    }

    expect outcomes == Set.of([200, 409])
  })
}
