// A retirement never removes a kept switch, empties it, or cuts it off from what depends on it.
import keys
import server/scenarios
import ../testing/scene {
  always_off, always_on, app, check_audience, developer, opposite_of, pro, refusal, same_as,
  set_switch, suggested, suggestion, suggestion_for, switch_json, try_preview, try_retirement,
  with_shop, with_three_users,
}

with scenarios
with Keys, keys.KeyChecks = scene.fake_keys()

// Runs `scene` with two kept switches, one on and one off, and a cart that requires the first.
fn with_kill_switches(scene: fn()) {
  with_three_users(() => {
    set_switch("payments", keep: "true")
    set_switch("outage", "[]", keep: "true")
    set_switch("cart", pro, requires: `{"payments":"on"}`)
    scene()
  })
}

test "a switch that decides nothing is only suggested or retired while it isn't marked as kept" {
  with_kill_switches(() => {
    expect suggested() == "[]"
    for name in ["outage", "payments"] {
      _ = refusal(409, "switch_kept", () => try_retirement(name, always_off))
    }

    expect app().get("/users/ann/features").body
      == `{"features":{"cart":false,"outage":false,"payments":true}}`

    outage = suggestion("outage", always_off)
    set_switch("outage", "[]", keep: "false")
    expect suggested() == "[{outage}]"

    payments = suggestion("payments", always_on, `{"cart":{"kind":"drop_prerequisite"}}`)
    set_switch("payments")
    expect suggested() == "[{outage},{payments}]"
    set_switch("payments", keep: "true")
    expect suggested() == "[{outage}]"

    set_switch("payments")
    expect try_retirement("payments", always_on).status() == 200
  })
}

test "a kept switch isn't suggested, and is refused whatever the replacement" {
  with_shop(() => {
    set_switch("cart", keep: "true")
    expect suggestion_for("cart") is none
    for replacement in [always_on, always_off, same_as("gone")] {
      _ = refusal(409, "switch_kept", () => try_retirement("cart", replacement))
    }
  })
}

test "a kept switch can lose a prerequisite that's retired, and nothing else" {
  with_kill_switches(() => {
    set_switch("new-api")
    set_switch("export", pro, "[1]", `{"new-api":"on"}`, include: `["ann"]`, keep: "true")
    edits = `{"export":{"kind":"drop_prerequisite"}}`
    expect suggested() == "[{suggestion("new-api", always_on, edits)}]"

    expect try_retirement("new-api", always_on).json_at("edited")
      == `[{"name":"export","plans":["pro"],"groups":[1],"requires":{},"include":["ann"],"keep":true}]`
    check_audience("export", ["ann", "bo"])
  })
}

test "a kept switch can come to require another in place of one that's retired" {
  with_kill_switches(() => {
    set_switch("new-cart", requires: `{"cart":"on"}`)
    set_switch("help", groups: "[1]", requires: `{"new-cart":"off"}`, keep: "true")
    edits = `{"help":{"kind":"require_instead","switch":"cart","state":"off"}}`
    expect suggested() == "[{suggestion("new-cart", same_as("cart"), edits)}]"

    expect try_retirement("new-cart", same_as("cart")).status() == 200
    help = developer().get("/switches/help")
    expect help.json_at("requires") == `{"cart":"off"}` and help.json_at("keep") == "true"
    check_audience("help", ["ann"])
  })
}

test "a retirement that would empty kept switches isn't suggested, and its refusal lists them" {
  with_shop(() => {
    set_switch("cart")
    set_switch("testers", "[]", requires: `{"cart":"off"}`, include: `["ann"]`, keep: "true")
    set_switch("notice", `["pro"]`, requires: `{"cart":"off"}`, keep: "true")
    set_switch("one-click", requires: `{"cart":"on"}`, keep: "true")
    expect suggestion_for("cart") is none

    refused = refusal(409, "switch_kept", () => try_retirement("cart", always_on))
    expect refused.json_at("switches") == `["notice","testers"]`
    _ = refusal(409, "not_replaceable", () => try_retirement("cart", always_off))
  })
}

test "a kept switch is in the way even with no plans or included users to lose" {
  with_shop(() => {
    set_switch("cart")
    set_switch("old-cart", "[]", "[1]", `{"cart":"off"}`, exclude: `["bo"]`, keep: "true")
    expect suggestion_for("cart") is none
    expect try_retirement("cart", always_on).json_at("switches") == `["old-cart"]`
  })
}

test "a kept switch that's already empty doesn't lose the prerequisite that holds it off" {
  with_three_users(() => {
    set_switch("old", "[]")
    set_switch("spare", "[]", requires: `{"old":"on"}`, keep: "true")
    expect suggested() == "[]"
    for edits in ["", `{"spare":{"kind":"cover_no_plans"}}`] {
      expect refusal(409, "switch_kept", () => try_retirement("old", always_off, edits))
          .json_at("switches")
        == `["spare"]`
    }
  })
}

test "if a constant would empty a kept switch, a prerequisite that spares it is suggested" {
  with_shop(() => {
    set_switch("payments", keep: "true")
    set_switch("cart", requires: `{"payments":"on"}`)
    set_switch("old-cart", requires: `{"cart":"off"}`, keep: "true")
    expect developer().get("/retirements").json_at("retirements.0.replacement")
      == same_as("payments")
    _ = refusal(409, "switch_kept", () => try_retirement("cart", always_on))
    expect try_retirement("cart", same_as("payments")).json_at("edited.0")
      == `{"name":"old-cart","plans":"all","groups":"all","requires":{"payments":"off"},"keep":true}`
  })
}

test "a kill switch still reaches the dependents of a switch that's retired" {
  with_three_users(() => {
    set_switch("payments", keep: "true")
    set_switch("checkout", requires: `{"payments":"on"}`)
    set_switch("one-click", pro, requires: `{"checkout":"on"}`)
    edits = `{"one-click":{"kind":"require_instead","switch":"payments","state":"on"}}`
    expect suggested() == "[{suggestion("checkout", same_as("payments"), edits)}]"
    expect refusal(409, "switch_kept", () => try_retirement("checkout", always_on))
        .json_at("switches")
      == `["payments"]`

    expect try_retirement("checkout", same_as("payments")).status() == 200
    shown = try_preview("payments", switch_json("[]", keep: "true"))
    expect shown.json_at("features")
      == `[{"name":"one-click","gains":0,"losses":2},{"name":"payments","gains":0,"losses":3}]`
  })
}

test "a switch that waits on a kept one is only retired if it covers nobody or just follows it" {
  with_three_users(() => {
    set_switch("outage", "[]", keep: "true")
    set_switch("banner", pro, requires: `{"outage":"on"}`)
    set_switch("dead", "[]", requires: `{"outage":"on"}`)
    set_switch("normal", requires: `{"outage":"off"}`)
    set_switch("both", requires: `{"normal":"on","dead":"off"}`)
    dead = suggestion("dead", always_off, `{"both":{"kind":"drop_prerequisite"}}`)
    normal = suggestion(
      "normal",
      opposite_of("outage"),
      `{"both":{"kind":"require_instead","switch":"outage","state":"off"}}`,
    )
    expect suggested() == "[{dead},{normal}]"

    for refused in [
      refusal(409, "switch_kept", () => try_retirement("banner", always_off)),
      refusal(409, "switch_kept", () => try_retirement("banner", same_as("outage"))),
      refusal(409, "switch_kept", () => try_retirement("both", always_on)),
      refusal(409, "switch_kept", () => try_retirement("both", same_as("normal"))),
    ] {
      expect refused.json_at("switches") == `["outage"]`
    }

    expect try_retirement("dead", always_off).status() == 200
    expect suggested() == "[{suggestion("both", same_as("normal"))},{normal}]"
  })
}
