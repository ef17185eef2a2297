// What a retirement's edits do to the switches that are left, and when a request has to show them.
import keys
import server/scenarios
import ../testing/scene {
  always_off, always_on, check_audience, developer, features_of, pro, refusal, retire_cart,
  set_switch, suggested, suggestion, suggestion_for, try_retirement, with_five_users, with_shop,
  with_three_users,
}

with scenarios
with Keys, keys.KeyChecks = scene.fake_keys()

test "only a switch that's left with no plans loses its included users" {
  with_shop(() => {
    set_switch("cart", include: `["di"]`)
    set_switch("old-cart", "[]", "[]", `{"cart":"off"}`, `["ann"]`, `["bo"]`)
    set_switch("one-click", "[]", "[]", `{"cart":"on"}`, `["ann"]`, `["bo"]`)
    retired = retire_cart()
    expect retired.json_at("edited.0")
      == `{"name":"old-cart","plans":[],"groups":[],"requires":{},"exclude":["bo"]}`
    expect retired.json_at("edited.1")
      == `{"name":"one-click","plans":[],"groups":[],"requires":{},"include":["ann"],"exclude":["bo"]}`
    expect features_of("ann") == `{"old-cart":false,"one-click":true}`
  })
}

test "a switch that's emptied stays off, even for a user whom it included" {
  with_five_users(() => {
    set_switch("search")
    set_switch(
      "old-search",
      pro,
      requires: `{"search":"off"}`,
      include: `["ann"]`,
      exclude: `["bo"]`,
    )
    check_audience("old-search", [])
    edits = `{"old-search":{"kind":"cover_no_plans"}}`
    expect suggestion_for("search") == suggestion("search", always_on, edits)

    expect try_retirement("search", always_on, edits).status() == 200
    expect developer().get("/switches/old-search").body
      == `{"name":"old-search","plans":[],"groups":"all","requires":{},"exclude":["bo"],"audience":0}`
    check_audience("old-search", [])
  })
}

test "a switch that was added since the suggestion isn't emptied until the request shows that" {
  with_three_users(() => {
    set_switch("a", "[]")
    expect suggested() == "[{suggestion("a", always_off)}]"
    set_switch("b", pro, requires: `{"a":"on"}`, include: `["ann"]`)

    present = `{"b":{"kind":"cover_no_plans"}}`
    for edits in ["", `{}`] {
      expect refusal(409, "edits_differ", () => try_retirement("a", always_off, edits))
          .json_at("edits")
        == present
    }

    expect try_retirement("a", always_off, "null").status() == 400
    expect try_retirement("a", always_off, present).status() == 200
    expect developer().get("/switches/b").body
      == `{"name":"b","plans":[],"groups":"all","requires":{},"audience":0}`
  })
}

test "a request has to show that a switch is emptied, even if it's already empty" {
  with_three_users(() => {
    set_switch("a", "[]")
    set_switch("b", "[]", requires: `{"a":"on"}`)
    edits = `{"b":{"kind":"cover_no_plans"}}`
    refused = refusal(409, "edits_differ", () => try_retirement("a", always_off))
    expect refused.json_at("edits") == edits

    expect try_retirement("a", always_off, edits).status() == 200
    expect developer().get("/switches/b").body
      == `{"name":"b","plans":[],"groups":"all","requires":{},"audience":0}`
  })
}

test "edits that are malformed get 400, and change nothing" {
  with_three_users(() => {
    set_switch("a")
    set_switch("b", requires: `{"a":"on"}`)
    for edits in [
      "[]",
      `""`,
      `[["b",{"kind":"drop_prerequisite"}]]`,
      `{"b":null}`,
      `{"b":{}}`,
      `{"b":"drop_prerequisite"}`,
      `{"b":{"kind":"drop"}}`,
      `{"b":{"kind":"drop_prerequisite","switch":"a"}}`,
      `{"b":{"kind":"require_instead","switch":"a"}}`,
      `{"b":{"kind":"require_instead","switch":"a","state":true}}`,
      `{"b c":{"kind":"drop_prerequisite"}}`,
      `{"b":{"kind":"cover_no_plans"},"b":{"kind":"drop_prerequisite"}}`,
    ] {
      expect try_retirement("a", always_on, edits).status() == 400
    }

    expect developer().get("/switches/b").json_at("requires") == `{"a":"on"}`
  })
}

test "a retirement's body may be up to 1 MiB" {
  with_three_users(() => {
    set_switch("a")
    body = "\{\"replacement\":{always_on}}"
    expect developer().post("/switches/a/retire", body.pad_end(1_048_577)).status() == 413
    expect developer().post("/switches/a/retire", body.pad_end(1_048_576)).status() == 200
  })
}
