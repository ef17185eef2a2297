// A switch is only suggested or retired with a replacement that gives everyone the same answer.
import keys
import server/scenarios
import ../testing/scene {
  always_off, always_on, cart_edits, check_audience, developer, features_of, opposite_of,
  place_user, pro, refusal, retire_cart, same_as, set_catalog, set_switch, suggested, suggestion,
  suggestion_for, switch_json, try_retirement, try_switch, with_five_users, with_shop,
  with_three_users,
}

with scenarios
with Keys, keys.KeyChecks = scene.fake_keys()

test "a finished rollout is suggested with its edits, and retiring it makes them" {
  with_shop(() => {
    set_switch("cart", `["free","pro","team"]`, "[1,2,3]")
    expect suggestion_for("cart") == suggestion("cart", always_on, cart_edits)

    retired = retire_cart()
    expect retired.json_at("edited.0")
      == `{"name":"old-cart","plans":[],"groups":"all","requires":{}}`
    expect retired.json_at("edited.1")
      == `{"name":"one-click","plans":"all","groups":[1],"requires":{}}`
    expect features_of("bo") == `{"old-cart":false,"one-click":true}`
    expect try_retirement("cart", always_on).status() == 404
  })
}

test "a switch that mirrors its prerequisite hands that on to its dependents" {
  with_shop(() => {
    set_switch("banner", groups: "[1]", requires: `{"old-cart":"on"}`)
    edits = `{"banner":{"kind":"require_instead","switch":"cart","state":"off"}}`
    expect suggestion_for("old-cart") == suggestion("old-cart", opposite_of("cart"), edits)
    expect try_retirement("old-cart", opposite_of("cart")).status() == 200
    expect developer().get("/switches/banner").json_at("requires") == `{"cart":"off"}`
  })
}

test "a switch that all of today's users have isn't suggested if a new user could lack it" {
  with_shop(() => {
    place_user("di", "pro", 2)
    set_switch("cart", groups: "[1,2]")
    expect developer().get("/switches/cart").int_at("audience") == 4
    expect suggestion_for("cart") is none
    _ = refusal(409, "not_replaceable", () => try_retirement("cart", always_on))
  })
}

test "a replacement has to be right for each named user, where they are at that moment" {
  with_shop(() => {
    set_switch("labs", "[]", "[]", `{"cart":"on"}`, include: `["ann"]`)
    set_switch("banner", plans: `["free"]`, requires: `{"cart":"on"}`)
    for name in ["labs", "banner"] { expect suggestion_for(name) is not none }

    place_user("ann", "pro", 1)
    expect suggestion_for("labs") is none
    _ = refusal(409, "not_replaceable", () => try_retirement("labs", always_off))

    // Banner names nobody, but follows a switch that does.
    place_user("eve", "free", 1)
    set_switch("cart", plans: `["pro"]`, include: `["eve"]`)
    expect suggestion_for("banner") is none
    _ = refusal(409, "not_replaceable", () => try_retirement("banner", always_off))
  })
}

test "a suggestion that has gone stale is refused" {
  with_shop(() => {
    set_switch("cart", plans: "[]")
    _ = refusal(409, "not_replaceable", () => try_retirement("cart", always_on))
    _ = refusal(409, "not_replaceable", () => try_retirement("cart", same_as("one-click")))
  })
}

test "a switch for included users isn't suggested until none of them has its prerequisite" {
  with_five_users(() => {
    set_switch("cart", pro, include: `["ann"]`, exclude: `["bo"]`)
    saved = try_switch("labs", switch_json("[]", "[]", `{"cart":"on"}`, `["di","ann","di"]`))
    expect saved.json_at("include") == `["ann","di"]` and not saved.contains("exclude")
    check_audience("labs", ["ann"])
    expect suggested() == "[{suggestion("old-cart", opposite_of("cart"))}]"
    _ = refusal(409, "not_replaceable", () => try_retirement("labs", always_off))

    set_switch("cart", pro)
    check_audience("cart", ["bo", "cy", "ed"])
    expect developer().get("/switches/labs").json_at("include") == `["ann","di"]`
    check_audience("labs", [])
    expect suggestion_for("labs") == suggestion("labs", always_off)
  })
}

test "a replacement promises nothing about a plan that's listed later" {
  with_three_users(() => {
    set_switch("paid", `["free","pro"]`)
    set_switch("report", groups: "[1]", requires: `{"paid":"on"}`)
    edits = `{"report":{"kind":"drop_prerequisite"}}`
    expect suggested() == "[{suggestion("paid", always_on, edits)}]"
    expect try_retirement("paid", always_on, edits).status() == 200

    set_catalog(`["free","pro","team"]`, "[1,2]")
    place_user("di", "team", 1)
    expect features_of("di") == `{"report":true}`
  })
}
