import keys
import tasks
import server/scenarios { Reply }
import ./testing/scene {
  always_off, always_on, app, developer, features_of, opposite_of, place_user, refusal, same_as,
  set_switch, suggestion, suggestion_for, switch_json, try_retirement, try_switch, with_shop,
}

with scenarios
with Keys, keys.KeyChecks = scene.fake_keys()

const cart_edits: Str =
  `{"old-cart":{"kind":"cover_no_plans"},"one-click":{"kind":"drop_prerequisite"}}`

// Retires the shop's cart once it's on for everyone, which empties old-cart.
fn retire_cart() -> Reply { try_retirement("cart", always_on, cart_edits) }

test "a finished rollout is suggested with its edits, and retiring it makes them" {
  with_shop(() => {
    set_switch("cart", `["free","pro","team"]`, "[1,2,3]")
    expect suggestion_for("cart") == suggestion("cart", always_on, cart_edits)

    retired = retire_cart()
    expect retired.json_at("edited.0")
      == `{"name":"old-cart","plans":[],"groups":"all","requires":{}}`
    expect retired.json_at("edited.1")
      == `{"name":"one-click","plans":"all","groups":[1],"requires":{}}`
    expect features_of("bo") == `{"old-cart":false,"one-click":true}`
    expect try_retirement("cart", always_on).status() == 404
  })
}

test "a switch that mirrors its prerequisite hands that on to its dependents" {
  with_shop(() => {
    set_switch("banner", groups: "[1]", requires: `{"old-cart":"on"}`)
    edits = `{"banner":{"kind":"require_instead","switch":"cart","state":"off"}}`
    expect suggestion_for("old-cart") == suggestion("old-cart", opposite_of("cart"), edits)
    expect try_retirement("old-cart", opposite_of("cart")).status() == 200
    expect developer().get("/switches/banner").json_at("requires") == `{"cart":"off"}`
  })
}

test "a switch that all of today's users have isn't suggested if a new user could lack it" {
  with_shop(() => {
    place_user("di", "pro", 2)
    set_switch("cart", groups: "[1,2]")
    expect developer().get("/switches/cart").int_at("audience") == 4
    expect suggestion_for("cart") is none
    _ = refusal(409, "not_replaceable", () => try_retirement("cart", always_on))
  })
}

test "a replacement has to be right for each named user, where they are at that moment" {
  with_shop(() => {
    set_switch("labs", "[]", "[]", `{"cart":"on"}`, include: `["ann"]`)
    set_switch("banner", plans: `["free"]`, requires: `{"cart":"on"}`)
    for name in ["labs", "banner"] { expect suggestion_for(name) is not none }

    place_user("ann", "pro", 1)
    expect suggestion_for("labs") is none
    _ = refusal(409, "not_replaceable", () => try_retirement("labs", always_off))

    // Banner names nobody, but follows a switch that does.
    place_user("eve", "free", 1)
    set_switch("cart", plans: `["pro"]`, include: `["eve"]`)
    expect suggestion_for("banner") is none
    _ = refusal(409, "not_replaceable", () => try_retirement("banner", always_off))
  })
}

test "only a switch that's left with no plans loses its included users" {
  with_shop(() => {
    set_switch("cart", include: `["di"]`)
    set_switch("old-cart", "[]", "[]", `{"cart":"off"}`, `["ann"]`, `["bo"]`)
    set_switch("one-click", "[]", "[]", `{"cart":"on"}`, `["ann"]`, `["bo"]`)
    retired = retire_cart()
    expect retired.json_at("edited.0")
      == `{"name":"old-cart","plans":[],"groups":[],"requires":{},"exclude":["bo"]}`
    expect retired.json_at("edited.1")
      == `{"name":"one-click","plans":[],"groups":[],"requires":{},"include":["ann"],"exclude":["bo"]}`
    expect features_of("ann") == `{"old-cart":false,"one-click":true}`
  })
}

test "a suggestion that has gone stale is refused" {
  with_shop(() => {
    set_switch("cart", plans: "[]")
    _ = refusal(409, "not_replaceable", () => try_retirement("cart", always_on))
    _ = refusal(409, "not_replaceable", () => try_retirement("cart", same_as("one-click")))
  })
}

test "a kept switch isn't suggested, and is refused whatever the replacement" {
  with_shop(() => {
    set_switch("cart", keep: "true")
    expect suggestion_for("cart") is none
    for replacement in [always_on, always_off, same_as("gone")] {
      _ = refusal(409, "switch_kept", () => try_retirement("cart", replacement))
    }
  })
}

test "a retirement that would empty kept switches isn't suggested, and its refusal lists them" {
  with_shop(() => {
    set_switch("cart")
    set_switch("testers", "[]", requires: `{"cart":"off"}`, include: `["ann"]`, keep: "true")
    set_switch("notice", `["pro"]`, requires: `{"cart":"off"}`, keep: "true")
    set_switch("one-click", requires: `{"cart":"on"}`, keep: "true")
    expect suggestion_for("cart") is none

    refused = refusal(409, "switch_kept", () => try_retirement("cart", always_on))
    expect refused.json_at("switches") == `["notice","testers"]`
    _ = refusal(409, "not_replaceable", () => try_retirement("cart", always_off))
  })
}

test "a kept switch is in the way even with no plans or included users to lose" {
  with_shop(() => {
    set_switch("cart")
    set_switch("old-cart", "[]", "[1]", `{"cart":"off"}`, exclude: `["bo"]`, keep: "true")
    expect suggestion_for("cart") is none
    expect try_retirement("cart", always_on).json_at("switches") == `["old-cart"]`
  })
}

test "if a constant would empty a kept switch, a prerequisite that spares it is suggested" {
  with_shop(() => {
    set_switch("payments", keep: "true")
    set_switch("cart", requires: `{"payments":"on"}`)
    set_switch("old-cart", requires: `{"cart":"off"}`, keep: "true")
    expect developer().get("/retirements").json_at("retirements.0.replacement")
      == same_as("payments")
    _ = refusal(409, "switch_kept", () => try_retirement("cart", always_on))
    expect try_retirement("cart", same_as("payments")).json_at("edited.0")
      == `{"name":"old-cart","plans":"all","groups":"all","requires":{"payments":"off"},"keep":true}`
  })
}

test "a switch that's marked as kept during a retirement ends up as it was sent" {
  set_time_limit(120s)
  (name, requires) = each(("cart", `{}`), ("old-cart", `{"cart":"off"}`))
  with_shop(() => {
    scenarios.set_peer("sql", :slow(10ms))
    var outcomes = Set<Int>()
    for step in 0..10 {
      set_switch("cart")
      set_switch("old-cart", requires: `{"cart":"off"}`)
      statuses = tasks.map_index(2, at => {
        _ = tasks.sleep(if at == 0 { 150ms } else { 40ms * step })
        if at == 0 { return retire_cart().status() }
        try_switch(name, switch_json(requires: requires, keep: "true")).status()
      })

      outcomes.add(statuses[0])
      if name == "old-cart" and statuses[0] == 200 {
        expect statuses[1] == 422  // Its prerequisite was gone by then.
      } else {
        now = developer().get("/switches/{name}")
        expect statuses[1] == 200 and now.json_at("keep") == "true"
        expect now.json_at("plans") == `"all"` and now.json_at("requires") == requires
      }
    }

    expect outcomes == Set.of([200, 409])
  })
}

test "a switch that comes to require one as it's retired is either edited or refused" {
  with_shop(() => {
    set_switch("cart")
    expect developer().delete("/switches/old-cart").status() == 204
    delays = each([0s, 0s], [1s, 0s], [0s, 1s])
    statuses = tasks.map_index(2, at => {
      _ = tasks.sleep(delays[at])
      if at == 1 {
        return try_switch("legacy", switch_json(requires: `{"cart":"on"}`)).status()
      }

      try_retirement("cart", always_on).status()
    })

    told = app().get("/users/ann/features/legacy")
    expect statuses[0] == 200
    if statuses[1] == 200 {
      expect told.body == `{"on":true}`
    } else {
      expect statuses[1] == 422 and told.status() == 404
    }
  })
}

// Bo would get old-cart if the switches were read before the commit, and the prerequisites after.
test "whoever asks during a retirement sees all of it or none" {
  set_time_limit(120s)
  path = each("/users/bo/features", "/switches")
  with_shop(() => {
    set_switch("cart")
    before = developer().get(path).body

    // Requests begin more often than a statement takes, so the commit falls in the midst of some.
    scenarios.set_peer("sql", :slow(10ms))
    var replies = tasks.map_index(60, at => {
      _ = tasks.sleep(5ms * at)
      if at == 10 { retire_cart() } else { developer().get(path) }
    })

    expect replies.remove(10).status() == 200
    expect Set.of(replies.map(reply => reply.body)) == Set.of([before, developer().get(path).body])
  })
}

test "a retirement is saved whole or not at all, whatever fails" {
  set_time_limit(5m)
  with_shop(() => {
    set_switch("cart")
    before = developer().get("/switches").json_at("switches")
    reply = simulate(() => retire_cart())
    expect scenarios.becomes_true(5m, () => developer().get("/switches").end is :status(200))

    old_cart = `{"name":"old-cart","plans":[],"groups":"all","requires":{},"audience":0}`
    one_click = `{"name":"one-click","plans":"all","groups":[1],"requires":{},"audience":2}`
    now = developer().get("/switches").json_at("switches")
    expect now == "[{old_cart},{one_click}]" or (now == before and reply.end is not :status(200))
  })
}
