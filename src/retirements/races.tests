// A retirement happens whole or not at all, whatever else is sent meanwhile and whatever fails.
import keys
import tasks
import server/scenarios
import ../testing/scene {
  always_off, always_on, app, developer, pro, retire_cart, set_switch, switch_json, try_retirement,
  try_switch, with_shop, with_three_users,
}

with scenarios
with Keys, keys.KeyChecks = scene.fake_keys()

test "a switch that's marked as kept during a retirement ends up as it was sent" {
  set_time_limit(120s)
  (name, requires) = each(("cart", `{}`), ("old-cart", `{"cart":"off"}`))
  with_shop(() => {
    scenarios.set_peer("sql", :slow(10ms))
    var outcomes = Set<Int>()
    for step in 0..10 {
      set_switch("cart")
      set_switch("old-cart", requires: `{"cart":"off"}`)
      statuses = tasks.map_index(2, at => {
        _ = tasks.sleep(if at == 0 { 150ms } else { 40ms * step })
        if at == 0 { return retire_cart().status() }
        try_switch(name, switch_json(requires: requires, keep: "true")).status()
      })

      outcomes.add(statuses[0])
      if name == "old-cart" and statuses[0] == 200 {
        expect statuses[1] == 422  // Its prerequisite was gone by then.
      } else {
        now = developer().get("/switches/{name}")
        expect statuses[1] == 200 and now.json_at("keep") == "true"
        expect now.json_at("plans") == `"all"` and now.json_at("requires") == requires
      }
    }

    expect outcomes == Set.of([200, 409])
  })
}

test "a switch that comes to require one as it's retired is either edited or refused" {
  with_shop(() => {
    set_switch("cart")
    expect developer().delete("/switches/old-cart").status() == 204
    delays = each([0s, 0s], [1s, 0s], [0s, 1s])
    statuses = tasks.map_index(2, at => {
      _ = tasks.sleep(delays[at])
      if at == 1 {
        return try_switch("legacy", switch_json(requires: `{"cart":"on"}`)).status()
      }

      try_retirement("cart", always_on).status()
    })

    told = app().get("/users/ann/features/legacy")
    expect statuses[0] == 200
    if statuses[1] == 200 {
      expect told.body == `{"on":true}`
    } else {
      expect statuses[1] == 422 and told.status() == 404
    }
  })
}

test "a switch that's added during a retirement is never emptied" {
  set_time_limit(120s)
  edits = each("", `{}`)
  with_three_users(() => {
    scenarios.set_peer("sql", :slow(10ms))
    var outcomes = Set<Int>()
    for step in 0..10 {
      _ = developer().delete("/switches/b")
      set_switch("a", "[]")
      statuses = tasks.map_index(2, at => {
        _ = tasks.sleep(if at == 0 { 150ms } else { 40ms * step })
        if at == 0 { return try_retirement("a", always_off, edits).status() }
        try_switch("b", switch_json(pro, requires: `{"a":"on"}`)).status()
      })

      outcomes.add(statuses[0])
      expect statuses == [200, 422] or statuses == [409, 200]
      if statuses[1] == 200 {
        expect developer().get("/switches/b").json_at("plans") == pro
      }
    }

    expect outcomes == Set.of([200, 409])
  })
}

// Bo would get old-cart if the switches were read before the commit, and the prerequisites after.
test "whoever asks during a retirement sees all of it or none" {
  set_time_limit(120s)
  path = each("/users/bo/features", "/switches")
  with_shop(() => {
    set_switch("cart")
    before = developer().get(path).body

    // Requests begin more often than a statement takes, so the commit falls in the midst of some.
    scenarios.set_peer("sql", :slow(10ms))
    var replies = tasks.map_index(60, at => {
      _ = tasks.sleep(5ms * at)
      if at == 10 { retire_cart() } else { developer().get(path) }
    })

    expect replies.remove(10).status() == 200
    expect Set.of(replies.map(reply => reply.body)) == Set.of([before, developer().get(path).body])
  })
}

test "a retirement is saved whole or not at all, whatever fails" {
  set_time_limit(5m)
  with_shop(() => {
    set_switch("cart")
    before = developer().get("/switches").json_at("switches")
    reply = simulate(() => retire_cart())
    expect scenarios.becomes_true(5m, () => developer().get("/switches").end is :status(200))

    old_cart = `{"name":"old-cart","plans":[],"groups":"all","requires":{},"audience":0}`
    one_click = `{"name":"one-click","plans":"all","groups":[1],"requires":{},"audience":2}`
    now = developer().get("/switches").json_at("switches")
    expect now == "[{old_cart},{one_click}]" or (now == before and reply.end is not :status(200))
  })
}
