import json
import keys
import tasks
import server/scenarios { Reply }
import ./testing/scene {
  check_audience, developer, features_of, place_user, pro, refusal, set_catalog, set_switch,
  switch_json, try_preview, try_switch, with_catalog, with_shop, with_three_users,
}

with scenarios
with Keys, keys.KeyChecks = scene.fake_keys()

test "a switch reads back as it was last written" {
  with_catalog(() => {
    for name in ["a", "b"] { set_switch(name) }
    set_switch("c", `["team","pro"]`, `[]`, `{"a":"on"}`)
    expect developer().get("/switches/c").contains(`"plans":["pro","team"],"groups":[]`)
    set_switch("c", `"all"`, `[3,1,3]`, `{"b":"off"}`)
    expect developer()
      .get("/switches/c")
      .contains(`"plans":"all","groups":[1,3],"requires":{"b":"off"}`)
    expect developer().get("/switches/d").text_at("error") == "unknown_switch"
  })
}

test "one edit can keep, flip, drop and add prerequisites, and leaves other switches' alone" {
  with_catalog(() => {
    for name in ["a", "b", "c", "d"] { set_switch(name) }
    (before, after) = (`{"a":"on","b":"on","c":"off"}`, `{"a":"on","b":"off","d":"on"}`)
    for name in ["edited", "other"] { set_switch(name, requires: before) }
    set_switch("edited", requires: after)
    expect developer().get("/switches/edited").json_at("requires") == after
    expect developer().get("/switches/other").json_at("requires") == before
  })
}

test "a switch has to say whom it covers, and can only name what exists" {
  with_catalog(() => {
    expect try_switch("a", `{"groups":"all","requires":{}}`).status() == 400
    expect try_switch("a", switch_json(plans: "null")).status() == 400
    expect try_switch("a", switch_json(plans: `"pro"`)).status() == 400
    expect try_switch("a", switch_json(requires: `{"b":"on","b":"off"}`)).status() == 400
    expect try_switch("a", switch_json(plans: `["por"]`)).text_at("error") == "unknown_plan"
    expect try_switch("a", switch_json(groups: "[4]")).text_at("error") == "unknown_group"
    expect try_switch("a", switch_json(requires: `{"b":"on"}`)).json_at("switches") == `["b"]`
    expect developer().get("/switches/a").status() == 404
  })
}

test "case matters in the name of a switch or a plan" {
  with_three_users(() => {
    set_switch("Cart", pro)
    set_switch("cart", `["free"]`)
    expect features_of("ann") == `{"Cart":false,"cart":true}`
    _ = refusal(404, "unknown_switch", () => developer().get("/switches/CART"))
    refused = refusal(422, "unknown_plan", () => try_switch("a", switch_json(`["Pro"]`)))
    expect refused.json_at("plans") == `["Pro"]`
  })
}

test "a plan that's named all is just one plan" {
  with_three_users(() => {
    set_catalog(`["free","pro","all"]`, "[1,2]")
    place_user("di", "all", 1)
    set_switch("x", `["all"]`)
    set_switch("y", `"all"`)
    expect developer().get("/switches/x").json_at("plans") == `["all"]`
    check_audience("x", ["di"])
    check_audience("y", ["ann", "bo", "cy", "di"])
  })
}

test "a circle is refused and shown" {
  with_catalog(() => {
    set_switch("a")
    set_switch("b", requires: `{"a":"on"}`)
    set_switch("c", requires: `{"b":"off"}`)
    refused = try_switch("a", switch_json(requires: `{"c":"on"}`))
    expect refused.status() == 409 and refused.json_at("circle") == `["a","c","b","a"]`
    expect developer().get("/switches/a").json_at("requires") == `{}`
    expect try_switch("d", switch_json(requires: `{"d":"off"}`)).json_at("circle") == `["d","d"]`
  })
}

test "edits that are made at once can't close a circle between them" {
  with_catalog(() => {
    names = ["a", "b", "c"]
    for name in names { set_switch(name) }
    statuses = tasks.map_index(3, at => {
      try_switch(names[at], switch_json(requires: "\{\"{names[(at + 1) % 3]}\":\"on\"}")).status()
    })

    expect statuses.sorted() == [200, 200, 409]
  })
}

test "nothing that a switch names can be removed" {
  with_catalog(() => {
    set_switch("a")
    set_switch("b", `["pro"]`, "[2]", `{"a":"off"}`)
    expect developer().put("/plans", `{"plans":["free"]}`).json_at("plans") == `["pro"]`
    expect developer().put("/groups", `{"groups":[1]}`).json_at("groups") == "[2]"
    in_use = developer().delete("/switches/a")
    expect in_use.status() == 409 and in_use.json_at("switches") == `["b"]`
    expect ["b", "a", "a"].map(name => developer().delete("/switches/{name}").status())
      == [204, 204, 404]
  })
}

test "a plan can't be dropped just as a switch comes to name it" {
  with_catalog(() => {
    statuses = tasks.map_index(2, at => {
      if at == 0 {
        return try_switch("a", switch_json(plans: `["team"]`)).status()
      }

      developer().put("/plans", `{"plans":["free"]}`).status()
    })

    expect statuses == [200, 409] or statuses == [422, 200]
  })
}

// What a switch that covers all and requires nothing shows of its lists, as JSON members.
fn lists_of(name: Str) -> Text {
  (_, rest) = developer().get("/switches/{name}").body.cut_text(`"requires":{}`)
  (lists, _) = (rest else panic("it has prerequisites")).cut_text(`,"audience"`)
  lists.trim_prefix(",")
}

test "a switch's lists are replaced whole, and shown sorted, without repeats or empty ones" {
  with_shop(() => {
    for id in ["Zed", "%C3%A9"] { place_user(id, "free", 1) }
    set_switch("other", include: `["ann"]`, exclude: `["bo"]`)
    saved = try_switch("a", switch_json(include: `["é","di","ann","Zed","di"]`, exclude: "[]"))
    expect saved.body
      == `{"name":"a","plans":"all","groups":"all","requires":{},"include":["Zed","ann","di","é"]}`
    expect lists_of("a") == `"include":["Zed","ann","di","é"]`

    set_switch("a", include: `["di"]`, exclude: `["bo","ann"]`)
    expect lists_of("a") == `"include":["di"],"exclude":["ann","bo"]`
    set_switch("a")
    expect lists_of("a") == ""
    expect lists_of("other") == `"include":["ann"],"exclude":["bo"]`
  })
}

// Returns the reply to a PUT of the shop's cart, which a preview has to get too.
fn preview_and_put(body: Str) -> Reply {
  (shown, reply) = (try_preview("cart", body), try_switch("cart", body))
  expect shown.status() == reply.status() and shown.body == reply.body
  reply
}

test "a switch can only name users who exist, each in one list" {
  with_shop(() => {
    for (include, exclude, code, at_fault) in [
      (`["zed","ann","yan"]`, "", "unknown_user", `["yan","zed"]`),
      (`["zed","ann","yan"]`, `["xi","bo"]`, "unknown_user", `["xi","yan","zed"]`),
      (`["ann"]`, `["ann"]`, "included_and_excluded", `["ann"]`),
      (`["di","bo","ann"]`, `["cy","di","ann"]`, "included_and_excluded", `["ann","di"]`),
    ] {
      body = switch_json(include: include, exclude: exclude)
      expect refusal(422, code, () => preview_and_put(body)).json_at("users") == at_fault
    }

    for malformed in [`[""]`, `["a/b"]`, `[".."]`, `["\ufffd"]`, "[1]", `"all"`, "null"] {
      _ = refusal(400, "bad_request", () => preview_and_put(switch_json(include: malformed)))
      _ = refusal(400, "bad_request", () => preview_and_put(switch_json(exclude: malformed)))
    }
  })
}

test "a switch can name 50 users in its two lists together" {
  with_shop(() => {
    ids = List.filled_by(51, at => "u{at}")
    for id in ids { place_user(id, "free", 1) }
    exclude = json.encode(ids[26..] + ids[26..])
    set_switch("cart", include: json.encode(ids[..25] + ids[..25]), exclude: exclude)
    body = switch_json(include: json.encode(copy ids[..26]), exclude: exclude)
    _ = refusal(422, "too_many_users", () => preview_and_put(body))
  })
}

test "a user stays on their lists when they're moved, and leaves them all when they're deleted" {
  with_shop(() => {
    set_switch("a", include: `["ann","bo"]`)
    set_switch("b", exclude: `["ann"]`)
    place_user("ann", "pro", 2)
    expect lists_of("a") == `"include":["ann","bo"]` and lists_of("b") == `"exclude":["ann"]`

    expect developer().delete("/users/ann").status() == 204
    place_user("ann", "pro", 2)
    expect lists_of("a") == `"include":["bo"]` and lists_of("b") == ""
    expect developer().delete("/switches/a").status() == 204
    set_switch("a")
    expect lists_of("a") == "" and developer().get("/users/bo").status() == 200
  })
}

test "a user who's deleted just as a switch comes to name them ends up on no list" {
  set_time_limit(120s)
  delay = 10ms * each(0..12)
  with_shop(() => {
    set_switch("a")
    scenarios.set_peer("sql", :slow(10ms))
    replies = tasks.map_index(2, at => {
      _ = tasks.sleep(if at == 0 { 20ms } else { delay })
      if at == 0 { return try_switch("a", switch_json(include: `["ann"]`)) }

      developer().delete("/users/ann")
    })

    expect replies[0].status() == 200 or replies[0].text_at("error") == "unknown_user"
    expect replies[1].status() == 204
    place_user("ann", "free", 1)
    expect lists_of("a") == ""
  })
}

test "50 of the longest ids fit in an edit, even if the client escapes every character" {
  with_shop(() => {
    ids = List.filled_by(50, at => "{at}".pad_start(255, '<'))
    for id in ids { place_user(id.percent_encode(), "free", 1) }
    body = switch_json(include: json.encode(ids).replace("<", `\u003c`))
    expect try_preview("labs", body).status() == 200
    expect try_switch("labs", body).int_at("include.size") == 50
  })
}

test "the body of a PUT or a preview may be up to 128 KiB" {
  with_three_users(() => {
    set_switch("a")
    for (size, status) in [(131_073, 413), (131_072, 200)] {
      body = switch_json().pad_end(size)
      expect try_preview("a", body).status() == status
      expect try_switch("a", body).status() == status
    }
  })
}

test "a switch is shown as kept until a PUT says false, or leaves that out" {
  with_shop(() => {
    expect try_switch("cart", switch_json(keep: "true")).body
      == `{"name":"cart","plans":"all","groups":"all","requires":{},"keep":true}`
    shown = `{"name":"cart","plans":"all","groups":"all","requires":{},"keep":true,"audience":4}`
    expect developer().get("/switches/cart").body == shown
    expect developer().get("/switches").json_at("switches.0") == shown
    expect not developer().get("/switches/one-click").body.contains("keep")

    expect try_switch("cart", switch_json(keep: each("false", ""))).body
      == `{"name":"cart","plans":"all","groups":"all","requires":{}}`
    expect not developer().get("/switches").body.contains("keep")
  })
}

test "keep has to be true or false" {
  with_shop(() => {
    set_switch("cart", keep: "true")
    for keep in ["null", "1", "0", `"yes"`, `"true"`, `""`, "[]", `{}`] {
      _ = refusal(400, "bad_request", () => preview_and_put(switch_json(keep: keep)))
    }
  })
}

test "a kept switch can be edited and deleted, and loses a user who is deleted" {
  with_shop(() => {
    set_switch("notice", keep: "true")
    set_switch("notice", "[]", include: `["ann","bo"]`, exclude: `["cy"]`, keep: "true")
    for id in ["ann", "cy"] { expect developer().delete("/users/{id}").status() == 204 }

    expect developer().get("/switches/notice").body
      == `{"name":"notice","plans":[],"groups":"all","requires":{},"include":["bo"],"keep":true,"audience":1}`
    expect developer().delete("/switches/notice").status() == 204
  })
}

test "a kept switch can't be deleted while another requires it" {
  with_shop(() => {
    set_switch("cart", keep: "true")
    refused = refusal(409, "switch_in_use", () => developer().delete("/switches/cart"))
    expect refused.json_at("switches") == `["old-cart","one-click"]`
  })
}
