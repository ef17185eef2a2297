import keys
import server/scenarios
import ./testing/scene {
  app, check_audience, developer, place_user, pro, set_switch, switch_json, try_preview, try_switch,
  with_five_users, with_shop, with_three_users,
}

with scenarios
with Keys, keys.KeyChecks = scene.fake_keys()

test "a preview follows an edit through the switches that depend on it, and saves nothing" {
  with_shop(() => {
    before = developer().get("/switches").body
    shown = try_preview("cart", switch_json(`["free","pro"]`, "[1,2]"))
    expect shown.json_at("features.0") == `{"name":"cart","gains":1,"losses":1}`
    expect shown.json_at("features.1") == `{"name":"old-cart","gains":1,"losses":1}`
    expect shown.json_at("features.2") == `{"name":"one-click","gains":1,"losses":0}`
    expect shown.int_at("users.items.size") == 2
    expect shown.json_at("users.items.0")
      == `{"id":"ann","plan":"free","group":1,"gains":["cart","one-click"],"loses":["old-cart"]}`
    expect shown.json_at("users.items.1")
      == `{"id":"cy","plan":"team","group":2,"gains":["old-cart"],"loses":["cart"]}`
    expect developer().get("/switches").body == before
  })
}

test "an edit that reaches no user has an empty preview" {
  with_shop(() => {
    expect try_preview("one-click", switch_json(`["pro"]`, "[1]")).body
      == `{"features":[],"users":{"items":[]}}`
  })
}

test "a new switch's preview lists its audience, in pages" {
  with_shop(() => {
    body = switch_json(requires: `{"cart":"on"}`)
    first = try_preview("coupons", body, "?limit=1")
    expect first.json_at("features") == `[{"name":"coupons","gains":2,"losses":0}]`
    expect first.text_at("users.items.0.id") == "bo"
    last = try_preview("coupons", body, "?after={first.text_at("users.next")}")
    expect last.int_at("users.items.size") == 1 and last.text_at("users.items.0.id") == "cy"
  })
}

test "each page of a preview is worked out afresh, and nothing is reserved" {
  with_three_users(() => {
    first = try_preview("new", switch_json(pro), "?limit=1")
    expect first.json_at("features") == `[{"name":"new","gains":2,"losses":0}]`
    expect first.json_at("users.items")
      == `[{"id":"bo","plan":"pro","group":1,"gains":["new"],"loses":[]}]`

    place_user("cy", "free", 2)
    last = try_preview("new", switch_json(pro), "?limit=1&after={first.text_at("users.next")}")
    expect last.body == `{"features":[{"name":"new","gains":1,"losses":0}],"users":{"items":[]}}`
    expect developer().get("/switches/new").status() == 404
  })
}

test "a preview is refused as its edit would be" {
  with_shop(() => {
    circle = try_preview("cart", switch_json(requires: `{"old-cart":"off"}`))
    expect circle.status() == 409 and circle.json_at("circle") == `["cart","old-cart","cart"]`
    expect app().post("/switches/cart/preview", switch_json()).status() == 403
  })
}

test "a preview follows the users whom an edit starts to name, stops naming and still names" {
  with_shop(() => {
    for id in ["eve", "fay", "gus"] { place_user(id, "free", 1) }
    set_switch("labs", plans: "[]", include: `["ann","eve"]`)
    shown = try_preview("labs", switch_json(plans: "[]", include: `["eve","fay"]`))
    expect shown.json_at("features") == `[{"name":"labs","gains":1,"losses":1}]`
    expect shown.int_at("users.items.size") == 2
    expect shown.json_at("users.items.0")
      == `{"id":"ann","plan":"free","group":1,"gains":[],"loses":["labs"]}`
    expect shown.json_at("users.items.1")
      == `{"id":"fay","plan":"free","group":1,"gains":["labs"],"loses":[]}`

    // The rest of their plan and group gain it, and those who already have it aren't listed.
    wider = try_preview("labs", switch_json(plans: `["free"]`, exclude: `["fay"]`))
    expect wider.json_at("features") == `[{"name":"labs","gains":1,"losses":0}]`
    expect wider.int_at("users.items.size") == 1 and wider.text_at("users.items.0.id") == "gus"
  })
}

test "including one user and excluding another changes the audiences as its preview showed" {
  with_five_users(() => {
    body = switch_json(pro, include: `["ann"]`, exclude: `["bo"]`)
    shown = try_preview("cart", body)
    expect shown.int_at("features.size") == 3 and shown.int_at("users.items.size") == 2
    for at, name in ["cart", "old-cart", "one-click"] {
      expect shown.json_at("features.{at}") == "\{\"name\":\"{name}\",\"gains\":1,\"losses\":1}"
    }

    expect shown.json_at("users.items.0")
      == `{"id":"ann","plan":"free","group":1,"gains":["cart","one-click"],"loses":["old-cart"]}`
    expect shown.json_at("users.items.1")
      == `{"id":"bo","plan":"pro","group":1,"gains":["old-cart"],"loses":["cart","one-click"]}`

    expect try_switch("cart", body).status() == 200
    check_audience("cart", ["ann", "cy", "ed"])
    check_audience("one-click", ["ann", "ed"])
    check_audience("old-cart", ["bo", "di"])
  })
}

test "marking a switch as kept has an empty preview" {
  with_shop(() => {
    set_switch("cart")
    expect try_preview("cart", switch_json(keep: "true")).body
      == `{"features":[],"users":{"items":[]}}`
  })
}
