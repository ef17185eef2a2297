import json
import keys
import server/scenarios
import ./core/names { UserId }
import ./testing/scene {
  app, check_audience, developer, ids_at, place_user, set_switch, with_catalog, with_shop,
}

with scenarios
with Keys, keys.KeyChecks = scene.fake_keys()

fn counts() -> List<(Text, Int)> {
  listed = developer().get("/switches")
  List.filled_by(listed.int_at("switches.size"), at => {
    (listed.text_at("switches.{at}.name"), listed.int_at("switches.{at}.audience"))
  })
}

test "an audience follows prerequisites, and counts each user once" {
  with_shop(() => {
    expect counts() == [("cart", 2), ("old-cart", 2), ("one-click", 1)]
    for id in ["eve", "fay"] { place_user(id, "pro", 1) }
    expect counts() == [("cart", 4), ("old-cart", 2), ("one-click", 3)]
    set_switch("cart", plans: "[]")
    expect counts() == [("cart", 0), ("old-cart", 6), ("one-click", 0)]
    expect developer().get("/switches/old-cart").int_at("audience") == 6
    expect developer().get("/switches/cart/audience").json_at("items") == "[]"
  })
}

test "the developer can page through an audience" {
  with_shop(() => {
    first = developer().get("/switches/old-cart/audience?limit=1")
    expect first.json_at("items") == `[{"id":"ann","plan":"free","group":1}]`
    last = developer().get("/switches/old-cart/audience?after={first.text_at("next")}")
    expect last.body == `{"items":[{"id":"di","plan":"pro","group":3}]}`
    expect developer().get("/switches/none/audience").status() == 404
    expect app().get("/switches/old-cart/audience").status() == 403
  })
}

test "a named user is counted and listed apart from the others in their plan and group" {
  with_shop(() => {
    place_user("eve", "free", 1)
    place_user("fay", "pro", 1)
    set_switch("cart", `["pro","team"]`, "[1,2]", include: `["ann","cy"]`, exclude: `["bo","di"]`)
    set_switch("labs", plans: "[]", include: `["ann","bo"]`)
    expect counts() == [("cart", 3), ("labs", 2), ("old-cart", 3), ("one-click", 2)]
    check_audience("cart", ["ann", "cy", "fay"])
    check_audience("old-cart", ["bo", "di", "eve"])
    check_audience("one-click", ["ann", "fay"])

    place_user("ann", "team", 3)
    expect counts() == [("cart", 3), ("labs", 2), ("old-cart", 3), ("one-click", 1)]
    check_audience("one-click", ["fay"])
  })
}

// Lists of ids go to and from the database as arrays, which give some of these a meaning.
test "a user can be named whatever their id" (drawn: [UserId; 4]) {
  set_time_limit(120s)
  odd: List<UserId> = ["NULL", "a,b", `{"}`, `\`, " a "]
  ids = Set.of(odd + drawn.filter(id => id != "\u{fffd}")).keys().sorted()
  with_catalog(() => {
    for id in ids { place_user(id.percent_encode(), "free", 1) }
    set_switch("labs", plans: "[]", include: json.encode(ids))
    set_switch("search", exclude: json.encode(ids))
    expect json.decode<List<UserId>>(developer().get("/switches/labs").json_at("include")) == ids
    expect counts() == [("labs", ids.size), ("search", 0)]
    expect ids_at("/switches/labs/audience") == ids
      and ids_at("/switches/search/audience").is_empty()
    for id in ids {
      expect app().get("/users/{id.percent_encode()}/features").json_at("features")
        == `{"labs":true,"search":false}`
    }
  })
}
