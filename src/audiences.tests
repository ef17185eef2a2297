import keys
import server/scenarios
import ./scene { app, developer, place_user, set_switch, with_shop }

with scenarios
with Keys, keys.KeyChecks = scene.fake_keys()

fn counts() -> List<(Text, Int)> {
  listed = developer().get("/switches")
  List.filled_by(listed.int_at("switches.size"), at => {
    (listed.text_at("switches.{at}.name"), listed.int_at("switches.{at}.audience"))
  })
}

test "an audience follows prerequisites, and counts each user once" {
  with_shop(() => {
    expect counts() == [("cart", 2), ("old-cart", 2), ("one-click", 1)]
    for id in ["eve", "fay"] { place_user(id, "pro", 1) }
    expect counts() == [("cart", 4), ("old-cart", 2), ("one-click", 3)]
    set_switch("cart", plans: "[]")
    expect counts() == [("cart", 0), ("old-cart", 6), ("one-click", 0)]
    expect developer().get("/switches/old-cart").int_at("audience") == 6
    expect developer().get("/switches/cart/audience").json_at("items") == "[]"
  })
}

test "the developer can page through an audience" {
  with_shop(() => {
    first = developer().get("/switches/old-cart/audience?limit=1")
    expect first.json_at("items") == `[{"id":"ann","plan":"free","group":1}]`
    last = developer().get("/switches/old-cart/audience?after={first.text_at("next")}")
    expect last.body == `{"items":[{"id":"di","plan":"pro","group":3}]}`
    expect developer().get("/switches/none/audience").status() == 404
    expect app().get("/switches/old-cart/audience").status() == 403
  })
}

fn audience_of(name: Str) -> List<Text> {
  page = developer().get("/switches/{name}/audience")
  List.filled_by(page.int_at("items.size"), at => page.text_at("items.{at}.id"))
}

test "a named user is counted and listed apart from the others in their plan and group" {
  with_shop(() => {
    place_user("eve", "free", 1)
    place_user("fay", "pro", 1)
    set_switch("cart", `["pro","team"]`, "[1,2]", include: `["ann","cy"]`, exclude: `["bo","di"]`)
    set_switch("labs", plans: "[]", include: `["ann","bo"]`)
    expect counts() == [("cart", 3), ("labs", 2), ("old-cart", 3), ("one-click", 2)]
    expect audience_of("cart") == ["ann", "cy", "fay"]
    expect audience_of("old-cart") == ["bo", "di", "eve"]
    expect audience_of("one-click") == ["ann", "fay"]

    place_user("ann", "team", 3)
    expect counts() == [("cart", 3), ("labs", 2), ("old-cart", 3), ("one-click", 1)]
    expect audience_of("one-click") == ["fay"]
  })
}
