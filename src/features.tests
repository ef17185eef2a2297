import keys
import server/scenarios { anonymous, kill, start }
import ./testing/scene {
  app, developer, features_of, place_user, set_switch, with_catalog, with_shop,
}

with scenarios
with Keys, keys.KeyChecks = scene.fake_keys()

test "a feature needs the user's plan, their group, and each prerequisite as required" {
  with_shop(() => {
    expect features_of("ann") == `{"cart":false,"old-cart":true,"one-click":false}`
    expect features_of("bo") == `{"cart":true,"old-cart":false,"one-click":true}`
    expect features_of("cy") == `{"cart":true,"old-cart":false,"one-click":false}`
    expect features_of("di") == `{"cart":false,"old-cart":true,"one-click":false}`
    expect app().get("/users/bo/features/one-click").body == `{"on":true}`
    expect app().get("/users/cy/features/one-click").body == `{"on":false}`
  })
}

test "an answer follows the latest edits, even after a restart" {
  with_shop(() => {
    set_switch("cart", plans: `["free"]`)
    place_user("bo", "free", 2)
    kill()
    start([])
    expect features_of("ann") == `{"cart":true,"old-cart":false,"one-click":true}`
    expect features_of("bo") == `{"cart":true,"old-cart":false,"one-click":false}`
  })
}

test "an included user needs only the prerequisites, and other switches follow their real answer" {
  with_shop(() => {
    place_user("eve", "free", 1)
    set_switch("cart", `["pro","team"]`, "[1,2]", include: `["ann"]`, exclude: `["bo"]`)
    set_switch("one-click", "[]", "[]", `{"cart":"on"}`, include: `["ann","di"]`)
    expect features_of("ann") == `{"cart":true,"old-cart":false,"one-click":true}`
    expect features_of("cy") == `{"cart":true,"old-cart":false,"one-click":false}`
    for id in ["bo", "di", "eve"] {
      expect features_of(id) == `{"cart":false,"old-cart":true,"one-click":false}`
    }

    expect app().get("/users/ann/features/cart").body == `{"on":true}`
    expect app().get("/users/bo/features/cart").body == `{"on":false}`
  })
}

test "nothing is said of an unknown user or switch, or to a stranger" {
  with_catalog(() => {
    place_user("ann", "free", 1)
    expect features_of("ann") == `{}`
    expect app().get("/users/ann/features/cart").text_at("error") == "unknown_switch"
    expect app().get("/users/zed/features").text_at("error") == "unknown_user"
    expect anonymous().get("/users/ann/features").status() == 401
  })
}

// Anyone who is counted in an audience has to be someone whom the app can ask about.
fn check_reachable(id: Str) {
  user = json.object().put("id", id).put("plan", "free").put("group", 1).finish()
  added = developer().post("/users", "\{\"users\":[{user}]}")
  is_refused = UserId.of(id) is none or id == "\u{fffd}"
  expect added.status() == if is_refused { 400 } else { 204 }
  if added.status() == 204 { expect features_of(id.percent_encode()) == `{}` }
}

test "the app can ask about any user who was accepted" (ids: [UserId; 8]) {
  set_time_limit(120s)
  with_catalog(() => {
    for id in ids { check_reachable(id) }
  })
}

test "the app can ask about a user whose id looks like a path" {
  with_catalog(() => {
    for id in [
      `..\a`,
      `a\..`,
      `\`,
      "..;",
      ".;a",
      "%2F",
      "%2e%2e",
      "%00",
      " ",
      ". ",
      "a/b",
      "..",
      "*",
      "\u{85}",
      "\u{2028}",
    ] {
      check_reachable(id)
    }
  })
}

test "a user whose id was garbled by a wrong encoding is refused, or else can be asked about" {
  with_catalog(() => check_reachable(each("\u{fffd}", "Jos\u{fffd}")))
}

// These blocks of Unicode have the controls, spaces, marks and look-alikes that software treats
// specially. A generated id is seldom any one of them.
test "a user whose id is one special character is refused, or else can be asked about" {
  set_time_limit(120s)
  (first, last) = each((0, 0xff), (0x2000, 0x206f), (0xfe00, 0xffff))
  with_catalog(() => {
    for code in first..=last {
      char = Char.of(u32(code)) else panic("those blocks have no surrogates")
      check_reachable("{char}")
    }
  })
}
