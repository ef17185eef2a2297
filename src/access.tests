import json
import server/access_test { Customer }
import server/request_search
import server/scenarios { Reply, anonymous, served_routes }
import server/two_worlds
import ./testing/scene {
  always_on, app, developer, everything, place_user, set_switch, switch_json, try_retirement,
  try_switch, with_shop, with_token,
}

with scenarios
with Keys, keys.KeyChecks = scene.fake_keys()

const app_routes: List<Text> = ["GET /users/:id/features", "GET /users/:id/features/:name"]

// The routes come from the running server, so a new one is tried without being listed here.
test "the app's token can only ask what a user gets, and a stranger can ask nothing" {
  with_shop(() => {
    before = developer().get("/switches").body
    guesser = with_token("guesser", "a token that nobody issued")
    var answered = List<Text>()
    for (method, pattern) in served_routes() {
      if pattern == "/healthz" { continue }

      path = pattern.replace(":id", "ann").replace(":name", "one-click")
      expect anonymous().call(method, path, "").status() == 401
      expect guesser.call(method, path, "").status() == 401

      route = "{method} {pattern}"
      status = app().call(method, path, "").status()
      expect status == if app_routes.has(route) { 200 } else { 403 }
      if status == 200 { answered.push(route) }
    }

    expect answered.sorted() == app_routes
    expect developer().get("/switches").body == before
  })
}

// Every user gets the same features in both worlds.
test "the app can't tell a user's plan or group, how a switch decides or whom it names" {
  set_time_limit(5m)
  two_worlds.run(with_shop, worlds => {
    outsiders = [app(), anonymous()]
    _ = worlds.secretly(owner: developer(), outsiders: outsiders, () => {
      place_user("ann", "team", 3)
      set_switch("old-cart", requires: `{"cart":"off"}`, include: `["ann"]`, exclude: `["bo"]`)
      try_switch("one-click", switch_json(`["pro"]`, "[1,2]", exclude: `["ann"]`))
    })

    for outsider in outsiders {
      for rest in ["", "/one-click", "/absent"] { _ = outsider.get("/users/ann/features{rest}") }
      _ = outsider.post("/switches/cart/retire", `{"replacement":{"kind":"always_on"}}`)
    }
  })
}

fn set_up(name: Str) -> Customer {
  place_user(name, "free", 2)
  set_switch(name)
  set_switch("{name}-extra", requires: json.object().put(name, "on").finish())
  expect try_retirement(name, always_on).status() == 200
  Customer { people: [developer(), app()] }
}

// All 128 of the search's seeds take eight minutes.
type FewSeeds = u8 where it < 4

test "no generated request panics or breaks a rule of the database" (seed: FewSeeds) {
  set_time_limit(5m)
  request_search.run(with_shop, seed, set_up, requests: 200)
}

// The service has no conditional writes, so it mustn't carry one out as if it were a plain one.
fn is_unsupported(reply: Reply) -> Bool {
  reply.status() == 400 and reply.text_at("error") == "unsupported_condition"
}

test "a conditional write doesn't replace or delete a kill switch, or move a user" {
  with_shop(() => {
    set_switch("payments", plans: "[]", keep: "true")
    before = everything()

    if_absent = developer().with_header("if-none-match", "*")
    if_unchanged = developer().with_header("if-match", `"zz"`)
    if_present = developer().with_header("if-match", "*")
    expect is_unsupported(if_absent.put("/switches/payments", switch_json()))
    expect is_unsupported(if_unchanged.delete("/switches/payments"))
    expect is_unsupported(if_present.put("/users/ann", `{"plan":"pro","group":2}`))

    expect everything() == before
    expect if_unchanged.get("/switches/payments").status() == 200
  })
}

// The routes come from the running server, so a new one is tried without being listed here.
test "a condition makes the developer's writes fail, and changes no other reply" {
  header = each("if-match", "If-None-Match")
  value = each("*", `"zz"`, `W/"a", "b"`, " ")  // The last arrives empty.
  with_shop(() => {
    before = everything()
    for (method, pattern) in served_routes() {
      path = pattern.replace(":id", "ann").replace(":name", "one-click")
      only_reads = method == "GET" or pattern == "/switches/:name/preview"
      body = if method == "GET" { "" } else { switch_json() }
      for at, caller in [developer(), app(), anonymous()] {
        reply = caller.with_header(header, value).call(method, path, body)
        if at == 0 and not only_reads {
          expect is_unsupported(reply)
        } else {
          plain = caller.call(method, path, body)
          expect reply.status() == plain.status() and reply.body == plain.body
        }
      }
    }

    expect everything() == before
  })
}
