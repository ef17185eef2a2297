import json
import server/access_test { Customer }
import server/request_search
import server/scenarios { anonymous, served_routes }
import server/two_worlds
import ./testing/scene {
  always_on, app, developer, place_user, set_switch, switch_json, try_retirement, try_switch,
  with_shop, with_token,
}

with scenarios
with Keys, keys.KeyChecks = scene.fake_keys()

const app_routes: List<Text> = ["GET /users/:id/features", "GET /users/:id/features/:name"]

// The routes come from the running server, so a new one is tried without being listed here.
test "the app's token can only ask what a user gets, and a stranger can ask nothing" {
  with_shop(() => {
    before = developer().get("/switches").body
    guesser = with_token("guesser", "a token that nobody issued")
    var answered = List<Text>()
    for (method, pattern) in served_routes() {
      if pattern == "/healthz" { continue }

      path = pattern.replace(":id", "ann").replace(":name", "one-click")
      expect anonymous().call(method, path, "").status() == 401
      expect guesser.call(method, path, "").status() == 401

      route = "{method} {pattern}"
      status = app().call(method, path, "").status()
      expect status == if app_routes.has(route) { 200 } else { 403 }
      if status == 200 { answered.push(route) }
    }

    expect answered.sorted() == app_routes
    expect developer().get("/switches").body == before
  })
}

// Every user gets the same features in both worlds.
test "the app can't tell a user's plan or group, how a switch decides or whom it names" {
  set_time_limit(5m)
  two_worlds.run(with_shop, worlds => {
    outsiders = [app(), anonymous()]
    _ = worlds.secretly(owner: developer(), outsiders: outsiders, () => {
      place_user("ann", "team", 3)
      set_switch("old-cart", requires: `{"cart":"off"}`, include: `["ann"]`, exclude: `["bo"]`)
      try_switch("one-click", switch_json(`["pro"]`, "[1,2]", exclude: `["ann"]`))
    })

    for outsider in outsiders {
      for rest in ["", "/one-click", "/absent"] { _ = outsider.get("/users/ann/features{rest}") }
      _ = outsider.post("/switches/cart/retire", `{"replacement":{"kind":"always_on"}}`)
    }
  })
}

fn set_up(name: Str) -> Customer {
  place_user(name, "free", 2)
  set_switch(name)
  set_switch("{name}-extra", requires: json.object().put(name, "on").finish())
  expect try_retirement(name, always_on).status() == 200
  Customer { people: [developer(), app()] }
}

// All 128 of the search's seeds take eight minutes.
type FewSeeds = u8 where it < 4

test "no generated request panics or breaks a rule of the database" (seed: FewSeeds) {
  set_time_limit(5m)
  request_search.run(with_shop, seed, set_up, requests: 200)
}
