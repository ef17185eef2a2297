import keys
import server/scenarios
import ./testing/scene { app, developer, place_user, with_catalog }

with scenarios
with Keys, keys.KeyChecks = scene.fake_keys()

test "a user can be added, moved and deleted" {
  with_catalog(() => {
    place_user("ann", "free", 1)
    place_user("ann", "pro", 2)
    expect developer().get("/users/ann").body == `{"id":"ann","plan":"pro","group":2}`
    expect app().get("/users/ann").status() == 403
    expect developer().delete("/users/ann").status() == 204
    expect developer().get("/users/ann").text_at("error") == "unknown_user"
    expect developer().delete("/users/ann").status() == 404
  })
}

test "a user's id may be any text that fits in a path" {
  with_catalog(() => {
    id = each("ann+1@example.com", "auth0|5f", "zoë 100%", `a\b?c#d`, "...")
    place_user(id.percent_encode(), "free", 1)
    expect developer().get("/users/{id.percent_encode()}").text_at("id") == id
  })
}

test "a user's plan and group have to be listed" {
  with_catalog(() => {
    typo = developer().put("/users/ann", `{"plan":"por","group":1}`)
    expect typo.status() == 422 and typo.text_at("error") == "unknown_plan"
    expect typo.json_at("plans") == `["por"]`
    expect developer().put("/users/ann", `{"plan":"pro","group":9}`).json_at("groups") == "[9]"
  })
}

test "a plan or a group that has users can't be dropped" {
  with_catalog(() => {
    place_user("ann", "pro", 2)
    plans = developer().put("/plans", `{"plans":["free"]}`)
    expect plans.status() == 409 and plans.json_at("plans") == `["pro"]`
    groups = developer().put("/groups", `{"groups":[1]}`)
    expect groups.status() == 409 and groups.json_at("groups") == "[2]"
    expect developer().put("/plans", `{"plans":["pro"]}`).status() == 200
  })
}

test "a batch is saved whole or not at all, and users are listed in pages" {
  with_catalog(() => {
    (ann, bo) = (`{"id":"ann","plan":"pro","group":1}`, `{"id":"bo","plan":"free","group":2}`)
    stranger = `{"id":"cy","plan":"gold","group":1}`
    expect developer().post("/users", "\{\"users\":[{ann},{stranger}]}").status() == 422
    expect developer().post("/users", "\{\"users\":[{ann},{ann}]}").status() == 400
    expect developer().get("/users").json_at("items") == "[]"

    expect developer().post("/users", "\{\"users\":[{bo},{ann}]}").status() == 204
    first = developer().get("/users?limit=1")
    expect first.json_at("items") == "[{ann}]"
    expect developer().get("/users?after={first.text_at("next")}").json_at("items") == "[{bo}]"
  })
}

test "a list can go on after any user's id" (ids: [UserId; 4]) {
  set_time_limit(120s)
  with_catalog(() => {
    accepted = ids.filter(id => id != "\u{fffd}")
    expected = Set.of(accepted + [`"`.repeat(255), "~"]).keys().sorted()
    for id in expected { place_user(id.percent_encode(), "free", 1) }

    var query = ""
    for id in expected {
      page = developer().get("/users?limit=1{query}")
      expect page.text_at("items.0.id") == id
      if id != expected.last() { query = "&after={page.text_at("next")}" }
    }
  })
}
