import keys
import server/scenarios { anonymous }
import ./testing/scene { app, developer, with_server, with_token }

with scenarios
with Keys, keys.KeyChecks = scene.fake_keys()

test "a new list of plans replaces the last one" {
  with_server(() => {
    first = developer().put("/plans", `{"plans":["pro","free","pro"]}`)
    expect first.body == `{"plans":["free","pro"]}`
    second = developer().put("/plans", `{"plans":["team","pro"]}`)
    expect second.body == `{"plans":["pro","team"]}`
    expect developer().put("/plans", `{"plans":["no spaces"]}`).status() == 400
    expect developer().get("/plans").body == second.body
  })
}

test "a new list of groups replaces the last one" {
  with_server(() => {
    expect developer().put("/groups", `{"groups":[10,2,0]}`).body == `{"groups":[0,2,10]}`
    expect developer().put("/groups", `{"groups":[3,2]}`).status() == 200
    expect developer().put("/groups", `{"groups":[-1]}`).status() == 400
    expect developer().get("/groups").body == `{"groups":[2,3]}`
  })
}

test "only the developer sets the plans" {
  with_server(() => {
    body = `{"plans":["free"]}`
    expect anonymous().put("/plans", body).status() == 401
    expect with_token("guesser", "a token that nobody issued").put("/plans", body).status() == 401
    expect app().put("/plans", body).status() == 403
  })
}
