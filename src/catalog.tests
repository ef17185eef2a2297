import keys
import server/scenarios { anonymous }
import ./scene { app, developer, with_server, with_token }

with scenarios
with Keys, keys.KeyChecks = scene.fake_keys()

test "a new list of plans replaces the last one" {
  with_server(() => {
    first = developer().put("/plans", `{"plans":["pro","free","pro"]}`)
    expect first.body == `{"plans":["free","pro"]}`
    second = developer().put("/plans", `{"plans":["team","pro"]}`)
    expect second.body == `{"plans":["pro","team"]}`
    expect developer().put("/plans", `{"plans":["no spaces"]}`).status() == 400
  })
}

test "only the developer sets the plans" {
  with_server(() => {
    body = `{"plans":["free"]}`
    expect anonymous().put("/plans", body).status() == 401
    expect with_token("guesser", "a token that nobody issued").put("/plans", body).status() == 401
    expect app().put("/plans", body).status() == 403
  })
}
