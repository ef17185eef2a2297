import server/scenarios { anonymous, served_routes }
import ./scene { app, developer, with_shop, with_token }

with scenarios
with Keys, keys.KeyChecks = scene.fake_keys()

const app_routes: List<Text> = ["GET /users/:id/features", "GET /users/:id/features/:name"]

// The routes come from the running server, so a new one is tried without being listed here.
test "the app's token can only ask what a user gets, and a stranger can ask nothing" {
  with_shop(() => {
    before = developer().get("/switches").body
    guesser = with_token("guesser", "a token that nobody issued")
    var answered = List<Text>()
    for (method, pattern) in served_routes() {
      if pattern == "/healthz" { continue }

      path = pattern.replace(":id", "ann").replace(":name", "one-click")
      expect anonymous().call(method, path, "").status() == 401
      expect guesser.call(method, path, "").status() == 401

      route = "{method} {pattern}"
      status = app().call(method, path, "").status()
      expect status == if app_routes.has(route) { 200 } else { 403 }
      if status == 200 { answered.push(route) }
    }

    expect answered.sorted() == app_routes
    expect developer().get("/switches").body == before
  })
}
