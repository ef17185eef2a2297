// The service has no conditional writes, so it mustn't carry one out as if it were a plain one.
import keys
import server/scenarios { Reply, anonymous, served_routes }
import ./testing/scene { app, developer, everything, set_switch, switch_json, with_shop }

with scenarios
with Keys, keys.KeyChecks = scene.fake_keys()

fn is_unsupported(reply: Reply) -> Bool {
  reply.status() == 400 and reply.text_at("error") == "unsupported_condition"
}

test "a conditional write doesn't replace or delete a kill switch, or move a user" {
  with_shop(() => {
    set_switch("payments", plans: "[]", keep: "true")
    before = everything()

    if_absent = developer().with_header("if-none-match", "*")
    if_unchanged = developer().with_header("if-match", `"zz"`)
    if_present = developer().with_header("if-match", "*")
    expect is_unsupported(if_absent.put("/switches/payments", switch_json()))
    expect is_unsupported(if_unchanged.delete("/switches/payments"))
    expect is_unsupported(if_present.put("/users/ann", `{"plan":"pro","group":2}`))

    expect everything() == before
    expect if_unchanged.get("/switches/payments").status() == 200
  })
}

// The routes come from the running server, so a new one is tried without being listed here.
test "a condition makes the developer's writes fail, and changes no other reply" {
  header = each("if-match", "If-None-Match")
  value = each("*", `"zz"`, `W/"a", "b"`, " ")  // The last arrives empty.
  with_shop(() => {
    before = everything()
    for (method, pattern) in served_routes() {
      path = pattern.replace(":id", "ann").replace(":name", "one-click")
      only_reads = method == "GET" or pattern == "/switches/:name/preview"
      body = if method == "GET" { "" } else { switch_json() }
      for at, caller in [developer(), app(), anonymous()] {
        reply = caller.with_header(header, value).call(method, path, body)
        if at == 0 and not only_reads {
          expect is_unsupported(reply)
        } else {
          plain = caller.call(method, path, body)
          expect reply.status() == plain.status() and reply.body == plain.body
        }
      }
    }

    expect everything() == before
  })
}
