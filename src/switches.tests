import keys
import tasks
import server/scenarios
import ./scene { developer, set_switch, switch_json, try_switch, with_catalog }

with scenarios
with Keys, keys.KeyChecks = scene.fake_keys()

test "a switch reads back as it was last written" {
  with_catalog(() => {
    for name in ["a", "b"] { set_switch(name) }
    set_switch("c", `["team","pro"]`, `[]`, `{"a":"on"}`)
    expect developer().get("/switches/c").contains(`"plans":["pro","team"],"groups":[]`)
    set_switch("c", `"all"`, `[3,1,3]`, `{"b":"off"}`)
    expect developer()
      .get("/switches/c")
      .contains(`"plans":"all","groups":[1,3],"requires":{"b":"off"}`)
    expect developer().get("/switches/d").text_at("error") == "unknown_switch"
  })
}

test "one edit can keep, flip, drop and add prerequisites, and leaves other switches' alone" {
  with_catalog(() => {
    for name in ["a", "b", "c", "d"] { set_switch(name) }
    (before, after) = (`{"a":"on","b":"on","c":"off"}`, `{"a":"on","b":"off","d":"on"}`)
    for name in ["edited", "other"] { set_switch(name, requires: before) }
    set_switch("edited", requires: after)
    expect developer().get("/switches/edited").json_at("requires") == after
    expect developer().get("/switches/other").json_at("requires") == before
  })
}

test "a switch has to say whom it covers, and can only name what exists" {
  with_catalog(() => {
    expect try_switch("a", `{"groups":"all","requires":{}}`).status() == 400
    expect try_switch("a", switch_json(plans: "null")).status() == 400
    expect try_switch("a", switch_json(plans: `"pro"`)).status() == 400
    expect try_switch("a", switch_json(requires: `{"b":"on","b":"off"}`)).status() == 400
    expect try_switch("a", switch_json(plans: `["por"]`)).text_at("error") == "unknown_plan"
    expect try_switch("a", switch_json(groups: "[4]")).text_at("error") == "unknown_group"
    expect try_switch("a", switch_json(requires: `{"b":"on"}`)).json_at("switches") == `["b"]`
    expect developer().get("/switches/a").status() == 404
  })
}

test "a circle is refused and shown" {
  with_catalog(() => {
    set_switch("a")
    set_switch("b", requires: `{"a":"on"}`)
    set_switch("c", requires: `{"b":"off"}`)
    refused = try_switch("a", switch_json(requires: `{"c":"on"}`))
    expect refused.status() == 409 and refused.json_at("circle") == `["a","c","b","a"]`
    expect developer().get("/switches/a").json_at("requires") == `{}`
    expect try_switch("d", switch_json(requires: `{"d":"off"}`)).json_at("circle") == `["d","d"]`
  })
}

test "edits that are made at once can't close a circle between them" {
  with_catalog(() => {
    names = ["a", "b", "c"]
    for name in names { set_switch(name) }
    statuses = tasks.map_index(3, at => {
      try_switch(names[at], switch_json(requires: "\{\"{names[(at + 1) % 3]}\":\"on\"}")).status()
    })

    expect statuses.sorted() == [200, 200, 409]
  })
}

test "nothing that a switch names can be removed" {
  with_catalog(() => {
    set_switch("a")
    set_switch("b", `["pro"]`, "[2]", `{"a":"off"}`)
    expect developer().put("/plans", `{"plans":["free"]}`).json_at("plans") == `["pro"]`
    expect developer().put("/groups", `{"groups":[1]}`).json_at("groups") == "[2]"
    in_use = developer().delete("/switches/a")
    expect in_use.status() == 409 and in_use.json_at("switches") == `["b"]`
    expect ["b", "a", "a"].map(name => developer().delete("/switches/{name}").status())
      == [204, 204, 404]
  })
}

test "a plan can't be dropped just as a switch comes to name it" {
  with_catalog(() => {
    statuses = tasks.map_index(2, at => {
      if at == 0 {
        return try_switch("a", switch_json(plans: `["team"]`)).status()
      }

      developer().put("/plans", `{"plans":["free"]}`).status()
    })

    expect statuses == [200, 409] or statuses == [422, 200]
  })
}
