// These tests cover the whole service. Each module's own routes are tested beside it.
import json
import server/scenarios { Reply, anonymous }
import ./model { Cohort, Label, Member, Model, Rule, Tier, every_member }
import ./scene { app, developer, place_user, switch_json, try_switch, with_server, with_shop }

with scenarios
with Keys, keys.KeyChecks = scene.fake_keys()

fn rule_json(rule: Rule) -> Text {
  switch_json(
    rule.tiers.map(tiers => json.encode(tiers.map(tier => tier.name))) else `"all"`,
    rule.cohorts.map(cohorts => json.encode(cohorts.keys())) else `"all"`,
    json.encode(
      Map.of_pairs(rule.needs.map((label, on) => (label.name, if on { "on" } else { "off" })))
    ),
  )
}

fn label_of(text: Str) -> Label {
  Label.from_name(text) else panic("it's not one of the labels")
}

fn list_at<T: json.Json + Owned>(reply: Reply, path: Str) -> List<T> {
  json.decode<List<T>>(reply.json_at(path)) catch _ { panic("it's not that kind of list") }
}

// Returns one member of each object in a list.
fn texts_at(reply: Reply, path: Str, member: Str) -> List<Text> {
  List.filled_by(reply.int_at("{path}.size"), at => reply.text_at("{path}.{at}.{member}"))
}

// The rule that the server now has.
fn stored_rule(label: Label) -> Rule {
  reply = developer().get("/switches/{label.name}")
  var rule = Rule { tiers: none, cohorts: none, needs: Map() }
  if reply.json_at("plans") != `"all"` {
    rule.tiers = Set.of(Tier.all.filter(tier => list_at<Text>(reply, "plans").has(tier.name)))
  }

  if reply.json_at("groups") != `"all"` { rule.cohorts = Set.of(list_at<Cohort>(reply, "groups")) }
  requires = json.decode<Map<Text, Text>>(reply.json_at("requires")) catch _ { panic("not a map") }
  for name, state in requires { rule.needs[label_of(name)] = state == "on" }

  rule
}

fn check_preview(shown: Reply, before: Model, after: Model) {
  var affected = 0
  for id in Label.all {
    member = before.members.get(id) else continue
    gains = Label.all.filter(label => after.gets(member, label) and not before.gets(member, label))
    loses = Label.all.filter(label => before.gets(member, label) and not after.gets(member, label))
    if gains.is_empty() and loses.is_empty() { continue }

    expect shown.text_at("users.items.{affected}.id") == id.name
    expect list_at<Text>(shown, "users.items.{affected}.gains").map(name => label_of(name)) == gains
    expect list_at<Text>(shown, "users.items.{affected}.loses").map(name => label_of(name)) == loses
    affected += 1
  }

  expect shown.int_at("users.items.size") == affected

  var changed = 0
  for label in Label.all {
    gains =
      before.members.count((_, user) => after.gets(user, label) and not before.gets(user, label))
    losses =
      before.members.count((_, user) => before.gets(user, label) and not after.gets(user, label))
    if gains + losses == 0 { continue }

    expected = json.object().put("name", label.name).put("gains", gains).put("losses", losses)
    expect shown.json_at("features.{changed}") == expected.finish()
    changed += 1
  }

  expect shown.int_at("features.size") == changed
}

fn edit_switch(edit model: Model, label: Label, rule: Rule) {
  var after = copy model
  after.rules[label] = rule
  shown = developer().post("/switches/{label.name}/preview", rule_json(rule))
  saved = try_switch(label.name, rule_json(rule))
  expect shown.status() == saved.status()

  if after.leads(label, label) {
    circle = list_at<Text>(saved, "circle").map(name => label_of(name))
    expect saved.status() == 409 and circle.size >= 2
    expect circle.first() == label and circle.last() == label
    for at in 1..circle.size { expect after.rules[circle[at - 1]].needs.has(circle[at]) }
    return
  }

  expect saved.status() == 200
  check_preview(shown, model, after)
  model = after
}

fn retire_switch(edit model: Model, label: Label) {
  listed = developer().get("/retirements")
  at = texts_at(listed, "retirements", "name").find(label.name) else return
  body = "\{\"replacement\":{listed.json_at("retirements.{at}.replacement")}}"
  expect developer().post("/switches/{label.name}/retire", body).status() == 200

  before = copy model
  model.rules.swap_remove(label)
  for other, edit rule in model.rules { rule = stored_rule(other) }
  for member in every_member {
    expect model.rules.all((other, _) => model.gets(member, other) == before.gets(member, other))
  }
}

fn check_answers(model: Model) {
  labels = Label.all.filter(label => model.rules.has(label))
  for id, member in model.members {
    expected = Map.of(labels, label => (label.name, model.gets(member, label)))
    expect app().get("/users/{id.name}/features").json_at("features") == json.encode(expected)
  }

  listed = developer().get("/switches")
  expect listed.int_at("switches.size") == labels.size
  for at, label in labels {
    told =
      Label.all.filter(id => model.members.get(id) is some(member) and model.gets(member, label))
    expect listed.int_at("switches.{at}.audience") == told.size
    audience = developer().get("/switches/{label.name}/audience")
    expect texts_at(audience, "items", "id").map(id => label_of(id)) == told
  }

  suggested = texts_at(developer().get("/retirements"), "retirements", "name")
  expect suggested.map(name => label_of(name))
    == labels.filter(label => model.decides_nothing(label))
}

type Action =
  | set_switch(Label, Rule)
  | delete(Label)
  | retire(Label)
  | place(Label, Member)
  | forget(Label)

type Actions = List<Action> where it.size <= 10

fn take_action(edit model: Model, action: Action) {
  match action {
    :set_switch(label, rule) => {
      // An unknown prerequisite has its own test, and here would refuse most edits.
      needs = rule.needs.filter((other, _) => model.rules.has(other))
      edit_switch(edit model, label, Rule { ..copy rule, needs })
    }
    :delete(label) => {
      expected = if not model.rules.has(label) {
        404
      } else if model.is_required(label) {
        409
      } else {
        204
      }

      expect developer().delete("/switches/{label.name}").status() == expected
      if expected == 204 { model.rules.swap_remove(label) }
    }
    :retire(label) => retire_switch(edit model, label)
    :place(id, member) => {
      place_user(id.name, member.tier.name, member.cohort)
      model.members[id] = member
    }
    :forget(id) => {
      expected = if model.members.swap_remove(id) is none { 404 } else { 204 }
      expect developer().delete("/users/{id.name}").status() == expected
    }
  }
}

test "the service agrees with a plain model" (first_rules: [Rule; 4], actions: Actions) {
  set_time_limit(5m)
  with_server(() => {
    expect developer().put("/plans", `{"plans":["free","pro"]}`).status() == 200
    expect developer().put("/groups", `{"groups":[1,2]}`).status() == 200

    var model = Model {}
    for at, label in Label.all { take_action(edit model, :place(label, every_member[at])) }
    for at, label in Label.all { take_action(edit model, :set_switch(label, first_rules[at])) }
    check_answers(model)

    for action in actions {
      take_action(edit model, action)
      check_answers(model)
    }
  })
}
