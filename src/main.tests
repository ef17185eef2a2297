// These tests cover the whole service. Each module's own routes are tested beside it.
import json
import server/scenarios { Reply, anonymous }
import ./model {
  Advice, Cohort, Label, Member, Model, Rule, Substitute, Tier, every_member, every_substitute,
  label_of,
}
import ./scene { app, developer, place_user, switch_json, try_switch, with_server, with_shop }

with scenarios
with Keys, keys.KeyChecks = scene.fake_keys()

fn rule_json(rule: Rule) -> Text {
  switch_json(
    rule.tiers.map(tiers => json.encode(tiers.map(tier => tier.name))) else `"all"`,
    rule.cohorts.map(cohorts => json.encode(cohorts.keys())) else `"all"`,
    json.encode(
      Map.of_pairs(rule.needs.map((label, on) => (label.name, if on { "on" } else { "off" })))
    ),
  )
}

fn list_at<T: json.Json + Owned>(reply: Reply, path: Str) -> List<T> {
  json.decode<List<T>>(reply.json_at(path)) catch _ { panic("it's not that kind of list") }
}

// Returns one member of each object in a list.
fn texts_at(reply: Reply, path: Str, member: Str) -> List<Text> {
  List.filled_by(reply.int_at("{path}.size"), at => reply.text_at("{path}.{at}.{member}"))
}

fn rule_at(reply: Reply, path: Str) -> Rule {
  var rule = Rule { tiers: none, cohorts: none, needs: Map() }
  if reply.json_at("{path}.plans") != `"all"` {
    plans = list_at<Text>(reply, "{path}.plans")
    rule.tiers = Set.of(Tier.all.filter(tier => plans.has(tier.name)))
  }

  if reply.json_at("{path}.groups") != `"all"` {
    rule.cohorts = Set.of(list_at<Cohort>(reply, "{path}.groups"))
  }

  requires = json.decode<Map<Text, Text>>(reply.json_at("{path}.requires")) catch _ {
    panic("not a map")
  }

  for name, state in requires { rule.needs[label_of(name)] = state == "on" }

  rule
}

fn check_preview(shown: Reply, before: Model, after: Model) {
  var affected = 0
  for id in Label.all {
    member = before.members.get(id) else continue
    gains = Label.all.filter(label => after.gets(member, label) and not before.gets(member, label))
    loses = Label.all.filter(label => before.gets(member, label) and not after.gets(member, label))
    if gains.is_empty() and loses.is_empty() { continue }

    expect shown.text_at("users.items.{affected}.id") == id.name
    expect list_at<Text>(shown, "users.items.{affected}.gains").map(name => label_of(name)) == gains
    expect list_at<Text>(shown, "users.items.{affected}.loses").map(name => label_of(name)) == loses
    affected += 1
  }

  expect shown.int_at("users.items.size") == affected

  var changed = 0
  for label in Label.all {
    gains =
      before.members.count((_, user) => after.gets(user, label) and not before.gets(user, label))
    losses =
      before.members.count((_, user) => before.gets(user, label) and not after.gets(user, label))
    if gains + losses == 0 { continue }

    expected = json.object().put("name", label.name).put("gains", gains).put("losses", losses)
    expect shown.json_at("features.{changed}") == expected.finish()
    changed += 1
  }

  expect shown.int_at("features.size") == changed
}

fn edit_switch(edit model: Model, label: Label, rule: Rule) {
  var after = copy model
  after.rules[label] = rule
  shown = developer().post("/switches/{label.name}/preview", rule_json(rule))
  saved = try_switch(label.name, rule_json(rule))
  expect shown.status() == saved.status()

  if after.leads(label, label) {
    circle = list_at<Text>(saved, "circle").map(name => label_of(name))
    expect saved.status() == 409 and circle.size >= 2
    expect circle.first() == label and circle.last() == label
    for at in 1..circle.size { expect after.rules[circle[at - 1]].needs.has(circle[at]) }
    return
  }

  expect saved.status() == 200
  check_preview(shown, model, after)
  model = after
}

fn all_advice() -> List<Advice> {
  list_at<Advice>(developer().get("/retirements"), "retirements")
}

fn ask_to_retire(label: Label, substitute: Substitute) -> Reply {
  body = json.object().put("replacement", substitute).finish()
  developer().post("/switches/{label.name}/retire", body)
}

// Tries every wrong replacement, and then a right one, which needn't be the one that's suggested.
fn try_replacements(edit model: Model, label: Label) {
  if not model.rules.has(label) {
    expect ask_to_retire(label, :always_off).status() == 404
    return
  }

  for wrong in every_substitute().filter(each => not model.can_use(each, label)) {
    refused = ask_to_retire(label, wrong)
    expect refused.status() == 409 and refused.text_at("error") == "not_replaceable"
  }

  right = every_substitute().filter(each => model.can_use(each, label))
  retired = ask_to_retire(label, right.last() else return)
  before = copy model
  model.rules.swap_remove(label)
  for edited, rule in edited_rules(retired) { model.rules[edited] = rule }

  expect not model.is_required(label) and model.keeps_features_of(before)
}

fn edited_rules(retired: Reply) -> Map<Label, Rule> {
  expect retired.status() == 200
  Map.of_pairs(List.filled_by(retired.int_at("edited.size"), at => {
    (label_of(retired.text_at("edited.{at}.name")), rule_at(retired, "edited.{at}"))
  }))
}

type Way = by_request | by_hand

// The model makes the edits that were shown, and the service has to end up the same.
fn follow(edit model: Model, advice: Advice, way: Way) {
  (before, after) = (copy model, model.after_following(advice))
  expect after.keeps_features_of(before)

  edited = after.rules.filter((label, _) => advice.edits.has(label.name))
  match way {
    :by_request => expect edited_rules(ask_to_retire(advice.name, advice.replacement)) == edited
    :by_hand => {
      for label, rule in edited {
        edit_switch(edit model, label, rule)
        expect model.rules[label] == rule and model.keeps_features_of(before)
      }

      expect developer().delete("/switches/{advice.name.name}").status() == 204
    }
  }

  model = after
}

fn check_advice(model: Model) {
  shown = all_advice()
  expect shown.map(advice => advice.name)
    == Label.all.filter(label => model.rules.has(label) and model.decides_nothing(label))
  for advice in shown {
    after = model.after_following(advice)
    expect model.can_use(advice.replacement, advice.name)
    expect not after.is_required(advice.name) and after.keeps_features_of(model)
  }
}

fn check_answers(model: Model) {
  labels = Label.all.filter(label => model.rules.has(label))
  for id, member in model.members {
    expected = Map.of(labels, label => (label.name, model.gets(member, label)))
    expect app().get("/users/{id.name}/features").json_at("features") == json.encode(expected)
  }

  listed = developer().get("/switches")
  expect listed.int_at("switches.size") == labels.size
  for at, label in labels {
    told =
      Label.all.filter(id => model.members.get(id) is some(member) and model.gets(member, label))
    expect listed.text_at("switches.{at}.name") == label.name
    expect rule_at(listed, "switches.{at}") == model.rules[label]
    expect listed.int_at("switches.{at}.audience") == told.size
    audience = developer().get("/switches/{label.name}/audience")
    expect texts_at(audience, "items", "id").map(id => label_of(id)) == told
  }

  check_advice(model)
}

type Action =
  | set_switch(Label, Rule)
  | delete(Label)
  | retire(Label, Way)
  | replace(Label)
  | place(Label, Member)
  | forget(Label)

type Actions = List<Action> where it.size <= 10

fn take_action(edit model: Model, action: Action) {
  match action {
    :set_switch(label, rule) => {
      // An unknown prerequisite has its own test, and here would refuse most edits.
      needs = rule.needs.filter((other, _) => model.rules.has(other))
      edit_switch(edit model, label, Rule { ..copy rule, needs })
    }
    :delete(label) => {
      expected = if not model.rules.has(label) {
        404
      } else if model.is_required(label) {
        409
      } else {
        204
      }

      expect developer().delete("/switches/{label.name}").status() == expected
      if expected == 204 { model.rules.swap_remove(label) }
    }
    :retire(label, way) => {
      shown = all_advice()
      if not shown.is_empty() { follow(edit model, shown[Int(label) % shown.size], way) }
    }
    :replace(label) => try_replacements(edit model, label)
    :place(id, member) => {
      place_user(id.name, member.tier.name, member.cohort)
      model.members[id] = member
    }
    :forget(id) => {
      expected = if model.members.swap_remove(id) is none { 404 } else { 204 }
      expect developer().delete("/users/{id.name}").status() == expected
    }
  }
}

// Lists two plans and two groups, and puts a user in each pair of them.
fn first_model() -> Model {
  expect developer().put("/plans", `{"plans":["free","pro"]}`).status() == 200
  expect developer().put("/groups", `{"groups":[1,2]}`).status() == 200

  var model = Model {}
  for at, label in Label.all { take_action(edit model, :place(label, every_member[at])) }

  model
}

test "the service agrees with a plain model" (first_rules: [Rule; 4], actions: Actions) {
  set_time_limit(5m)
  with_server(() => {
    var model = first_model()
    for at, label in Label.all { take_action(edit model, :set_switch(label, first_rules[at])) }
    check_answers(model)

    for action in actions {
      take_action(edit model, action)
      check_answers(model)
    }
  })
}

fn needing(needs: [(Label, Bool)]) -> Rule {
  Rule { tiers: none, cohorts: none, needs: Map.of_pairs(needs) }
}

// Generated switches seldom line up like these: b is retired, and c and d both require it.
test "each kind of replacement and edit agrees with the model, by request and by hand" {
  set_time_limit(5m)
  way = each(Way.all)
  retired = each(
    needing([]),
    Rule { ..needing([]), tiers: Set<Tier>() },
    needing([(:a, true)]),
    needing([(:a, false)]),
  )

  wanted = each(true, false)
  with_server(() => {
    var model = first_model()
    edit_switch(edit model, :a, Rule { ..needing([]), tiers: Set.of([Tier.pro]) })
    edit_switch(edit model, :b, retired)
    edit_switch(edit model, :c, needing([(:b, wanted)]))
    edit_switch(edit model, :d, needing([(:a, true), (:b, wanted)]))

    shown = all_advice()
    follow(
      edit model,
      shown.first_where(advice => advice.name is :b) else panic("b decides nothing"),
      way,
    )
    check_answers(model)
  })
}
