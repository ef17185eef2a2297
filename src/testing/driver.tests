// Takes each action on both the service and the model, and expects them to agree.
import json
import sim
import server/scenarios { Reply }
import ./model {
  Advice, Cohort, Label, Member, Model, Rule, Steps, Substitute, Tier, every_step, every_substitute,
}
import ./replies {
  Affected, Person, all_advice, all_pages, ask_for_preview, ask_to_retire, edited_rules, in_order,
  list_at, people, rule_at, rule_json,
}
import ./scene { app, developer, try_switch }

fn check_people(path: Str, members: Map<Label, Member>) {
  expect all_pages<Person>(query => developer().get("{path}{query}").body)
    == people(members).sorted_by(person => Int(person.id))
}

fn check_preview(ask: fn(Str) -> Reply, before: Model, after: Model) {
  var affected = List<Affected>()
  for id in Label.all {
    member = before.members.get(id) else continue
    gains =
      Label.all.filter(label => after.user_gets(id, label) and not before.user_gets(id, label))
    loses =
      Label.all.filter(label => before.user_gets(id, label) and not after.user_gets(id, label))
    if gains.is_empty() and loses.is_empty() { continue }

    affected.push(Affected { id, plan: member.tier, group: member.cohort, gains, loses })
  }

  expect affected == all_pages<Affected>(query => {
    shown = ask(query)
    check_totals(shown, before, after)
    shown.json_at("users")
  })
}

fn check_totals(shown: Reply, before: Model, after: Model) {
  var changed = 0
  for label in Label.all {
    gains = before.members.count(
      (id, _) => after.user_gets(id, label) and not before.user_gets(id, label)
    )
    losses = before.members.count(
      (id, _) => before.user_gets(id, label) and not after.user_gets(id, label)
    )
    if gains + losses == 0 { continue }

    expected = json.object().put("name", label.name).put("gains", gains).put("losses", losses)
    expect shown.json_at("features.{changed}") == expected.finish()
    changed += 1
  }

  expect shown.int_at("features.size") == changed
}

// Most generated changes name something unknown, or drop something that's in use. So once one has
// been refused for that, this and the functions like it try again without that part.
pub fn edit_switch(edit model: Model, label: Label, rule: Rule) {
  var after = copy model
  after.rules[label] = rule
  (fault, is_circle) = (after.fault(), after.leads(label, label))
  if fault is none and not is_circle {
    check_preview(query => ask_for_preview(label, rule, query), model, after)
    expect try_switch(label.name, rule_json(rule)).status() == 200
    model = after
    return
  }

  shown = ask_for_preview(label, rule)
  refused = try_switch(label.name, rule_json(rule))
  expect shown.status() == refused.status() and shown.body == refused.body

  // An edit with both a circle and an unknown prerequisite is refused for whichever is found first.
  has_both = is_circle and fault == "unknown_prerequisite"
  if fault is none or (has_both and refused.status() == 409) {
    circle = list_at<Label>(refused, "circle")
    expect refused.status() == 409 and circle.size >= 2
    expect circle.first() == label and circle.last() == label
    for at in 1..circle.size { expect after.rules[circle[at - 1]].needs.has(circle[at]) }
  } else {
    expect refused.status() == 422 and fault == refused.text_at("error")
  }

  if fault == "included_and_excluded" {
    expect list_at<Label>(refused, "users") == in_order(rule.in_both())
  } else if fault == "unknown_user" {
    expect list_at<Label>(refused, "users")
      == in_order(rule.named().filter(id => not model.members.has(id)))
  }

  if fault is not none { edit_switch(edit model, label, model.known_part_of(rule)) }
}

pub fn set_tiers(edit model: Model, tiers: Set<Tier>) {
  reply = developer().put("/plans", json.object().put("plans", tiers.keys()).finish())
  in_use = model.used_tiers().difference(tiers)
  if not in_use.is_empty() {
    expect reply.status() == 409 and Set.of(list_at<Tier>(reply, "plans")) == in_use
    check_catalog(model)
    return set_tiers(edit model, tiers.union(in_use))
  }

  expect reply.status() == 200
  model.tiers = tiers
}

pub fn set_cohorts(edit model: Model, cohorts: Set<Cohort>) {
  reply = developer().put("/groups", json.object().put("groups", cohorts.keys()).finish())
  in_use = model.used_cohorts().difference(cohorts)
  if not in_use.is_empty() {
    expect reply.status() == 409 and Set.of(list_at<Cohort>(reply, "groups")) == in_use
    check_catalog(model)
    return set_cohorts(edit model, cohorts.union(in_use))
  }

  expect reply.status() == 200
  model.cohorts = cohorts
}

fn place_one(edit model: Model, id: Label, member: Member) {
  body = json.object().put("plan", member.tier).put("group", member.cohort).finish()
  is_listed = model.every_member().has(member)
  expect developer().put("/users/{id.name}", body).status() == if is_listed { 200 } else { 422 }
  if is_listed { model.members[id] = member }
}

fn place_batch(edit model: Model, batch: Map<Label, Member>) {
  reply = developer().post("/users", json.object().put("users", people(batch)).finish())
  var after = copy model
  for id, member in batch { after.members[id] = member }

  if after.fault() is some(code) {
    expect reply.status() == 422 and reply.text_at("error") == code
    check_people("/users", model.members)
    return place_batch(edit model, batch.filter((_, member) => after.every_member().has(member)))
  }

  expect reply.status() == 204
  model = after
}

fn empties_any(steps: Steps) -> Bool { steps.any((_, step) => step is :cover_no_plans) }

// For each switch, its edit is left out or is a drawn one, as it might be in a stale suggestion.
fn try_other_edits(label: Label, substitute: Substitute, steps: Steps) {
  var attempts = List<Steps?>()
  if empties_any(steps) { attempts.push(none) }
  for other in Label.all {
    var changed = copy steps
    changed[other.name] = every_step()[Sim.below(every_step().size)]
    attempts.extend([changed, steps.filter((name, _) => name != other.name)])
  }

  for edits in attempts.filter(each => each != some(steps)) {
    refused = ask_to_retire(label, substitute, edits)
    expect refused.status() == 409 and refused.text_at("error") == "edits_differ"
    expect json.try_decode<Steps>(refused.json_at("edits")) == some(steps)
  }
}

fn try_retiring_kept(label: Label) {
  for substitute in every_substitute() {
    refused = ask_to_retire(label, substitute)
    expect refused.status() == 409 and refused.text_at("error") == "switch_kept"
  }
}

fn try_wrong_replacement(label: Label, wrong: Substitute) {
  refused = ask_to_retire(label, wrong)
  expect refused.status() == 409 and refused.text_at("error") == "not_replaceable"
}

fn try_harmful_replacement(model: Model, label: Label, harmful: Substitute) {
  refused = ask_to_retire(label, harmful, model.steps_for(harmful, label))
  expect refused.status() == 409 and model.objections(harmful, label).any(objection => {
    refused.text_at("error") == objection.code
      and list_at<Label>(refused, objection.member) == objection.listed
  })
}

fn check_no_harm(before: Model, after: Model, retired: Label) {
  expect not after.is_required(retired) and after.preserves_features_of(before)
  expect after.preserves_kept_setups_of(before) and after.preserves_kill_switches_of(before)
  expect after.preserves_exclusions_of(before, retired)
}

// The model takes the switches that the reply shows, which have to be as the edits would leave
// them.
fn retire(edit model: Model, advice: Advice) {
  gives_edits = empties_any(advice.edits) or Sim.below(2) == 0
  edits = if gives_edits { some(advice.edits) } else { none }
  retired = ask_to_retire(advice.name, advice.replacement, edits)
  before = copy model
  model.rules.swap_remove(advice.name)
  for edited, rule in edited_rules(retired) { model.rules[edited] = rule }

  expect model == before.after_following(advice)
  check_no_harm(before, model, advice.name)
}

// Tries each replacement that should be refused, and then retires the switch if any is left. That
// one needn't be the one that's suggested.
pub fn try_replacements(edit model: Model, label: Label) {
  if not model.rules.has(label) {
    expect ask_to_retire(label, :always_off).status() == 404
    return
  }

  if model.rules[label].is_kept { return try_retiring_kept(label) }

  var allowed = List<Substitute>()
  for substitute in every_substitute() {
    if not model.can_use(substitute, label) {
      try_wrong_replacement(label, substitute)
    } else if not model.objections(substitute, label).is_empty() {
      try_harmful_replacement(model, label, substitute)
    } else {
      allowed.push(substitute)
    }
  }

  replacement = allowed.last() else return
  edits = model.steps_for(replacement, label)
  try_other_edits(label, replacement, edits)
  retire(edit model, Advice { name: label, replacement, edits })
}

pub type Way = by_request | by_hand

// The model makes the edits that were shown, and the service has to end up the same.
pub fn follow(edit model: Model, advice: Advice, way: Way) {
  (before, after) = (copy model, model.after_following(advice))
  expect after.preserves_features_of(before)

  edited = after.rules.filter((label, _) => advice.edits.has(label.name))
  match way {
    :by_request =>
      expect edited_rules(ask_to_retire(advice.name, advice.replacement, advice.edits)) == edited
    :by_hand => {
      for label, rule in edited {
        edit_switch(edit model, label, rule)
        expect model.rules[label] == rule and model.preserves_features_of(before)
      }

      expect developer().delete("/switches/{advice.name.name}").status() == 204
    }
  }

  model = after
}

pub fn check_advice(model: Model) {
  shown = all_advice()
  expect shown.map(advice => advice.name) == Label.all.filter(
    label => model.rules.has(label)
      and model.decides_nothing(label)
      and not model.has_to_stay(label)
  )
  for advice in shown {
    expect model.can_use(advice.replacement, advice.name)
    expect model.objections(advice.replacement, advice.name).is_empty()
    check_no_harm(model, model.after_following(advice), advice.name)
  }
}

fn check_catalog(model: Model) {
  expect list_at<Tier>(developer().get("/plans"), "plans")
    == Tier.all.filter(tier => model.tiers.has(tier))
  expect list_at<Cohort>(developer().get("/groups"), "groups") == model.cohorts.keys().sorted()
}

pub fn check_answers(model: Model) {
  check_catalog(model)
  check_people("/users", model.members)

  labels = Label.all.filter(label => model.rules.has(label))
  for id, _ in model.members {
    expected = Map.of(labels, label => (label.name, model.user_gets(id, label)))
    expect app().get("/users/{id.name}/features").json_at("features") == json.encode(expected)
  }

  listed = developer().get("/switches")
  expect listed.int_at("switches.size") == labels.size
  for at, label in labels {
    told = model.members.filter((id, _) => model.user_gets(id, label))
    expect listed.text_at("switches.{at}.name") == label.name
    expect rule_at(listed, "switches.{at}") == model.rules[label]
    expect listed.int_at("switches.{at}.audience") == told.size
    check_people("/switches/{label.name}/audience", told)
  }

  check_advice(model)
}

pub type Action =
  | set_switch(Label, Rule)
  | delete(Label)
  | retire(Label, Way)
  | replace(Label)
  | place(Label, Member)
  | place_batch(Map<Label, Member>)
  | forget(Label)
  | set_tiers(Set<Tier>)
  | set_cohorts(Set<Cohort>)

pub fn take_action(edit model: Model, action: Action) {
  match action {
    :set_switch(label, rule) => edit_switch(edit model, label, rule)
    :delete(label) => {
      expected = if not model.rules.has(label) {
        404
      } else if model.is_required(label) {
        409
      } else {
        204
      }

      expect developer().delete("/switches/{label.name}").status() == expected
      if expected == 204 { model.rules.swap_remove(label) }
    }
    :retire(label, way) => {
      shown = all_advice()
      if not shown.is_empty() { follow(edit model, shown[Int(label) % shown.size], way) }
    }
    :replace(label) => try_replacements(edit model, label)
    :set_tiers(tiers) => set_tiers(edit model, tiers)
    :set_cohorts(cohorts) => set_cohorts(edit model, cohorts)
    :place(id, member) => place_one(edit model, id, member)
    :place_batch(batch) => place_batch(edit model, batch)
    :forget(id) => {
      expected = if model.forget(id) { 204 } else { 404 }
      expect developer().delete("/users/{id.name}").status() == expected
    }
  }
}

// Lists two plans and two groups, and puts a user in each pair of them.
pub fn first_model() -> Model {
  var model = Model {}
  set_tiers(edit model, Set.of([Tier.free, :pro]))
  set_cohorts(edit model, Set.of([1, 2]))
  members = model.every_member()
  for at, label in Label.all { place_one(edit model, label, members[at]) }

  model
}
