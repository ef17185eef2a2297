// Writes the model's values as requests, and reads the service's replies as the model's values.
import json
import sim
import server/scenarios { Reply }
import ./model { Advice, Cohort, Label, Member, Rule, Steps, Substitute, Tier, label_of }
import ./scene { developer, switch_json, try_preview, try_retirement }

pub fn rule_json(rule: Rule) -> Text {
  switch_json(
    rule.tiers.map(tiers => json.encode(tiers.map(tier => tier.name))) else `"all"`,
    rule.cohorts.map(cohorts => json.encode(cohorts.keys())) else `"all"`,
    json.encode(
      Map.of_pairs(rule.needs.map((label, on) => (label.name, if on { "on" } else { "off" })))
    ),
    json.encode(rule.included.keys()),
    json.encode(rule.excluded.keys()),
    json.encode(rule.is_kept),
  )
}

pub fn ask_for_preview(label: Label, rule: Rule, query: Str = "") -> Reply {
  try_preview(label.name, rule_json(rule), query)
}

pub fn ask_to_retire(label: Label, replacement: Substitute, edits: Steps? = none) -> Reply {
  try_retirement(
    label.name,
    json.encode(replacement),
    edits.map(steps => json.encode(steps)) else "",
  )
}

pub fn list_at<T: json.Json + Owned>(reply: Reply, path: Str) -> List<T> {
  json.decode<List<T>>(reply.json_at(path)) catch _ { panic("it's not that kind of list") }
}

data Listing<T> { items: List<T>, next: Text? }
Listing<T: json.Json> is json.Json

// Reads a list to its end, in pages of a random size. `ask` returns the page's JSON for a query
// string.
pub fn all_pages<T: json.Json + Owned + Copy>(ask: fn(Str) -> Text) -> List<T> {
  limit = 1 + Sim.below(3)
  var items = List<T>(), query = "?limit={limit}"
  loop {
    page = json.decode<Listing<T>>(ask(query)) catch _ { panic("it's not a page") }
    items.extend(page.items)
    expect page.items.size <= limit and items.size <= Label.all.size

    next = page.next else return items
    expect page.items.size == limit
    query = "?limit={limit}&after={next}"
  }
}

pub data Person is json.Json { id: Label, plan: Tier, group: Cohort }

pub data Affected is json.Json {
  id: Label,
  plan: Tier,
  group: Cohort,
  gains: List<Label>,
  loses: List<Label>,
}

pub fn people(members: Map<Label, Member>) -> List<Person> {
  members.map((id, member) => Person { id, plan: member.tier, group: member.cohort })
}

pub fn in_order(ids: Set<Label>) -> List<Label> { Label.all.filter(id => ids.has(id)) }

data Extras is json.Json { include: List<Label>?, exclude: List<Label>?, keep: Bool? }

// A list has to be in order, and left out if it's empty.
fn ids_of(shown: List<Label>?) -> Set<Label> {
  listed = shown else return Set()
  expect not listed.is_empty() and listed == in_order(Set.of(listed))
  Set.of(listed)
}

pub fn rule_at(reply: Reply, path: Str) -> Rule {
  var rule = Rule { tiers: none, cohorts: none, needs: Map() }
  if reply.json_at("{path}.plans") != `"all"` {
    plans = list_at<Text>(reply, "{path}.plans")
    rule.tiers = Set.of(Tier.all.filter(tier => plans.has(tier.name)))
  }

  if reply.json_at("{path}.groups") != `"all"` {
    rule.cohorts = Set.of(list_at<Cohort>(reply, "{path}.groups"))
  }

  requires = json.decode<Map<Text, Text>>(reply.json_at("{path}.requires")) catch _ {
    panic("not a map")
  }

  for name, state in requires { rule.needs[label_of(name)] = state == "on" }

  extras = json.decode<Extras>(reply.json_at(path)) catch _ { panic("it's not a switch") }
  expect extras.keep != some(false)
  Rule {
    ..rule,
    included: ids_of(extras.include),
    excluded: ids_of(extras.exclude),
    is_kept: extras.keep is not none,
  }
}

pub fn edited_rules(retired: Reply) -> Map<Label, Rule> {
  expect retired.status() == 200
  Map.of_pairs(List.filled_by(retired.int_at("edited.size"), at => {
    (label_of(retired.text_at("edited.{at}.name")), rule_at(retired, "edited.{at}"))
  }))
}

pub fn all_advice() -> List<Advice> {
  list_at<Advice>(developer().get("/retirements"), "retirements")
}
