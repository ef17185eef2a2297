// A slow, plain version of the service, written from the rules in SPEC.md, README.md and NOTES.md.
// It uses nothing of the real one's, so that one slip can't change both.
import json { Json }

pub type Label = a | b | c | d
pub type Tier = free | pro | team
pub type Cohort = Int where 1 <= it <= 3

pub Label is Json
pub Tier is Json

pub fn label_of(text: Str) -> Label {
  Label.from_name(text) else panic("it's not one of the labels")
}

pub data Member { tier: Tier, cohort: Cohort }

// A list that's none covers all.
pub data Rule {
  tiers: Set<Tier>?,
  cohorts: Set<Cohort>?,
  needs: Map<Label, Bool>,
  included: Set<Label> = Set(),
  excluded: Set<Label> = Set(),
  is_kept: Bool = false,
}

pub fn Rule.named(self) -> Set<Label> { @included.union(@excluded) }

pub fn Rule.in_both(self) -> Set<Label> { @included.intersection(@excluded) }

// A user, or with no id, someone who signs up later.
pub data Someone { id: Label?, member: Member }

pub data Model {
  tiers: Set<Tier> = Set(),
  cohorts: Set<Cohort> = Set(),
  rules: Map<Label, Rule> = Map(),
  members: Map<Label, Member> = Map(),
}

// Everyone who could sign up.
pub fn Model.every_member(self) -> List<Member> {
  @tiers.keys().flat_map(tier => @cohorts.map(cohort => Member { tier, cohort }))
}

pub fn Model.user(self, id: Label) -> Someone { Someone { id, member: @members[id] } }

// Everyone who could sign up, and every user, whether or not they're named.
fn Model.everyone(self) -> List<Someone> {
  @every_member().map(member => Someone { id: none, member }) + @members.map((id, _) => @user(id))
}

pub fn Model.used_tiers(self) -> Set<Tier> {
  var used = Set.of(@members.map((_, member) => member.tier))
  for _, rule in @rules { used.add_all(rule.tiers else continue) }

  used
}

pub fn Model.used_cohorts(self) -> Set<Cohort> {
  var used = Set.of(@members.map((_, member) => member.cohort))
  for _, rule in @rules { used.add_all(rule.cohorts else continue) }

  used
}

// The code that refuses a change which would leave things like this, if they name what doesn't
// exist, or put a user in both of a switch's lists.
pub fn Model.fault(self) -> Text? {
  if not @tiers.has_all(@used_tiers()) { return "unknown_plan" }
  if not @cohorts.has_all(@used_cohorts()) { return "unknown_group" }
  if @rules.any((_, rule) => not rule.in_both().is_empty()) { return "included_and_excluded" }
  if @rules.any((_, rule) => rule.named().any(id => not @members.has(id))) { return "unknown_user" }
  if Label.all.any(label => @is_required(label) and not @rules.has(label)) {
    return "unknown_prerequisite"
  }

  none
}

pub fn Model.known_part_of(self, rule: Rule) -> Rule {
  Rule {
    tiers: rule.tiers.map(tiers => tiers.intersection(@tiers)),
    cohorts: rule.cohorts.map(cohorts => cohorts.intersection(@cohorts)),
    needs: rule.needs.filter((other, _) => @rules.has(other)),
    included: rule.included.difference(rule.excluded).filter(id => @members.has(id)),
    excluded: rule.excluded.difference(rule.included).filter(id => @members.has(id)),
    is_kept: rule.is_kept,
  }
}

pub fn Model.gets(self, who: Someone, label: Label) -> Bool {
  rule = @rules.get(label) else return false
  if rule.excluded.any(id => who.id == id) { return false }
  if not rule.included.any(id => who.id == id) {
    if rule.tiers is some(tiers) and not tiers.has(who.member.tier) { return false }
    if rule.cohorts is some(cohorts) and not cohorts.has(who.member.cohort) { return false }
  }

  rule.needs.all((other, wanted) => @gets(who, other) == wanted)
}

pub fn Model.user_gets(self, id: Label, label: Label) -> Bool { @gets(@user(id), label) }

// Returns whether there was such a user.
pub fn Model.forget(edit self, id: Label) -> Bool {
  for label in @rules.keys() {
    @rules[label].included.swap_remove(id)
    @rules[label].excluded.swap_remove(id)
  }

  @members.swap_remove(id) is not none
}

// Whether `from` leads to `to` by one or more prerequisites, and at most `steps`.
pub fn Model.leads(self, from: Label, to: Label, steps: Int = Label.all.size) -> Bool {
  rule = @rules.get(from) else return false
  steps > 0 and rule.needs.any((next, _) => next == to or @leads(next, to, steps - 1))
}

pub fn Model.is_required(self, label: Label) -> Bool {
  @rules.any((_, rule) => rule.needs.has(label))
}

pub fn Model.decides_nothing(self, label: Label) -> Bool {
  everyone = @everyone()
  if everyone.is_empty() { return false }
  everyone.all(who => @gets(who, label))
    or everyone.all(who => not @gets(who, label))
    or @rules[label].needs.any((other, wanted) => {
      everyone.all(who => @gets(who, label) == (@gets(who, other) == wanted))
    })
}

// A suggestion, as README.md describes it to someone who retires a switch by hand.
pub data Advice is Json { name: Label, replacement: Substitute, edits: Map<Text, Step> }
pub data Other { switch: Label }
pub type Substitute = always_on | always_off | same_as(Other) | opposite_of(Other)
pub Substitute is Json { tag = :member("kind") }

pub type Wanted = on | off
pub data Need { switch: Label, state: Wanted }
pub type Step = drop_prerequisite | require_instead(Need) | cover_no_plans
pub Step is Json { tag = :member("kind") }

pub fn every_substitute() -> List<Substitute> {
  var all: List<Substitute> = [:always_on, :always_off]
  for switch in Label.all {
    all.extend([:same_as(Other { switch }), :opposite_of(Other { switch })])
  }

  all
}

pub fn Model.can_use(self, substitute: Substitute, label: Label) -> Bool {
  needs = @rules[label].needs
  not @everyone().is_empty() and @everyone().all(who => {
    gets = @gets(who, label)
    match substitute {
      :always_on => gets
      :always_off => not gets
      :same_as(other) => needs.has(other.switch) and gets == @gets(who, other.switch)
      :opposite_of(other) => needs.has(other.switch) and gets != @gets(who, other.switch)
    }
  })
}

// Whether the rule's prerequisites could never be met, with the substitute in `label`'s place.
fn Rule.is_ruled_out(self, substitute: Substitute, label: Label) -> Bool {
  wanted = @needs.get(label) else return false
  match substitute {
    :always_on => not wanted
    :always_off => wanted
    :same_as(other) => @needs.get(other.switch) == some(not wanted)
    :opposite_of(other) => @needs.get(other.switch) == some(wanted)
  }
}

fn Model.kept(self) -> List<Label> {
  Label.all.filter(label => @rules.get(label)?.is_kept == true)
}

fn Model.links_of(self, label: Label) -> List<Label> {
  needs = @rules[label].needs.keys()
  needs.filter(other => @rules[other].is_kept or not @links_of(other).is_empty())
}

// Whether it has no link, or this is one of the two ways to retire a switch that has.
fn Model.respects_links(self, substitute: Substitute, label: Label) -> Bool {
  (rule, links) = (@rules[label], @links_of(label))
  if links.is_empty() { return true }
  if substitute is :always_off {
    return rule.included.is_empty()
      and (rule.tiers == some(Set<Tier>()) or rule.cohorts == some(Set<Cohort>()))
  }

  [switch] = links else return false
  var without = copy self
  without.rules[label].needs.swap_remove(switch)
  without.can_use(:always_on, label)
    and substitute
      == if rule.needs[switch] {
        Substitute.same_as(Other { switch })
      } else {
        Substitute.opposite_of(Other { switch })
      }
}

// A refusal's code, and what it lists.
pub data Objection { code: Text, member: Text, listed: List<Label> }

// Each refusal that a right substitute may get, for a switch that isn't kept.
pub fn Model.objections(self, substitute: Substitute, label: Label) -> List<Objection> {
  behind = @kept().filter(other => @leads(label, other))
  cut_off = if @respects_links(substitute, label) { List<Label>() } else { behind }
  emptied = @kept().filter(other => @rules[other].is_ruled_out(substitute, label))
  forgotten =
    Label.all.filter(id => @rules[label].excluded.has(id) and substitute is not :always_off)
  [
    Objection { code: "switch_excludes", member: "users", listed: forgotten },
    Objection { code: "switch_kept", member: "switches", listed: cut_off },
    Objection { code: "switch_kept", member: "switches", listed: emptied },
  ].filter(objection => not objection.listed.is_empty())
}

// It's kept, or each way of retiring it would be refused.
pub fn Model.has_to_stay(self, label: Label) -> Bool {
  right = every_substitute().filter(each => @can_use(each, label))
  @rules[label].is_kept
    or (not right.is_empty() and right.all(each => not @objections(each, label).is_empty()))
}

pub type Steps = Map<Text, Step>

pub fn every_step() -> List<Step> {
  var all: List<Step> = [:drop_prerequisite, :cover_no_plans]
  for switch in Label.all {
    all.extend([Wanted.on, :off].map(state => Step.require_instead(Need { switch, state })))
  }

  all
}

fn Rule.step_for(self, substitute: Substitute, label: Label) -> Step {
  if @is_ruled_out(substitute, label) { return :cover_no_plans }
  (switch, is_on) = match substitute {
    :always_on | :always_off => return :drop_prerequisite
    :same_as(other) => (other.switch, @needs[label])
    :opposite_of(other) => (other.switch, not @needs[label])
  }

  if @needs.has(switch) { return :drop_prerequisite }
  :require_instead(Need { switch, state: if is_on { :on } else { :off } })
}

// The edits that retiring would make, last switch first, which isn't how the service lists them.
pub fn Model.steps_for(self, substitute: Substitute, label: Label) -> Steps {
  dependents = Label.all.filter(other => @rules.get(other) is some(rule) and rule.needs.has(label))
  Map.of(dependents.reversed(), other => (other.name, @rules[other].step_for(substitute, label)))
}

pub fn Model.after_following(self, advice: Advice) -> Model {
  var after = copy self
  for name, step in advice.edits {
    edit rule = after.rules[label_of(name)]
    expect rule.needs.swap_remove(advice.name) is not none
    match step {
      :drop_prerequisite => {}
      :require_instead(need) => rule.needs[need.switch] = need.state is :on
      :cover_no_plans => {
        rule.tiers = Set<Tier>()
        rule.included = Set()
      }
    }
  }

  after.rules.swap_remove(advice.name)
  after
}

pub fn Model.preserves_features_of(self, before: Model) -> Bool {
  @everyone().all(who => {
    @rules.all((label, _) => @gets(who, label) == before.gets(who, label))
  })
}

// Each switch that was kept is still here, and only its prerequisites may have changed.
pub fn Model.preserves_kept_setups_of(self, before: Model) -> Bool {
  before.rules.all((label, was) => {
    not was.is_kept or (@rules.get(label) is some(now) and now == Rule { ..was, needs: now.needs })
  })
}

fn Model.with_setup(self, label: Label, setup: Rule) -> Model {
  var changed = copy self
  changed.rules[label] = Rule { ..setup, needs: @rules[label].needs, is_kept: true }
  changed
}

// Turning any kept switch off or on, for everyone or for one user, does just what it did before.
pub fn Model.preserves_kill_switches_of(self, before: Model) -> Bool {
  on = Rule { tiers: none, cohorts: none, needs: Map() }
  off = Rule { ..on, tiers: Set<Tier>() }
  var setups: List<Rule> = [on, off]
  for id, _ in @members {
    setups.extend([Rule { ..on, excluded: Set.of([id]) }, Rule { ..off, included: Set.of([id]) }])
  }

  before.rules.all((label, rule) => {
    not rule.is_kept or setups.all(setup => {
      @with_setup(label, setup).preserves_features_of(before.with_setup(label, setup))
    })
  })
}

// Whoever the retired switch excluded gets the same features as they would have, wherever they
// move.
pub fn Model.preserves_exclusions_of(self, before: Model, retired: Label) -> Bool {
  before.rules[retired].excluded.all(id => @every_member().all(member => {
    who = Someone { id, member }
    @rules.all((label, _) => @gets(who, label) == before.gets(who, label))
  }))
}
