// A slow, plain version of the service, written from SPEC.md. It uses nothing of the real one's.

pub type Label = a | b | c | d
pub type Tier = free | pro
pub type Cohort = Int where 1 <= it <= 2

pub data Member { tier: Tier, cohort: Cohort }

pub const every_member: List<Member> =
  Tier.all.flat_map(tier => { [Member { tier, cohort: 1 }, Member { tier, cohort: 2 }] })

// A list that's none covers all.
pub data Rule { tiers: Set<Tier>?, cohorts: Set<Cohort>?, needs: Map<Label, Bool> }

pub data Model { rules: Map<Label, Rule> = Map(), members: Map<Label, Member> = Map() }

pub fn Model.gets(self, member: Member, label: Label) -> Bool {
  rule = @rules.get(label) else return false
  if rule.tiers is some(tiers) and not tiers.has(member.tier) { return false }
  if rule.cohorts is some(cohorts) and not cohorts.has(member.cohort) { return false }
  rule.needs.all((other, wanted) => @gets(member, other) == wanted)
}

// Whether `from` leads to `to` by one or more prerequisites, and at most `steps`.
pub fn Model.leads(self, from: Label, to: Label, steps: Int = Label.all.size) -> Bool {
  rule = @rules.get(from) else return false
  steps > 0 and rule.needs.any((next, _) => next == to or @leads(next, to, steps - 1))
}

pub fn Model.is_required(self, label: Label) -> Bool {
  @rules.any((_, rule) => rule.needs.has(label))
}

pub fn Model.decides_nothing(self, label: Label) -> Bool {
  every_member.all(member => @gets(member, label))
    or every_member.all(member => not @gets(member, label))
    or @rules[label].needs.any((other, wanted) => {
      every_member.all(member => @gets(member, label) == (@gets(member, other) == wanted))
    })
}
