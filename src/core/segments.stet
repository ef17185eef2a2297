// Users who share a plan and a group get the same features, unless a switch names one of them.
import ./names { Group, Plan, UserId }

// One user, or if `user` is none, all of those in the plan and the group whom no switch names.
pub data Segment { plan: Plan, group: Group, user: UserId? = none }

// The segment that its users would be in if no switch named them.
pub fn Segment.unnamed(self) -> Segment {
  claim result.plan == @plan and result.group == @group and result.user is none

  Segment { plan: @plan, group: @group }
}

// How many users a segment has.
pub data Headcount { segment: Segment, users: Size }

// Takes each named user out of their plan and group's total, and counts them alone.
pub fn set_apart(totals: [Headcount], named: [Segment]) -> List<Headcount> {
  var taken = Map<Segment, Int>()
  for user in named { taken.increment(user.unnamed()) }

  rest = totals.map(total => Headcount {
    ..total,
    users: total.users - (taken.get(total.segment) else 0),
  })

  rest + named.map(segment => Headcount { segment, users: 1 })
}

// The plans and the groups that a user may be in.
pub data Catalog { plans: List<Plan>, groups: List<Group> }

pub spec fn Catalog.allows(self, segment: Segment) -> Bool {
  @plans.has(segment.plan) and @groups.has(segment.group) and segment.user is none
}

// Returns every plan with every group, whether or not anyone is there yet.
pub fn Catalog.segments(self) -> List<Segment> {
  claim every segment: Segment { result.has(segment) == @allows(segment) }

  var segments = List<Segment>()
  for plan in @plans {
    segments.append(@groups.map(group => Segment { plan, group }))
  }

  segments
}
