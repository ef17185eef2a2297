// Users who share a plan and a group get the same features, unless a switch names one of them.
import ./names { Group, Plan, UserId }

// One user, or if `user` is none, all of those in the plan and the group whom no switch names.
pub data Segment { plan: Plan, group: Group, user: UserId? = none }

// How many users a segment has.
pub data Headcount { segment: Segment, users: Size }

// The plans and the groups that a user may be in.
pub data Catalog { plans: List<Plan>, groups: List<Group> }

pub spec fn Catalog.allows(self, segment: Segment) -> Bool {
  @plans.has(segment.plan) and @groups.has(segment.group) and segment.user is none
}

// Returns every plan with every group, whether or not anyone is there yet.
pub fn Catalog.segments(self) -> List<Segment> {
  claim every segment: Segment { result.has(segment) == @allows(segment) }

  var segments = List<Segment>()
  for plan in @plans {
    segments.append(@groups.map(group => Segment { plan, group }))
  }

  segments
}
