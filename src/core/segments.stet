// A switch only looks at a user's plan and group, so users who share both get the same features.
import ./names { Group, Plan }

pub data Segment { plan: Plan, group: Group }

// How many users a segment has.
pub data Headcount { segment: Segment, users: Size }

// The plans and the groups that a user may be in.
pub data Catalog { plans: List<Plan>, groups: List<Group> }

pub spec fn Catalog.allows(self, segment: Segment) -> Bool {
  @plans.has(segment.plan) and @groups.has(segment.group)
}

// Returns every plan with every group, whether or not anyone is there yet.
pub fn Catalog.segments(self) -> List<Segment> {
  claim every segment: Segment { result.has(segment) == @allows(segment) }

  var segments = List<Segment>()
  for plan in @plans {
    segments.append(@groups.map(group => Segment { plan, group }))
  }

  segments
}
