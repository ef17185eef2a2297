// A switch only looks at a user's plan and group, so users who share both get the same features.
import ./names { Group, Plan }

pub data Segment { plan: Plan, group: Group }
