// One switch, as the developer wrote it.
import ./names { Group, Name, Plan }

// The plans or the groups that a switch covers. `all` includes those that are listed later.
pub type Cover<T: Key> = all | only(Set<T>)

pub table State | is_on: Bool {
  on            | true
  off           | false
}

pub data Switch { plans: Cover<Plan>, groups: Cover<Group>, requires: Map<Name, State> }

pub type Switches = Map<Name, Switch>
