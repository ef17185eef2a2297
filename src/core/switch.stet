// One switch, as the developer wrote it.
import json { Json }
import ./names { Group, Name, Plan, UserId }

// The plans or the groups that a switch covers. `all` includes those that are listed later.
pub type Cover<T: Key> = all | only(Set<T>)

pub fn Cover.has<T: Key>(self, item: T) -> Bool {
  match self {
    :all => true
    :only(listed) => listed.has(item)
  }
}

pub fn Cover.is_empty<T: Key>(self) -> Bool { self is :only(listed) and listed.is_empty() }

// Returns none if it covers all.
pub fn Cover.listed<T: Key + Copy>(self) -> List<T>? {
  if self is :only(listed) { listed.keys() } else { none }
}

pub table State | is_on: Bool {
  on            | true
  off           | false
}

pub fn State.opposite(self) -> State {
  if self is :on { :off } else { :on }
}

pub data Switch {
  plans: Cover<Plan>,
  groups: Cover<Group>,
  requires: Map<Name, State>,
  include: Set<UserId> = Set(),
  exclude: Set<UserId> = Set(),
  is_kept: Bool = false,
}

pub fn Switch.named_users(self) -> Set<UserId> { @include.union(@exclude) }

// At most its prerequisites differ.
pub spec fn has_same_setup(after: Switch, before: Switch) -> Bool {
  after.plans == before.plans
    and after.groups == before.groups
    and after.include == before.include
    and after.exclude == before.exclude
    and after.is_kept == before.is_kept
}

pub type Switches = Map<Name, Switch>

pub State is Json

// In JSON, a list of users may repeat an id. It's written in order, and left out if it's empty.
pub data WrittenSwitch {
  plans: Cover<Plan>,
  groups: Cover<Group>,
  requires: Map<Name, State>,
  include: List<UserId> = [],
  exclude: List<UserId> = [],
  keep: Bool = false,
}

pub WrittenSwitch is Json { omits_defaults = true }

pub fn Switch.written(self) -> WrittenSwitch {
  WrittenSwitch {
    plans: @plans,
    groups: @groups,
    requires: @requires,
    include: @include.keys().sorted(),
    exclude: @exclude.keys().sorted(),
    keep: @is_kept,
  }
}

pub fn WrittenSwitch.switch(self) -> Switch {
  claim identical(result.plans, @plans) and identical(result.groups, @groups)
  claim identical(result.requires, @requires) and result.is_kept == @keep
  claim every id: UserId {
    result.include.has(id) == @include.has(id) and result.exclude.has(id) == @exclude.has(id)
  }

  Switch {
    plans: @plans,
    groups: @groups,
    requires: @requires,
    include: Set.of(@include),
    exclude: Set.of(@exclude),
    is_kept: @keep,
  }
}

// In JSON, a cover is "all" or a list. It's never null or left out, so that a slip in a client
// can't turn a feature on for everyone.
pub type All = all
pub type WrittenCover<T> = word(All) | list(List<T>)
pub WrittenCover<T: Json> is Json { tag = :untagged }

pub Cover<T: Key + Copy + Owned + Ordered> is StandIn {
  fn stand_in(self) -> WrittenCover<T> {
    match self {
      :all => :word(:all)
      :only(listed) => :list(listed.keys().sorted())
    }
  }

  fn from_stand_in(take written: WrittenCover<T>) -> Cover<T>? {
    match written {
      :word(_) => :all
      :list(listed) => :only(Set.of(listed))
    }
  }
}
