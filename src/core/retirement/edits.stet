// The edits that a retirement makes to the switches that required the retired one.
import json { Json }
import ../board { Board, needs }
import ../names { Group, Name, Plan, UserId }
import ../switch { State, Switch }
import ./replacements { Replacement }

pub data Condition { switch: Name, state: State }

// How a switch that required the retired one has to change. Each case drops that prerequisite.
pub type Edit = drop_prerequisite | require_instead(Condition) | cover_no_plans
pub Edit is Json { tag = :member("kind") }

// The edit for each switch that requires the retired one.
pub type Edits = Map<Name, Edit>

// What an edit tells a person to do, as README.md puts it.
pub spec fn follows(after: Switch, before: Switch, retired: Name, shown: Edit) -> Bool {
  every plan: Plan {
    after.plans.has(plan) == (before.plans.has(plan) and shown is not :cover_no_plans)
  }
    and every group: Group { after.groups.has(group) == before.groups.has(group) }
    and every id: UserId {
      after.include.has(id) == (before.include.has(id) and shown is not :cover_no_plans)
        and after.exclude.has(id) == before.exclude.has(id)
    }
    and every other: Name {
      if other == retired {
        not after.requires.has(other)
      } else if shown is :require_instead(condition) and other == condition.switch {
        after.requires.get(other) == some(condition.state)
      } else {
        after.requires.get(other) == before.requires.get(other)
      }
    }
}

// If the dependent's conditions can never be met, it has to stay off once one of them is dropped.
pub fn edit_for(dependent: Switch, retired: Name, replacement: Replacement) -> Edit {
  require dependent.requires.has(retired)

  state = dependent.requires[retired]
  condition = match replacement {
    :always_on => return if state is :on { :drop_prerequisite } else { :cover_no_plans }
    :always_off => return if state is :off { :drop_prerequisite } else { :cover_no_plans }
    :same_as(other) => Condition { switch: other.switch, state }
    :opposite_of(other) => Condition { switch: other.switch, state: state.opposite() }
  }

  existing = dependent.requires.get(condition.switch) else return :require_instead(condition)
  if existing == condition.state { :drop_prerequisite } else { :cover_no_plans }
}

pub spec fn are_suggested(
  edits: Edits,
  board: Board,
  retired: Name,
  replacement: Replacement,
) -> Bool {
  every name: Name {
    if needs(board.switches, name, retired) {
      edits.get(name) == some(edit_for(board.switches[name], retired, replacement))
    } else {
      not edits.has(name)
    }
  }
}

pub fn edits_for(board: Board, retired: Name, replacement: Replacement) -> Edits {
  claim are_suggested(result, board, retired, replacement)

  var edits = Edits()
  for name, switch in board.switches {
    if switch.requires.has(retired) { edits[name] = edit_for(switch, retired, replacement) }
  }

  edits
}
