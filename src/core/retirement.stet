// Removes a switch that decides nothing, and edits those that required it so that no user notices.
part proofs/retirement

import json { Json }
import ./audience { covers, is_on }
import ./board { Board, is_chain, is_circle, needs, prerequisites_come_first }
import ./names { Name }
import ./redundancy { Replacement, is_candidate, replaces, says_on }
import ./segments { Segment }
import ./switch { State, Switch, Switches }

pub data Condition { switch: Name, state: State }

// How a switch that required the retired one has to change. Each case drops that prerequisite.
pub type Edit = drop_prerequisite | require_instead(Condition) | cover_no_plans
pub Edit is Json { tag = :member("kind") }

// If the dependent's conditions can never be met, it has to stay off once one of them is dropped.
pub fn edit_for(dependent: Switch, retired: Name, replacement: Replacement) -> Edit {
  require dependent.requires.has(retired)

  state = dependent.requires[retired]
  condition = match replacement {
    :always_on => return if state is :on { :drop_prerequisite } else { :cover_no_plans }
    :always_off => return if state is :off { :drop_prerequisite } else { :cover_no_plans }
    :same_as(other) => Condition { switch: other.switch, state }
    :opposite_of(other) => Condition { switch: other.switch, state: state.opposite() }
  }

  existing = dependent.requires.get(condition.switch) else return :require_instead(condition)
  if existing == condition.state { :drop_prerequisite } else { :cover_no_plans }
}

// Returns a remaining switch as it will be after the retirement.
fn rewritten(board: Board, name: Name, retired: Name, replacement: Replacement) -> Switch {
  proved require board.switches.has(name) and is_candidate(replacement, board, retired)
  claim needs(board.switches, name, retired) or identical(result, board.switches[name])
  claim only_needs_earlier(result, board, name, retired)
  claim every segment: Segment {
    if says_on(replacement, board, segment) == is_on(board, retired, segment) {
      is_met(result, board, segment) == is_on(board, name, segment)
    }
  }

  proof all_prerequisites_come_first(board)
  switch = board.switches[name]
  if not switch.requires.has(retired) { return switch }

  var edited = switch
  edited.requires.swap_remove(retired)
  match edit_for(switch, retired, replacement) {
    :drop_prerequisite => {}
    :require_instead(condition) => edited.requires[condition.switch] = condition.state
    :cover_no_plans => edited.plans = :only(Set())
  }

  edited
}

// Returns the board without the switch, or none if the replacement isn't right for it.
pub fn retire(board: Board, name: Name, replacement: Replacement, segments: [Segment]) -> Board? {
  claim succeeds and (result is not none) == replaces(replacement, board, name, segments)

  // Just that switch goes, and no remaining feature changes for anyone.
  claim if succeeds and result is some(after) {
    every other: Name {
      after.switches.has(other) == (board.switches.has(other) and other != name)
    }
  }

  claim if succeeds and result is some(after) {
    every other, _ in after.switches {
      every segment in segments { is_on(after, other, segment) == is_on(board, other, segment) }
    }
  }

  // Only its dependents are edited, so only they have to be saved.
  claim if succeeds and result is some(after) {
    every other, switch in after.switches {
      needs(board.switches, other, name) or identical(switch, board.switches[other])
    }
  }

  if not redundancy.can_replace(replacement, board, name, segments) { return none }

  var remaining = Switches()
  for other, _ in board.switches {
    invariant every done: Name {
      remaining.has(done) == (board.switches.has(done) and done != name and not _rest.has(done))
    }

    // The old order still holds, which is why the rewritten switches can't form a circle.
    invariant every done, switch in remaining { only_needs_earlier(switch, board, done, name) }
    invariant every done, switch in remaining {
      needs(board.switches, done, name) or identical(switch, board.switches[done])
    }

    invariant every segment in segments { agrees(remaining, board, segment) }

    if other != name {
      remaining[other] = rewritten(board, other, name, replacement)
    }
  }

  proof no_circle_is_made(remaining, board, name)
  after = Board(remaining)
  prove every other, _ in after.switches {
    every segment in segments { is_on(after, other, segment) == is_on(board, other, segment) }
  } by {
    all_answers_stay(after, board, other)
  }

  after
}
