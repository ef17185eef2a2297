// Removes a switch that decides nothing, and edits those that required it so that no user notices.
// The folder retirement/ has a module for each step.
part proofs/retirement

import ./audience { covers, is_on, is_unnamed, unnamed_users_are_alike }
import ./board { Board, all_prerequisites_come_first, needs, prerequisites_come_first }
import ./names { Group, Name, Plan }
import ./retirement/edits { Edits, edit_for, follows }
import ./retirement/eligibility {
  Refusal, can_retire, is_expected, is_in_the_way, refusal_of, require_expected,
}
import ./retirement/links { is_link, only_follows }
import ./retirement/promises {
  has_kept_setups, has_same_features, is_among, is_safe_to_delete, is_safe_to_save,
  kill_switches_still_work,
}
import ./retirement/replacements { Replacement, is_candidate, replaces, says_on }
import ./retirement/rewriting { is_rewrite, is_without, without }
import ./retirement/suggestions { Suggestion }
import ./retirement/survey { Survey }
import ./segments { Segment }
import ./switch { State, Switch, Switches, has_same_setup }

// Returns the board without the switch.
pub fn retire(
  board: Board,
  name: Name,
  replacement: Replacement,
  expected: Edits?,
  segments: [Segment],
) -> Board {
  claim succeeds
    == (can_retire(replacement, board, name, segments)
      and is_expected(expected, board, name, replacement))
  claim succeeds or fails Refusal
  claim if board.switches.has(name) and board.switches[name].is_kept { fails Refusal.kept }

  // It makes the edits that a suggestion shows and nothing else, and that does no harm.
  claim if succeeds { is_without(result, board, name, replacement) }
  claim if succeeds { is_safe_to_delete(board, name, replacement, segments) }
  claim if succeeds { is_safe_to_save(result, board, name, expected, segments) }

  if refusal_of(Survey(board, segments), name, replacement) is some(refusal) { fail refusal }
  require_expected(expected, board, name, replacement)

  after = without(board, name, replacement)
  proof features_stay(after, board, name, replacement, segments)
  proof kill_switches_stay(after, board, name, replacement, segments)
  after
}

// Someone who follows a suggestion by hand makes its edits one at a time, and then deletes the
// switch. No feature changes at any point on the way, whatever their order.
pub proof fn editing_by_hand_changes_nothing(
  shown: Suggestion,
  before: Board,
  after: Board,
  segments: [Segment],
) {
  require shown.is_for(before, segments)
  require every name, switch in after.switches {
    before.switches.get(name) is some(was)
      and (identical(switch, was)
        or (shown.edits.has(name) and follows(switch, was, shown.name, shown.edits[name])))
  }

  claim has_same_features(after, before, before, segments)

  features_stay(after, before, shown.name, shown.replacement, segments)
}

// Nor does a suggestion tell them to change a kept switch's plans, groups or named users.
pub proof fn editing_by_hand_spares_kept(
  shown: Suggestion,
  board: Board,
  segments: [Segment],
  name: Name,
  edited: Switch,
) {
  require shown.is_for(board, segments) and shown.edits.has(name)
  require board.switches[name].is_kept
  require follows(edited, board.switches[name], shown.name, shown.edits[name])

  spec was = board.switches[name]
  claim every plan: Plan { edited.plans.has(plan) == was.plans.has(plan) }
  claim every group: Group { edited.groups.has(group) == was.groups.has(group) }
  claim edited.include == was.include and edited.exclude == was.exclude
}
