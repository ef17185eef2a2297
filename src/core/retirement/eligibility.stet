// Whether a switch may be retired with a replacement, and if not, why.
import ../board { Board }
import ../names { Name }
import ../segments { Segment }
import ../switch { Switch }
import ./edits { Edits, are_suggested, edit_for, edits_for }
import ./links { preserves_links }
import ./replacements { Replacement, replaces }
import ./survey { Survey }

pub type Refusal =
  | kept
  | not_replaceable
  | excludes
  | would_cut_off_kept
  | would_empty_kept(List<Name>)
  | edits_differ(Edits)

pub spec fn can_retire(
  replacement: Replacement,
  board: Board,
  name: Name,
  segments: [Segment],
) -> Bool {
  replaces(replacement, board, name, segments)
    and meets_safeguards(replacement, board, name, segments)
}

// The switch isn't kept, no exclusion is forgotten, and no kept switch is cut off or in the way.
spec fn meets_safeguards(
  replacement: Replacement,
  board: Board,
  name: Name,
  segments: [Segment],
) -> Bool {
  board.switches.get(name) is some(retired)
    and not retired.is_kept
    and (retired.exclude.is_empty() or replacement is :always_off)
    and preserves_links(replacement, retired, board, segments)
    and every _, switch in board.switches { not is_in_the_way(switch, name, replacement) }
}

// It's kept, and its edit would empty it. That part of the edit can't be skipped, since it's what
// leaves the feature off. If it's already empty, it would come on when it's next given a plan.
pub spec fn is_in_the_way(switch: Switch, retired: Name, replacement: Replacement) -> Bool {
  switch.is_kept
    and switch.requires.has(retired)
    and edit_for(switch, retired, replacement) is :cover_no_plans
}

pub fn refusal_of(survey: Survey, name: Name, replacement: Replacement) -> Refusal? {
  claim (result is none) == can_retire(replacement, survey.board, name, survey.segments)
  claim if survey.board.switches.get(name) is some(switch) and switch.is_kept {
    result is some(:kept)
  }

  retired = survey.board.switches.get(name) else return :not_replaceable
  if retired.is_kept { return :kept }
  if not survey.gives_same_answers(replacement, name) { return :not_replaceable }
  if not retired.exclude.is_empty() and replacement is not :always_off { return :excludes }
  if not survey.preserves_links(replacement, name) { return :would_cut_off_kept }

  in_the_way = kept_in_the_way(survey.board, name, replacement)
  if in_the_way.is_empty() { none } else { :would_empty_kept(in_the_way) }
}

fn kept_in_the_way(board: Board, retired: Name, replacement: Replacement) -> List<Name> {
  claim every name: Name {
    result.has(name)
      == (board.switches.get(name) is some(switch) and is_in_the_way(switch, retired, replacement))
  }

  var found = List<Name>()
  for name, switch in board.switches {
    if not switch.is_kept or not switch.requires.has(retired) { continue }
    if edit_for(switch, retired, replacement) is :cover_no_plans { found.push(name) }
  }

  found
}

// The request gives just the edits that retiring would make, or gives none and nothing is emptied.
pub spec fn is_expected(
  expected: Edits?,
  board: Board,
  name: Name,
  replacement: Replacement,
) -> Bool {
  if expected is some(edits) {
    are_suggested(edits, board, name, replacement)
  } else {
    every _, switch in board.switches {
      if switch.requires.has(name) { edit_for(switch, name, replacement) is not :cover_no_plans }
    }
  }
}

pub fn require_expected(expected: Edits?, board: Board, name: Name, replacement: Replacement) {
  claim succeeds == is_expected(expected, board, name, replacement)

  present = edits_for(board, name, replacement)
  is_as_expected = if expected is some(edits) {
    edits == present
  } else {
    not present.any((_, each) => each is :cover_no_plans)
  }

  if not is_as_expected { fail Refusal.edits_differ(present) }
}
