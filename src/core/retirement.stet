// Removes a switch that decides nothing, and edits those that required it so that no user notices.
part proofs/retirement

import json { Json }
import ./audience { Answers, covers, are_answers, is_on, is_unnamed, unnamed_users_are_alike }
import ./board { Board, is_chain, is_circle, needs, prerequisites_come_first }
import ./retirement/links { are_links, is_link, preserves_links, only_follows }
import ./names { Group, Name, Plan, UserId }
import ./retirement/replacements { Replacement, is_candidate, replaces, says_on }
import ./retirement/survey { Survey }
import ./segments { Segment }
import ./switch { State, Switch, Switches }

pub data Condition { switch: Name, state: State }

// How a switch that required the retired one has to change. Each case drops that prerequisite.
pub type Edit = drop_prerequisite | require_instead(Condition) | cover_no_plans
pub Edit is Json { tag = :member("kind") }

// The edit for each switch that requires the retired one.
pub type Edits = Map<Name, Edit>

// What an edit tells a person to do, as README.md puts it.
pub spec fn follows(after: Switch, before: Switch, retired: Name, shown: Edit) -> Bool {
  every plan: Plan {
    after.plans.has(plan) == (before.plans.has(plan) and shown is not :cover_no_plans)
  }
    and every group: Group { after.groups.has(group) == before.groups.has(group) }
    and every id: UserId {
      after.include.has(id) == (before.include.has(id) and shown is not :cover_no_plans)
        and after.exclude.has(id) == before.exclude.has(id)
    }
    and every other: Name {
      if other == retired {
        not after.requires.has(other)
      } else if shown is :require_instead(condition) and other == condition.switch {
        after.requires.get(other) == some(condition.state)
      } else {
        after.requires.get(other) == before.requires.get(other)
      }
    }
}

// If the dependent's conditions can never be met, it has to stay off once one of them is dropped.
fn edit_for(dependent: Switch, retired: Name, replacement: Replacement) -> Edit {
  require dependent.requires.has(retired)

  state = dependent.requires[retired]
  condition = match replacement {
    :always_on => return if state is :on { :drop_prerequisite } else { :cover_no_plans }
    :always_off => return if state is :off { :drop_prerequisite } else { :cover_no_plans }
    :same_as(other) => Condition { switch: other.switch, state }
    :opposite_of(other) => Condition { switch: other.switch, state: state.opposite() }
  }

  existing = dependent.requires.get(condition.switch) else return :require_instead(condition)
  if existing == condition.state { :drop_prerequisite } else { :cover_no_plans }
}

pub spec fn are_suggested(
  edits: Edits,
  board: Board,
  retired: Name,
  replacement: Replacement,
) -> Bool {
  every name: Name {
    if needs(board.switches, name, retired) {
      edits.get(name) == some(edit_for(board.switches[name], retired, replacement))
    } else {
      not edits.has(name)
    }
  }
}

fn edits_for(board: Board, retired: Name, replacement: Replacement) -> Edits {
  claim are_suggested(result, board, retired, replacement)

  var edits = Edits()
  for name, switch in board.switches {
    if switch.requires.has(retired) { edits[name] = edit_for(switch, retired, replacement) }
  }

  edits
}

// It's kept, and its edit would empty it. That part of the edit can't be skipped, since it's what
// leaves the feature off. If it's already empty, it would come on when it's next given a plan.
pub spec fn is_in_the_way(switch: Switch, retired: Name, replacement: Replacement) -> Bool {
  switch.is_kept
    and switch.requires.has(retired)
    and edit_for(switch, retired, replacement) is :cover_no_plans
}

fn kept_in_the_way(board: Board, retired: Name, replacement: Replacement) -> List<Name> {
  claim every name: Name {
    result.has(name)
      == (board.switches.get(name) is some(switch) and is_in_the_way(switch, retired, replacement))
  }

  var found = List<Name>()
  for name, switch in board.switches {
    if not switch.is_kept or not switch.requires.has(retired) { continue }
    if edit_for(switch, retired, replacement) is :cover_no_plans { found.push(name) }
  }

  found
}

// The switch isn't kept, no exclusion is forgotten, and no kept switch is cut off or in the way.
pub spec fn meets_safeguards(
  replacement: Replacement,
  board: Board,
  name: Name,
  segments: [Segment],
) -> Bool {
  board.switches.get(name) is some(retired)
    and not retired.is_kept
    and (retired.exclude.is_empty() or replacement is :always_off)
    and preserves_links(replacement, retired, board, segments)
    and every _, switch in board.switches { not is_in_the_way(switch, name, replacement) }
}

pub spec fn can_retire(
  replacement: Replacement,
  board: Board,
  name: Name,
  segments: [Segment],
) -> Bool {
  replaces(replacement, board, name, segments)
    and meets_safeguards(replacement, board, name, segments)
}

pub type Refusal =
  | kept
  | not_replaceable
  | excludes
  | would_cut_off_kept
  | would_empty_kept(List<Name>)
  | edits_differ(Edits)

fn refusal_of(survey: Survey, name: Name, replacement: Replacement) -> Refusal? {
  claim (result is none) == can_retire(replacement, survey.board, name, survey.segments)
  claim if survey.board.switches.get(name) is some(switch) and switch.is_kept {
    result is some(:kept)
  }

  retired = survey.board.switches.get(name) else return :not_replaceable
  if retired.is_kept { return :kept }
  if not survey.gives_same_answers(replacement, name) { return :not_replaceable }
  if not retired.exclude.is_empty() and replacement is not :always_off { return :excludes }
  if not survey.preserves_links(replacement, name) { return :would_cut_off_kept }

  in_the_way = kept_in_the_way(survey.board, name, replacement)
  if in_the_way.is_empty() { none } else { :would_empty_kept(in_the_way) }
}

// Returns a replacement that the switch can be retired with, and prefers a constant.
fn first_replacement(survey: Survey, name: Name) -> Replacement? {
  proved require survey.board.switches.has(name)
  claim if result is some(replacement) {
    can_retire(replacement, survey.board, name, survey.segments)
  }

  claim every replacement: Replacement {
    if can_retire(replacement, survey.board, name, survey.segments) { result is not none }
  }

  for replacement in replacements.candidates(survey.board, name) {
    if refusal_of(survey, name, replacement) is none { return replacement }
  }

  none
}

pub data Suggestion is Json { name: Name, replacement: Replacement, edits: Edits }

pub spec fn Suggestion.is_for(self, board: Board, segments: [Segment]) -> Bool {
  can_retire(@replacement, board, @name, segments)
    and are_suggested(@edits, board, @name, @replacement)
}

// Each suggestion is right, and none is left out.
pub spec fn are_all_suggestions(list: [Suggestion], board: Board, segments: [Segment]) -> Bool {
  every shown in list { shown.is_for(board, segments) } and every name: Name {
    every replacement: Replacement {
      if can_retire(replacement, board, name, segments) {
        any shown in list { shown.name == name }
      }
    }
  }
}

// Returns each switch that can be retired, with the way to retire it.
pub fn suggest(board: Board, segments: [Segment]) -> List<Suggestion> {
  claim are_all_suggestions(result, board, segments)
  claim every shown in result {
    board.switches.has(shown.name) and not board.switches[shown.name].is_kept
  }

  survey = Survey(board, segments)
  var shown = List<Suggestion>()
  for name, _ in board.switches {
    if first_replacement(survey, name) is some(replacement) {
      shown.push(Suggestion { name, replacement, edits: edits_for(board, name, replacement) })
    }
  }

  shown
}

// The segments have this user's own, or else no switch names them and it has their plan and
// group's.
pub spec fn is_among(user: Segment, segments: [Segment], board: Board) -> Bool {
  segments.has(user) or (is_unnamed(board, user) and segments.has(user.unnamed()))
}

// Someone who follows a suggestion by hand makes its edits one at a time, and then deletes the
// switch. No feature changes at any point on the way, whatever their order.
pub proof fn editing_by_hand_changes_nothing(
  shown: Suggestion,
  before: Board,
  after: Board,
  segments: [Segment],
) {
  require shown.is_for(before, segments)
  require every name, switch in after.switches {
    before.switches.get(name) is some(was)
      and (identical(switch, was)
        or (shown.edits.has(name) and follows(switch, was, shown.name, shown.edits[name])))
  }

  claim every name, _ in after.switches {
    every user: Segment {
      if is_among(user, segments, before) { is_on(after, name, user) == is_on(before, name, user) }
    }
  }

  fits_every_user(shown.replacement, before, shown.name, segments)
  prove every name, switch in after.switches {
    every user: Segment {
      if is_among(user, segments, before) {
        is_met(switch, before, user) == is_on(before, name, user)
      }
    }
  } by {
    if not identical(switch, before.switches[name]) {
      edit_preserves_answers(switch, before, name, shown.name, shown.replacement)
    }
  }

  prove every name, _ in after.switches {
    every user: Segment {
      if is_among(user, segments, before) { is_on(after, name, user) == is_on(before, name, user) }
    }
  } by {
    all_answers_stay(after, before, name)
  }
}

// Nor does a suggestion tell them to change a kept switch's plans, groups or named users.
pub proof fn editing_by_hand_spares_kept(
  shown: Suggestion,
  board: Board,
  segments: [Segment],
  name: Name,
  edited: Switch,
) {
  require shown.is_for(board, segments) and shown.edits.has(name)
  require board.switches[name].is_kept
  require follows(edited, board.switches[name], shown.name, shown.edits[name])

  spec was = board.switches[name]
  claim every plan: Plan { edited.plans.has(plan) == was.plans.has(plan) }
  claim every group: Group { edited.groups.has(group) == was.groups.has(group) }
  claim edited.include == was.include and edited.exclude == was.exclude
}

// At most its prerequisites differ.
pub spec fn has_same_setup(after: Switch, before: Switch) -> Bool {
  after.plans == before.plans
    and after.groups == before.groups
    and after.include == before.include
    and after.exclude == before.exclude
    and after.is_kept == before.is_kept
}

pub spec fn kept_switches_survive(after: Board, before: Board) -> Bool {
  every name, was in before.switches {
    if was.is_kept {
      after.switches.get(name) is some(now) and has_same_setup(now, was)
    }
  }
}

// `changed` is the board once each kept switch in `setups` is given those plans, groups and lists.
pub spec fn has_kept_setups(changed: Board, board: Board, setups: Switches) -> Bool {
  every name, _ in changed.switches { board.switches.has(name) }
    and every name, was in board.switches {
      changed.switches.get(name) is some(now)
        and identical(now.requires, was.requires)
        and has_same_setup(now, if was.is_kept and setups.has(name) { setups[name] } else { was })
    }
}

// However the kept switches are set later, everyone gets the same features with the retirement as
// they would have without it.
pub spec fn kill_switches_still_work(after: Board, before: Board, segments: [Segment]) -> Bool {
  every setups: Switches {
    every later: Board {
      every unretired: Board {
        if has_kept_setups(later, after, setups) and has_kept_setups(unretired, before, setups) {
          has_same_features(later, unretired, before, segments)
        }
      }
    }
  }
}

spec fn has_same_features(first: Board, second: Board, board: Board, segments: [Segment]) -> Bool {
  every name, _ in first.switches {
    every user: Segment {
      if is_among(user, segments, board) { is_on(first, name, user) == is_on(second, name, user) }
    }
  }
}

// Whoever the switch excludes is told by the replacement that it's off, wherever they're moved.
pub spec fn keeps_exclusions(replacement: Replacement, board: Board, name: Name) -> Bool {
  every user: Segment {
    if user.user is some(id) and board.switches[name].exclude.has(id) {
      not says_on(replacement, board, user)
    }
  }
}

// Only a dependent changes, as its edit says, and only `cover_no_plans` touches its setup.
spec fn is_rewrite(now: Switch, was: Switch, retired: Name, replacement: Replacement) -> Bool {
  if not was.requires.has(retired) { return identical(now, was) }

  shown = edit_for(was, retired, replacement)
  follows(now, was, retired, shown)
    and now.is_kept == was.is_kept
    and (shown is :cover_no_plans or has_same_setup(now, was))
}

// Returns a remaining switch as it will be after the retirement.
fn rewritten(board: Board, name: Name, retired: Name, replacement: Replacement) -> Switch {
  proved require board.switches.has(name) and is_candidate(replacement, board, retired)
  claim is_rewrite(result, board.switches[name], retired, replacement)
  claim only_needs_earlier(result, board, name, retired)

  proof all_prerequisites_come_first(board)
  switch = board.switches[name]
  if not switch.requires.has(retired) { return switch }

  var edited = switch
  edited.requires.swap_remove(retired)
  match edit_for(switch, retired, replacement) {
    :drop_prerequisite => {}
    :require_instead(condition) => edited.requires[condition.switch] = condition.state
    :cover_no_plans => {
      edited.plans = :only(Set())
      edited.include.clear()
    }
  }

  edited
}

spec fn is_without(after: Board, before: Board, retired: Name, replacement: Replacement) -> Bool {
  every name: Name {
    after.switches.has(name) == (before.switches.has(name) and name != retired)
  }
    and every name, now in after.switches {
      is_rewrite(now, before.switches[name], retired, replacement)
    }
}

fn without(board: Board, name: Name, replacement: Replacement) -> Board {
  proved require is_candidate(replacement, board, name)
  claim succeeds and is_without(result, board, name, replacement)

  var remaining = Switches()
  for other, _ in board.switches {
    invariant every done: Name {
      remaining.has(done) == (board.switches.has(done) and done != name and not _rest.has(done))
    }

    // The old order still holds, which is why the rewritten switches can't form a circle.
    invariant every done, switch in remaining { only_needs_earlier(switch, board, done, name) }
    invariant every done, switch in remaining {
      is_rewrite(switch, board.switches[done], name, replacement)
    }

    if other != name {
      remaining[other] = rewritten(board, other, name, replacement)
    }
  }

  proof no_circle_is_made(remaining, board, name)
  Board(remaining)
}

// The request gives just the edits that retiring would make, or gives none and nothing is emptied.
pub spec fn is_expected(
  expected: Edits?,
  board: Board,
  name: Name,
  replacement: Replacement,
) -> Bool {
  if expected is some(edits) {
    are_suggested(edits, board, name, replacement)
  } else {
    every _, switch in board.switches {
      if switch.requires.has(name) { edit_for(switch, name, replacement) is not :cover_no_plans }
    }
  }
}

fn require_expected(expected: Edits?, board: Board, name: Name, replacement: Replacement) {
  claim succeeds == is_expected(expected, board, name, replacement)

  present = edits_for(board, name, replacement)
  is_as_expected = if expected is some(edits) {
    edits == present
  } else {
    not present.any((_, each) => each is :cover_no_plans)
  }

  if not is_as_expected { fail Refusal.edits_differ(present) }
}

// No switch is emptied unless the request shows that, and if it gives edits, just those are made.
pub spec fn has_only_shown_edits(
  after: Board,
  before: Board,
  retired: Name,
  expected: Edits?,
) -> Bool {
  if expected is some(edits) {
    every name, _ in edits { after.switches.has(name) } and every name, now in after.switches {
      before.switches.get(name) is some(was)
        and if edits.has(name) {
          follows(now, was, retired, edits[name])
        } else {
          identical(now, was)
        }
    }
  } else {
    every name, now in after.switches {
      before.switches.get(name) is some(was) and has_same_setup(now, was)
    }
  }
}

// Returns the board without the switch.
pub fn retire(
  board: Board,
  name: Name,
  replacement: Replacement,
  expected: Edits?,
  segments: [Segment],
) -> Board {
  claim succeeds
    == (can_retire(replacement, board, name, segments)
      and is_expected(expected, board, name, replacement))
  claim succeeds or fails Refusal
  claim if board.switches.has(name) and board.switches[name].is_kept { fails Refusal.kept }
  claim if succeeds { kept_switches_survive(result, board) }
  claim if succeeds { kill_switches_still_work(result, board, segments) }
  claim if succeeds { has_only_shown_edits(result, board, name, expected) }
  claim if succeeds { keeps_exclusions(replacement, board, name) }
  claim if succeeds {
    board.switches[name].exclude.is_empty() or replacement is :always_off
  }

  // Just that switch goes, and no remaining feature changes for anyone.
  claim if succeeds {
    every other: Name {
      result.switches.has(other) == (board.switches.has(other) and other != name)
    }
  }

  claim if succeeds {
    every other, _ in result.switches {
      every user: Segment {
        if is_among(user, segments, board) {
          is_on(result, other, user) == is_on(board, other, user)
        }
      }
    }
  }

  // Only its dependents are edited, so only they have to be saved.
  claim if succeeds {
    every other, switch in result.switches {
      needs(board.switches, other, name) or identical(switch, board.switches[other])
    }
  }

  // They're edited just as the suggestion shows.
  claim if succeeds {
    every other, shown in edits_for(board, name, replacement) {
      result.switches.has(other)
        and follows(result.switches[other], board.switches[other], name, shown)
    }
  }

  survey = Survey(board, segments)
  if refusal_of(survey, name, replacement) is some(refusal) { fail refusal }
  require_expected(expected, board, name, replacement)

  after = without(board, name, replacement)
  proof features_stay(after, board, name, replacement, segments)
  proof kill_switches_stay(after, board, name, replacement, segments)
  after
}
