// Who really gets each feature, once its prerequisites have been followed.
import ./board { Board, prerequisites_come_first }
import ./names { Name, UserId }
import ./segments { Headcount, Segment }
import ./switch { Switch }

pub spec fn covers(switch: Switch, segment: Segment) -> Bool {
  is_included = segment.user is some(id) and switch.include.has(id)
  is_excluded = segment.user is some(id) and switch.exclude.has(id)
  has_plan = switch.plans is :all or (switch.plans is :only(plans) and plans.has(segment.plan))
  has_group =
    switch.groups is :all or (switch.groups is :only(groups) and groups.has(segment.group))
  not is_excluded and (is_included or (has_plan and has_group))
}

// The rule for who gets a feature. Every other claim about users is stated in terms of this.
pub spec fn is_on(board: Board, name: Name, segment: Segment) -> Bool {
  decreases board.rank(name)

  switch = board.switches.get(name) else return false
  covers(switch, segment) and every required, state in switch.requires {
    is_on(board, required, segment) == (state is :on)
  }
}

pub proof fn excluded_user_never_gets_it(board: Board, name: Name, user: Segment, id: UserId) {
  require user.user == some(id) and board.switches.has(name)
  require board.switches[name].exclude.has(id)
  claim not is_on(board, name, user)
}

// The boards are the same, apart from where they name users other than this segment's.
pub spec fn differ_only_for_others(first: Board, second: Board, segment: Segment) -> Bool {
  every name, _ in second.switches { first.switches.has(name) }
    and every name, one in first.switches {
      second.switches.get(name) is some(other)
        and identical(one.plans, other.plans)
        and identical(one.groups, other.groups)
        and identical(one.requires, other.requires)
        and if segment.user is some(id) {
          one.include.has(id) == other.include.has(id)
            and one.exclude.has(id) == other.exclude.has(id)
        }
    }
}

// Including or excluding one user never changes what any other user gets.
pub proof fn naming_others_changes_nothing(
  first: Board,
  second: Board,
  name: Name,
  segment: Segment,
) {
  require differ_only_for_others(first, second, segment)
  claim is_on(first, name, segment) == is_on(second, name, segment)
  decreases first.rank(name)

  if first.switches.has(name) {
    prove every required, _ in first.switches[name].requires {
      is_on(first, required, segment) == is_on(second, required, segment)
    } by {
      prerequisites_come_first(first, name, required)
      naming_others_changes_nothing(first, second, required, segment)
    }
  }
}

// Marking a switch as kept, or unmarking it, changes no feature for any user.
pub proof fn marking_changes_nothing(
  before: Board,
  after: Board,
  marked: Name,
  is_kept: Bool,
  name: Name,
  user: Segment,
) {
  require before.switches.has(marked)
  require after.is_edit_of(before, marked, Switch { ..before.switches[marked], is_kept })
  claim is_on(after, name, user) == is_on(before, name, user)

  naming_others_changes_nothing(before, after, name, user)
}

pub spec fn is_unnamed(board: Board, segment: Segment) -> Bool {
  if segment.user is some(id) { not board.names(id) }
}

// So a user whom no switch names can be counted with the rest of their plan and group.
pub proof fn unnamed_users_are_alike(board: Board, name: Name, user: Segment) {
  require is_unnamed(board, user)
  claim is_on(board, name, user) == is_on(board, name, user.unnamed())
  decreases board.rank(name)

  if board.switches.has(name) {
    prove every required, _ in board.switches[name].requires {
      is_on(board, required, user) == is_on(board, required, user.unnamed())
    } by {
      prerequisites_come_first(board, name, required)
      unnamed_users_are_alike(board, required, user)
    }
  }
}

// For each switch, whether it's on in each of a list of segments.
pub type Answers = Map<Name, List<Bool>>

pub spec fn is_right(told: [Bool], board: Board, name: Name, segments: [Segment]) -> Bool {
  told.size == segments.size
    and every at, segment in segments { told[at] == is_on(board, name, segment) }
}

pub spec fn are_answers(known: Answers, board: Board, segments: [Segment]) -> Bool {
  every name, _ in board.switches {
    known.has(name) and is_right(known[name], board, name, segments)
  }
}

pub fn answers(board: Board, segments: [Segment]) -> Answers {
  claim every name: Name { result.has(name) == board.switches.has(name) }
  claim every name, _ in board.switches {
    result.has(name) and is_right(result[name], board, name, segments)
  }

  positions = positions_of(segments)
  var known = Answers()
  for done, name in board.order {
    invariant every other, _ in known { board.switches.has(other) }
    invariant every earlier in board.order[..done] {
      known.has(earlier) and is_right(known[earlier], board, earlier, segments)
    }

    known[name] = answers_for(board, name, segments, positions, known)
  }

  known
}

fn answers_for(
  board: Board,
  name: Name,
  segments: [Segment],
  positions: Positions,
  known: Answers,
) -> List<Bool> {
  proved require board.switches.has(name) and are_positions(positions, segments)
  proved require every required, _ in board.switches[name].requires {
    known.has(required) and is_right(known[required], board, required, segments)
  }

  claim is_right(result, board, name, segments)

  switch = board.switches[name]
  var told = covered(switch, segments, positions)
  for required, state in switch.requires {
    invariant told.size == segments.size
    invariant every at, segment in segments {
      told[at]
        == (covers(switch, segment) and every other, wanted in switch.requires {
          _rest.has(other) or is_on(board, other, segment) == (wanted is :on)
        })
    }

    turn_off_unless(edit told, known[required], state.is_on)
  }

  told
}

// Where each user is in a list of segments. With this a switch looks up its own few users, which is
// much quicker than looking for every segment's user in every switch.
type Positions = Map<UserId, List<Int>>

spec fn are_positions(positions: Positions, segments: [Segment]) -> Bool {
  every id, found in positions {
    every at in found { 0 <= at < segments.size and segments[at].user == some(id) }
  }
    and every at, segment in segments {
      if segment.user is some(id) { positions.get(id) is some(found) and found.has(at) }
    }
}

fn positions_of(segments: [Segment]) -> Positions {
  claim are_positions(result, segments)

  var positions = Positions()
  for at, segment in segments {
    invariant are_positions(positions, segments[..at])

    if segment.user is some(id) { positions.get_or_insert(id, []).push(at) }
  }

  positions
}

fn covered(switch: Switch, segments: [Segment], positions: Positions) -> List<Bool> {
  proved require are_positions(positions, segments)
  claim result.size == segments.size
  claim every at, segment in segments { result[at] == covers(switch, segment) }

  var told =
    segments.map(segment => switch.plans.has(segment.plan) and switch.groups.has(segment.group))
  set_users(edit told, segments, positions, switch.include, true)
  set_users(edit told, segments, positions, switch.exclude, false)
  told
}

fn set_users(
  edit told: [Bool],
  segments: [Segment],
  positions: Positions,
  ids: Set<UserId>,
  is_covered: Bool,
) {
  proved require told.size == segments.size and are_positions(positions, segments)
  claim told.size == segments.size
  claim every at, segment in segments {
    told[at] == if segment.user is some(id) and ids.has(id) { is_covered } else { (old told)[at] }
  }

  for id in ids {
    invariant every at, segment in segments {
      told[at]
        == if segment.user is some(done) and ids.has(done) and not _rest.has(done) {
          is_covered
        } else {
          (old told)[at]
        }
    }

    found = positions.get(id) else continue
    spec before = told
    for done, at in found {
      invariant every other in 0..told.size {
        told[other] == if found[..done].has(other) { is_covered } else { before[other] }
      }

      told[at] = is_covered
    }
  }
}

fn turn_off_unless(edit told: [Bool], other: [Bool], wanted: Bool) {
  require told.size == other.size
  claim told.size == other.size
  claim every at in 0..told.size { told[at] == ((old told)[at] and other[at] == wanted) }

  for at in 0..told.size { told[at] = told[at] and other[at] == wanted }
}

// What a user in this segment is told.
pub fn features(board: Board, segment: Segment) -> Map<Name, Bool> {
  claim every name: Name { result.has(name) == board.switches.has(name) }
  claim every name, told in result { told == is_on(board, name, segment) }

  known = answers(board, [segment])
  var told = Map<Name, Bool>()
  for name, _ in board.switches { told[name] = known[name][0] }

  told
}

// Returns those of the segments whose users get the feature.
pub fn reached(board: Board, name: Name, segments: [Segment]) -> List<Segment> {
  require board.switches.has(name)
  claim result == segments.filter(segment => is_on(board, name, segment))

  known = answers(board, segments)
  var found = List<Segment>()
  for at, segment in segments {
    if known[name][at] { found.push(segment) }
  }

  found
}

pub spec fn audience_size(board: Board, name: Name, headcounts: [Headcount]) -> Int {
  headcounts.sum(each => if is_on(board, name, each.segment) { each.users } else { 0 })
}

// Returns how many users get each feature.
pub fn counts(board: Board, headcounts: [Headcount]) -> Map<Name, Int> {
  claim every name, _ in board.switches {
    result.get(name) == some(audience_size(board, name, headcounts))
  }

  known = answers(board, headcounts.map(each => each.segment))
  var sizes = Map<Name, Int>()
  for name, _ in board.switches {
    invariant every other, _ in board.switches {
      _rest.has(other) or sizes.get(other) == some(audience_size(board, other, headcounts))
    }

    var total = 0
    for at, is_told in known[name] {
      invariant total == audience_size(board, name, headcounts[..at])

      if is_told { total += headcounts[at].users }
    }

    sizes[name] = total
  }

  sizes
}
