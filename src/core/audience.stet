// Who really gets each feature, once its prerequisites have been followed.
import ./board { Board }
import ./names { Name }
import ./segments { Headcount, Segment }
import ./switch { Switch }

pub spec fn covers(switch: Switch, segment: Segment) -> Bool {
  is_included = segment.user is some(id) and switch.include.has(id)
  is_excluded = segment.user is some(id) and switch.exclude.has(id)
  has_plan = switch.plans is :all or (switch.plans is :only(plans) and plans.has(segment.plan))
  has_group =
    switch.groups is :all or (switch.groups is :only(groups) and groups.has(segment.group))
  not is_excluded and (is_included or (has_plan and has_group))
}

// The rule for who gets a feature. Every other claim about users is stated in terms of this.
pub spec fn is_on(board: Board, name: Name, segment: Segment) -> Bool {
  decreases board.rank(name)

  switch = board.switches.get(name) else return false
  covers(switch, segment) and every required, state in switch.requires {
    is_on(board, required, segment) == (state is :on)
  }
}

// For each switch, whether it's on in each of a list of segments.
pub type Answers = Map<Name, List<Bool>>

pub spec fn is_right(row: [Bool], board: Board, name: Name, segments: [Segment]) -> Bool {
  row.size == segments.size
    and every at, segment in segments { row[at] == is_on(board, name, segment) }
}

pub fn answers(board: Board, segments: [Segment]) -> Answers {
  claim every name: Name { result.has(name) == board.switches.has(name) }
  claim every name, _ in board.switches {
    result.has(name) and is_right(result[name], board, name, segments)
  }

  var known = Answers()
  for done, name in board.order {
    invariant every other, _ in known { board.switches.has(other) }
    invariant every earlier in board.order[..done] {
      known.has(earlier) and is_right(known[earlier], board, earlier, segments)
    }

    known[name] = row_for(board, name, segments, known)
  }

  known
}

fn row_for(board: Board, name: Name, segments: [Segment], known: Answers) -> List<Bool> {
  proved require board.switches.has(name)
  proved require every required, _ in board.switches[name].requires {
    known.has(required) and is_right(known[required], board, required, segments)
  }

  claim is_right(result, board, name, segments)

  switch = board.switches[name]
  var row = segments.map(segment => is_covered(switch, segment))
  for required, state in switch.requires {
    invariant row.size == segments.size
    invariant every at, segment in segments {
      row[at]
        == (covers(switch, segment) and every other, wanted in switch.requires {
          _rest.has(other) or is_on(board, other, segment) == (wanted is :on)
        })
    }

    keep_matching(edit row, known[required], state.is_on)
  }

  row
}

fn is_covered(switch: Switch, segment: Segment) -> Bool {
  if segment.user is some(id) {
    if switch.exclude.has(id) { return false }
    if switch.include.has(id) { return true }
  }

  switch.plans.has(segment.plan) and switch.groups.has(segment.group)
}

fn keep_matching(edit row: [Bool], other: [Bool], wanted: Bool) {
  require row.size == other.size
  claim row.size == other.size
  claim every at in 0..row.size { row[at] == ((old row)[at] and other[at] == wanted) }

  for at in 0..row.size { row[at] = row[at] and other[at] == wanted }
}

// What a user in this segment is told.
pub fn features(board: Board, segment: Segment) -> Map<Name, Bool> {
  claim every name: Name { result.has(name) == board.switches.has(name) }
  claim every name, told in result { told == is_on(board, name, segment) }

  rows = answers(board, [segment])
  var told = Map<Name, Bool>()
  for name, _ in board.switches { told[name] = rows[name][0] }

  told
}

// Returns those of the segments whose users get the feature.
pub fn reached(board: Board, name: Name, segments: [Segment]) -> List<Segment> {
  require board.switches.has(name)
  claim result == segments.filter(segment => is_on(board, name, segment))

  rows = answers(board, segments)
  var found = List<Segment>()
  for at, segment in segments {
    if rows[name][at] { found.push(segment) }
  }

  found
}

pub spec fn audience_size(board: Board, name: Name, headcounts: [Headcount]) -> Int {
  headcounts.sum(each => if is_on(board, name, each.segment) { each.users } else { 0 })
}

// Returns how many users get each feature.
pub fn counts(board: Board, headcounts: [Headcount]) -> Map<Name, Int> {
  claim every name, _ in board.switches {
    result.get(name) == some(audience_size(board, name, headcounts))
  }

  rows = answers(board, headcounts.map(each => each.segment))
  var sizes = Map<Name, Int>()
  for name, _ in board.switches {
    invariant every other, _ in board.switches {
      _rest.has(other) or sizes.get(other) == some(audience_size(board, other, headcounts))
    }

    var total = 0
    for at, is_told in rows[name] {
      invariant total == audience_size(board, name, headcounts[..at])

      if is_told { total += headcounts[at].users }
    }

    sizes[name] = total
  }

  sizes
}
