// Who gains or loses each feature when an edit turns one board into another. A switch that the edit
// adds was off for everyone. One that it removes isn't counted, so this can't preview a deletion.
import ./audience { Answers, is_on, is_right }
import ./board { Board }
import ./names { Name }
import ./segments { Headcount, Segment }

// The feature is off for these users on the first board, and on for them on the second.
pub spec fn turns_on(first: Board, second: Board, name: Name, segment: Segment) -> Bool {
  not is_on(first, name, segment) and is_on(second, name, segment)
}

pub spec fn users_gaining(first: Board, second: Board, name: Name, headcounts: [Headcount]) -> Int {
  headcounts.sum(each => if turns_on(first, second, name, each.segment) { each.users } else { 0 })
}

pub spec fn differs(before: Board, after: Board, segment: Segment) -> Bool {
  any name, _ in after.switches { is_on(before, name, segment) != is_on(after, name, segment) }
}

pub spec fn are_affected(
  segments: [Segment],
  before: Board,
  after: Board,
  headcounts: [Headcount],
) -> Bool {
  segments
    == headcounts.map(each => each.segment).filter(segment => differs(before, after, segment))
}

// How many users gain a feature, and how many lose it.
pub data Impact { gains: Int, losses: Int }

pub spec fn are_impacts(
  found: Map<Name, Impact>,
  before: Board,
  after: Board,
  headcounts: [Headcount],
) -> Bool {
  every name, _ in found { after.switches.has(name) } and every name, _ in after.switches {
    found.get(name) is some(impact)
      and impact.gains == users_gaining(before, after, name, headcounts)
      and impact.losses == users_gaining(after, before, name, headcounts)
  }
}

pub data Comparison { impacts: Map<Name, Impact>, affected: List<Segment> }

pub fn compare(before: Board, after: Board, headcounts: [Headcount]) -> Comparison {
  claim are_impacts(result.impacts, before, after, headcounts)
  claim are_affected(result.affected, before, after, headcounts)

  segments = headcounts.map(each => each.segment)
  var was = audience.answers(before, segments)
  will_be = audience.answers(after, segments)
  for name, _ in after.switches {
    invariant every other, _ in after.switches {
      (_rest.has(other) and not before.switches.has(other))
        or (was.has(other) and is_right(was[other], before, other, segments))
    }

    if not before.switches.has(name) { was[name] = List.filled(segments.size, false) }
  }

  Comparison {
    impacts: impacts(before, after, headcounts, was, will_be),
    affected: affected(before, after, segments, was, will_be),
  }
}

// `known` has what `board` answers for each of the switches that `asked` has.
spec fn has_answers_for(known: Answers, asked: Board, board: Board, segments: [Segment]) -> Bool {
  every name, _ in asked.switches {
    known.has(name) and is_right(known[name], board, name, segments)
  }
}

fn impacts(
  before: Board,
  after: Board,
  headcounts: [Headcount],
  was: Answers,
  will_be: Answers,
) -> Map<Name, Impact> {
  proved require has_answers_for(was, after, before, headcounts.map(each => each.segment))
  proved require has_answers_for(will_be, after, after, headcounts.map(each => each.segment))
  claim are_impacts(result, before, after, headcounts)

  var found = Map<Name, Impact>()
  for name, _ in after.switches {
    invariant every other, _ in found { after.switches.has(other) }
    invariant every other, _ in after.switches {
      _rest.has(other)
        or (found.get(other) is some(impact)
          and impact.gains == users_gaining(before, after, other, headcounts)
          and impact.losses == users_gaining(after, before, other, headcounts))
    }

    (was_on, will_be_on) = (was[name][..], will_be[name][..])
    var gains = 0, losses = 0
    for at, each in headcounts {
      invariant gains == users_gaining(before, after, name, headcounts[..at])
      invariant losses == users_gaining(after, before, name, headcounts[..at])

      if will_be_on[at] and not was_on[at] { gains += each.users }
      if was_on[at] and not will_be_on[at] { losses += each.users }
    }

    found[name] = Impact { gains, losses }
  }

  found
}

fn affected(
  before: Board,
  after: Board,
  segments: [Segment],
  was: Answers,
  will_be: Answers,
) -> List<Segment> {
  proved require has_answers_for(was, after, before, segments)
    and has_answers_for(will_be, after, after, segments)
  claim result == segments.filter(segment => differs(before, after, segment))

  var is_affected = List.filled(segments.size, false)
  for name, _ in after.switches {
    invariant is_affected.size == segments.size
    invariant every at, segment in segments {
      is_affected[at] == any other, _ in after.switches {
        not _rest.has(other) and is_on(before, other, segment) != is_on(after, other, segment)
      }
    }

    mark_differences(edit is_affected, was[name], will_be[name])
  }

  var found = List<Segment>()
  for at, segment in segments {
    invariant found == segments[..at].filter(earlier => differs(before, after, earlier))

    if is_affected[at] { found.push(segment) }
  }

  found
}

fn mark_differences(edit marks: [Bool], first: [Bool], second: [Bool]) {
  require first.size == marks.size and second.size == marks.size
  claim marks.size == first.size
  claim every at in 0..marks.size { marks[at] == ((old marks)[at] or first[at] != second[at]) }

  for at in 0..marks.size { marks[at] = marks[at] or first[at] != second[at] }
}

// The features that one user gains, and those that they lose.
pub data Change { gains: List<Name>, loses: List<Name> }

pub fn change_for(before: Board, after: Board, segment: Segment) -> Change {
  claim every name: Name {
    result.gains.has(name) == turns_on(before, after, name, segment)
  }

  claim every name: Name {
    result.loses.has(name) == turns_on(after, before, name, segment)
  }

  (had, will_have) = (audience.features(before, segment), audience.features(after, segment))
  Change { gains: newly_on(had, will_have), loses: newly_on(will_have, had) }
}

fn newly_on(first: Map<Name, Bool>, second: Map<Name, Bool>) -> List<Name> {
  claim every name: Name {
    result.has(name) == (second.get(name) == some(true) and first.get(name) != some(true))
  }

  second.keys().filter(name => second[name] and first.get(name) != some(true)).sorted()
}
