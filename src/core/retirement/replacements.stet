// What can stand in for a switch that decides nothing. Callers pass each named user's segment and
// all of the catalog's, and not just today's users', so that it also holds for whoever signs up
// tomorrow.
import json { Json }
import ../audience { is_on }
import ../board { Board }
import ../names { Name }
import ../segments { Segment }

pub data Prerequisite { switch: Name }

// What the app can use in place of a switch.
pub type Replacement = always_on | always_off | same_as(Prerequisite) | opposite_of(Prerequisite)
pub Replacement is Json { tag = :member("kind") }

pub spec fn says_on(replacement: Replacement, board: Board, segment: Segment) -> Bool {
  match replacement {
    :always_on => true
    :always_off => false
    :same_as(other) => is_on(board, other.switch, segment)
    :opposite_of(other) => not is_on(board, other.switch, segment)
  }
}

// Two unrelated features may have the same audience by chance, so a switch can only be replaced by
// one of its own prerequisites.
pub spec fn is_candidate(replacement: Replacement, board: Board, name: Name) -> Bool {
  switch = board.switches.get(name) else return false
  match replacement {
    :always_on | :always_off => true
    :same_as(other) | :opposite_of(other) => switch.requires.has(other.switch)
  }
}

// With no segments, a switch would be both always on and always off, so nothing replaces it.
pub spec fn replaces(
  replacement: Replacement,
  board: Board,
  name: Name,
  segments: [Segment],
) -> Bool {
  not segments.is_empty() and is_candidate(replacement, board, name) and every segment in segments {
    says_on(replacement, board, segment) == is_on(board, name, segment)
  }
}

// Returns all that might replace the switch, with the constants first.
pub fn candidates(board: Board, name: Name) -> List<Replacement> {
  require board.switches.has(name)
  claim every replacement: Replacement {
    if is_candidate(replacement, board, name) { result.has(replacement) }
  }

  var found: List<Replacement> = [:always_on, :always_off]
  required = board.switches[name].requires.keys()
  for at, switch in required {
    invariant every other: Prerequisite {
      if required[..at].has(other.switch) {
        found.has(:same_as(other)) and found.has(:opposite_of(other))
      }
    }

    found.push(:same_as(Prerequisite { switch }))
    found.push(:opposite_of(Prerequisite { switch }))
  }

  found
}
