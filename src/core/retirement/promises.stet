// What a retirement promises, in the terms of whoever asks for it. Only claims use these.
import ../audience { is_on, is_unnamed }
import ../board { Board }
import ../names { Name }
import ../segments { Segment }
import ../switch { Switches, has_same_setup }
import ./edits { Edits, follows }
import ./replacements { Replacement, says_on }

// The replacement gives everyone the same answer, the switch isn't kept, and if it excludes anyone,
// they're still told that it's off wherever they're moved.
pub spec fn is_safe_to_delete(
  board: Board,
  name: Name,
  replacement: Replacement,
  segments: [Segment],
) -> Bool {
  board.switches.get(name) is some(switch)
    and not switch.is_kept
    and (switch.exclude.is_empty() or replacement is :always_off)
    and every segment in segments {
      says_on(replacement, board, segment) == is_on(board, name, segment)
    }
}

// The retired switch has gone, no other feature has changed, each kept switch has its setup and
// does all that it did, and the request allows every edit.
pub spec fn is_safe_to_save(
  after: Board,
  before: Board,
  retired: Name,
  expected: Edits?,
  segments: [Segment],
) -> Bool {
  not after.switches.has(retired)
    and has_same_features(after, before, before, segments)
    and kept_switches_survive(after, before)
    and kill_switches_still_work(after, before, segments)
    and has_only_shown_edits(after, before, retired, expected)
}

// The segments have this user's own, or else no switch names them and it has their plan and
// group's.
pub spec fn is_among(user: Segment, segments: [Segment], board: Board) -> Bool {
  segments.has(user) or (is_unnamed(board, user) and segments.has(user.unnamed()))
}

// Each of the first board's features is the same on the second, for everyone. `board` says who is
// named.
pub spec fn has_same_features(
  first: Board,
  second: Board,
  board: Board,
  segments: [Segment],
) -> Bool {
  every name, _ in first.switches {
    every user: Segment {
      if is_among(user, segments, board) { is_on(first, name, user) == is_on(second, name, user) }
    }
  }
}

spec fn kept_switches_survive(after: Board, before: Board) -> Bool {
  every name, was in before.switches {
    if was.is_kept {
      after.switches.get(name) is some(now) and has_same_setup(now, was)
    }
  }
}

// `changed` is the board once each kept switch in `setups` is given those plans, groups and lists.
pub spec fn has_kept_setups(changed: Board, board: Board, setups: Switches) -> Bool {
  every name, _ in changed.switches { board.switches.has(name) }
    and every name, was in board.switches {
      changed.switches.get(name) is some(now)
        and identical(now.requires, was.requires)
        and has_same_setup(now, if was.is_kept and setups.has(name) { setups[name] } else { was })
    }
}

// However the kept switches are set later, everyone gets the same features with the retirement as
// they would have without it.
pub spec fn kill_switches_still_work(after: Board, before: Board, segments: [Segment]) -> Bool {
  every setups: Switches {
    every later: Board {
      every unretired: Board {
        if has_kept_setups(later, after, setups) and has_kept_setups(unretired, before, setups) {
          has_same_features(later, unretired, before, segments)
        }
      }
    }
  }
}

// No switch is emptied unless the request shows that, and if it gives edits, just those are made.
spec fn has_only_shown_edits(after: Board, before: Board, retired: Name, expected: Edits?) -> Bool {
  if expected is some(edits) {
    every name, _ in edits { after.switches.has(name) } and every name, now in after.switches {
      before.switches.get(name) is some(was)
        and if edits.has(name) {
          follows(now, was, retired, edits[name])
        } else {
          identical(now, was)
        }
    }
  } else {
    every name, now in after.switches {
      before.switches.get(name) is some(was) and has_same_setup(now, was)
    }
  }
}
