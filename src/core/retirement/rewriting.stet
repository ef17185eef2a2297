// Builds the board that's left once a switch is removed, and those that required it are edited.
import ../board { Board, all_prerequisites_come_first, is_chain, is_circle }
import ../names { Name }
import ../switch { Switch, Switches, has_same_setup }
import ./edits { edit_for, follows }
import ./replacements { Replacement, is_candidate }

// Only a dependent changes, as its edit says, and only `cover_no_plans` touches its setup.
pub spec fn is_rewrite(now: Switch, was: Switch, retired: Name, replacement: Replacement) -> Bool {
  if not was.requires.has(retired) { return identical(now, was) }

  shown = edit_for(was, retired, replacement)
  follows(now, was, retired, shown)
    and now.is_kept == was.is_kept
    and (shown is :cover_no_plans or has_same_setup(now, was))
}

// Just the retired switch has gone, and the rest are rewritten.
pub spec fn is_without(
  after: Board,
  before: Board,
  retired: Name,
  replacement: Replacement,
) -> Bool {
  every name: Name {
    after.switches.has(name) == (before.switches.has(name) and name != retired)
  }
    and every name, now in after.switches {
      is_rewrite(now, before.switches[name], retired, replacement)
    }
}

pub fn without(board: Board, name: Name, replacement: Replacement) -> Board {
  proved require is_candidate(replacement, board, name)
  claim succeeds and is_without(result, board, name, replacement)

  var remaining = Switches()
  for other, _ in board.switches {
    invariant every done: Name {
      remaining.has(done) == (board.switches.has(done) and done != name and not _rest.has(done))
    }

    // The old order still holds, which is why the rewritten switches can't form a circle.
    invariant every done, switch in remaining { only_needs_earlier(switch, board, done, name) }
    invariant every done, switch in remaining {
      is_rewrite(switch, board.switches[done], name, replacement)
    }

    if other != name {
      remaining[other] = rewritten(board, other, name, replacement)
    }
  }

  proof no_circle_is_made(remaining, board, name)
  Board(remaining)
}

// Returns a remaining switch as it will be after the retirement.
fn rewritten(board: Board, name: Name, retired: Name, replacement: Replacement) -> Switch {
  proved require board.switches.has(name) and is_candidate(replacement, board, retired)
  claim is_rewrite(result, board.switches[name], retired, replacement)
  claim only_needs_earlier(result, board, name, retired)

  proof all_prerequisites_come_first(board)
  switch = board.switches[name]
  if not switch.requires.has(retired) { return switch }

  var edited = switch
  edited.requires.swap_remove(retired)
  match edit_for(switch, retired, replacement) {
    :drop_prerequisite => {}
    :require_instead(condition) => edited.requires[condition.switch] = condition.state
    :cover_no_plans => {
      edited.plans = :only(Set())
      edited.include.clear()
    }
  }

  edited
}

spec fn only_needs_earlier(switch: Switch, board: Board, name: Name, retired: Name) -> Bool {
  every required, _ in switch.requires {
    required != retired and board.switches.has(required) and board.rank(required) < board.rank(name)
  }
}

// Along a chain of the rewritten switches, the old board's ranks still fall.
proof fn chain_descends(switches: Switches, board: Board, retired: Name, names: [Name], at: Int) {
  require every name, switch in switches { only_needs_earlier(switch, board, name, retired) }
  require is_chain(switches, names) and 1 <= at < names.size
  claim board.rank(names[at]) < board.rank(names[0])

  if at > 1 { chain_descends(switches, board, retired, names, at - 1) }
}

proof fn no_circle_is_made(switches: Switches, board: Board, retired: Name) {
  require every name, switch in switches { only_needs_earlier(switch, board, name, retired) }
  claim every names: List<Name> { not is_circle(switches, names) } by {
    if is_circle(switches, names) {
      chain_descends(switches, board, retired, names, names.size - 1)
    }
  }
}
