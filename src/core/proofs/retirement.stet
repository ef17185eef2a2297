// The lemmas behind the claims in retirement.stet.
part of retirement

// The switch would be on, if its prerequisites were as they are on this board.
spec fn is_met(switch: Switch, board: Board, segment: Segment) -> Bool {
  covers(switch, segment) and every required, state in switch.requires {
    is_on(board, required, segment) == (state is :on)
  }
}

spec fn agrees(switches: Switches, board: Board, segment: Segment) -> Bool {
  every name, switch in switches {
    is_met(switch, board, segment) == is_on(board, name, segment)
  }
}

spec fn only_needs_earlier(switch: Switch, board: Board, name: Name, retired: Name) -> Bool {
  every required, _ in switch.requires {
    required != retired and board.switches.has(required) and board.rank(required) < board.rank(name)
  }
}

proof fn all_prerequisites_come_first(board: Board) {
  claim every name, switch in board.switches {
    every required, _ in switch.requires {
      board.switches.has(required) and board.rank(required) < board.rank(name)
    }
  }
}

// Along a chain of the rewritten switches, the old board's ranks still fall.
proof fn chain_descends(switches: Switches, board: Board, retired: Name, names: [Name], at: Int) {
  require every name, switch in switches { only_needs_earlier(switch, board, name, retired) }
  require is_chain(switches, names) and 1 <= at < names.size
  claim board.rank(names[at]) < board.rank(names[0])

  if at > 1 { chain_descends(switches, board, retired, names, at - 1) }
}

proof fn no_circle_is_made(switches: Switches, board: Board, retired: Name) {
  require every name, switch in switches { only_needs_earlier(switch, board, name, retired) }
  claim every names: List<Name> { not is_circle(switches, names) } by {
    if is_circle(switches, names) {
      chain_descends(switches, board, retired, names, names.size - 1)
    }
  }
}

// If the old answers satisfy every rewritten switch, they're also the new answers.
proof fn answer_stays(after: Board, before: Board, name: Name, segment: Segment) {
  require after.switches.has(name) and agrees(after.switches, before, segment)
  claim is_on(after, name, segment) == is_on(before, name, segment)
  decreases after.rank(name)

  prove every required, _ in after.switches[name].requires {
    is_on(after, required, segment) == is_on(before, required, segment)
  } by {
    prerequisites_come_first(after, name, required)
    answer_stays(after, before, required, segment)
  }
}

proof fn all_answers_stay(after: Board, before: Board, name: Name) {
  require after.switches.has(name)
  claim every segment: Segment {
    if agrees(after.switches, before, segment) {
      is_on(after, name, segment) == is_on(before, name, segment)
    }
  } by {
    answer_stays(after, before, name, segment)
  }
}

proof fn edit_keeps_answers(
  edited: Switch,
  board: Board,
  name: Name,
  retired: Name,
  replacement: Replacement,
) {
  require needs(board.switches, name, retired) and is_candidate(replacement, board, retired)
  require follows(
    edited,
    board.switches[name],
    retired,
    edit_for(board.switches[name], retired, replacement),
  )
  claim every segment: Segment {
    if says_on(replacement, board, segment) == is_on(board, retired, segment) {
      is_met(edited, board, segment) == is_on(board, name, segment)
    }
  }

  all_prerequisites_come_first(board)
}

proof fn fits_every_user(replacement: Replacement, board: Board, name: Name, segments: [Segment]) {
  require replaces(replacement, board, name, segments)
  claim every user: Segment {
    if is_among(user, segments, board) {
      says_on(replacement, board, user) == is_on(board, name, user)
    }
  } by {
    if is_unnamed(board, user) {
      unnamed_users_are_alike(board, name, user)

      // The replacement can't tell them from the rest of their plan and group either.
      if replacement is :same_as(other) | :opposite_of(other) {
        unnamed_users_are_alike(board, other.switch, user)
      }
    }
  }
}
