// The lemmas behind the claims in retirement.stet.
part of retirement

// The switch would be on, if its prerequisites were as they are on this board.
spec fn is_met(switch: Switch, board: Board, segment: Segment) -> Bool {
  covers(switch, segment) and every required, state in switch.requires {
    is_on(board, required, segment) == (state is :on)
  }
}

spec fn agrees(switches: Switches, board: Board, segment: Segment) -> Bool {
  every name, switch in switches {
    is_met(switch, board, segment) == is_on(board, name, segment)
  }
}

// If the old answers satisfy every rewritten switch, they're also the new answers.
proof fn answer_stays(after: Board, before: Board, name: Name, segment: Segment) {
  require after.switches.has(name) and agrees(after.switches, before, segment)
  claim is_on(after, name, segment) == is_on(before, name, segment)
  decreases after.rank(name)

  prove every required, _ in after.switches[name].requires {
    is_on(after, required, segment) == is_on(before, required, segment)
  } by {
    prerequisites_come_first(after, name, required)
    answer_stays(after, before, required, segment)
  }
}

proof fn all_answers_stay(after: Board, before: Board, name: Name) {
  require after.switches.has(name)
  claim every segment: Segment {
    if agrees(after.switches, before, segment) {
      is_on(after, name, segment) == is_on(before, name, segment)
    }
  } by {
    answer_stays(after, before, name, segment)
  }
}

proof fn edit_preserves_answers(
  edited: Switch,
  board: Board,
  name: Name,
  retired: Name,
  replacement: Replacement,
) {
  require needs(board.switches, name, retired) and is_candidate(replacement, board, retired)
  require follows(
    edited,
    board.switches[name],
    retired,
    edit_for(board.switches[name], retired, replacement),
  )
  claim every segment: Segment {
    if says_on(replacement, board, segment) == is_on(board, retired, segment) {
      is_met(edited, board, segment) == is_on(board, name, segment)
    }
  }

  all_prerequisites_come_first(board)
}

proof fn fits_every_user(replacement: Replacement, board: Board, name: Name, segments: [Segment]) {
  require replaces(replacement, board, name, segments)
  claim every user: Segment {
    if is_among(user, segments, board) {
      says_on(replacement, board, user) == is_on(board, name, user)
    }
  } by {
    if is_unnamed(board, user) {
      unnamed_users_are_alike(board, name, user)

      // The replacement can't tell them from the rest of their plan and group either.
      if replacement is :same_as(other) | :opposite_of(other) {
        unnamed_users_are_alike(board, other.switch, user)
      }
    }
  }
}

// It doesn't matter how many of the edits have been made, or whether the retired switch has gone.
proof fn features_stay(
  after: Board,
  before: Board,
  retired: Name,
  replacement: Replacement,
  segments: [Segment],
) {
  require replaces(replacement, before, retired, segments)
  require every name, now in after.switches {
    before.switches.get(name) is some(was)
      and (identical(now, was)
        or (was.requires.has(retired)
          and follows(now, was, retired, edit_for(was, retired, replacement))))
  }

  claim has_same_features(after, before, before, segments)

  fits_every_user(replacement, before, retired, segments)
  prove every name, now in after.switches {
    every user: Segment {
      if is_among(user, segments, before) { is_met(now, before, user) == is_on(before, name, user) }
    }
  } by {
    if not identical(now, before.switches[name]) {
      edit_preserves_answers(now, before, name, retired, replacement)
    }
  }

  prove every name, _ in after.switches {
    every user: Segment {
      if is_among(user, segments, before) { is_on(after, name, user) == is_on(before, name, user) }
    }
  } by {
    all_answers_stay(after, before, name)
  }
}

// Kept switches only reach others through links.
proof fn unlinked_stays(changed: Board, board: Board, setups: Switches, name: Name, user: Segment) {
  require has_kept_setups(changed, board, setups) and not is_link(board, name)
  claim is_on(changed, name, user) == is_on(board, name, user)
  decreases board.rank(name)

  if board.switches.has(name) {
    prove every required, _ in board.switches[name].requires {
      is_on(changed, required, user) == is_on(board, required, user)
    } by {
      prerequisites_come_first(board, name, required)
      unlinked_stays(changed, board, setups, required, user)
    }
  }
}

// A switch that only follows its link still does once the kept switches have changed.
proof fn still_follows(
  changed: Board,
  board: Board,
  setups: Switches,
  name: Name,
  link: Name,
  state: State,
  segments: [Segment],
  user: Segment,
) {
  require has_kept_setups(changed, board, setups) and is_among(user, segments, board)
  require board.switches.has(name) and not board.switches[name].is_kept
  require only_follows(board.switches[name], link, state, board, segments)
  claim is_on(changed, name, user) == (is_on(changed, link, user) == (state is :on))

  prove covers(board.switches[name], user)
  prove covers(changed.switches[name], user)
  prove every other, wanted in board.switches[name].requires {
    other == link or is_on(changed, other, user) == (wanted is :on)
  } by {
    if other != link {
      unlinked_stays(changed, board, setups, other, user)
      if is_unnamed(board, user) { unnamed_users_are_alike(board, other, user) }
    }
  }
}

proof fn still_fits(
  changed: Board,
  board: Board,
  setups: Switches,
  name: Name,
  replacement: Replacement,
  segments: [Segment],
  user: Segment,
) {
  require has_kept_setups(changed, board, setups) and is_among(user, segments, board)
  require can_retire(replacement, board, name, segments)
  claim says_on(replacement, changed, user) == is_on(changed, name, user)

  if not is_link(board, name) {
    fits_every_user(replacement, board, name, segments)
    unlinked_stays(changed, board, setups, name, user)

    // Nor does the replacement change, since it isn't a link either.
    if replacement is :same_as(other) | :opposite_of(other) {
      unlinked_stays(changed, board, setups, other.switch, user)
    }
  } else if replacement is :same_as(link) {
    still_follows(changed, board, setups, name, link.switch, :on, segments, user)
  } else if replacement is :opposite_of(link) {
    still_follows(changed, board, setups, name, link.switch, :off, segments, user)
  }
}

// A remaining switch is rewritten in the same way whether the kept ones change before or after.
proof fn is_still_met(
  later: Board,
  unretired: Board,
  after: Board,
  before: Board,
  setups: Switches,
  retired: Name,
  replacement: Replacement,
  name: Name,
  user: Segment,
) {
  require is_without(after, before, retired, replacement)
    and is_candidate(replacement, before, retired)
  require has_kept_setups(later, after, setups) and has_kept_setups(unretired, before, setups)
  require later.switches.has(name)
    and not is_in_the_way(before.switches[name], retired, replacement)
  require says_on(replacement, unretired, user) == is_on(unretired, retired, user)
  claim is_met(later.switches[name], unretired, user) == is_on(unretired, name, user)

  spec (now, was) = (later.switches[name], unretired.switches[name])
  spec (edited, unedited) = (after.switches[name], before.switches[name])
  prove is_rewrite(edited, unedited, retired, replacement)
  prove identical(now.requires, edited.requires) and identical(was.requires, unedited.requires)
  prove edited.is_kept == unedited.is_kept
  if unedited.is_kept and setups.has(name) {
    prove has_same_setup(now, setups[name]) and has_same_setup(was, setups[name])
    prove has_same_setup(now, was)
  } else {
    prove has_same_setup(now, edited) and has_same_setup(was, unedited)
  }

  if needs(before.switches, name, retired) {
    prove edit_for(was, retired, replacement) == edit_for(unedited, retired, replacement)
    prove follows(now, was, retired, edit_for(was, retired, replacement))
    edit_preserves_answers(now, unretired, name, retired, replacement)
  } else {
    prove has_same_setup(now, was) and identical(now.requires, was.requires)
  }
}

proof fn later_features_stay(
  later: Board,
  unretired: Board,
  after: Board,
  before: Board,
  setups: Switches,
  retired: Name,
  replacement: Replacement,
  segments: [Segment],
) {
  require is_without(after, before, retired, replacement)
  require can_retire(replacement, before, retired, segments)
  require has_kept_setups(later, after, setups) and has_kept_setups(unretired, before, setups)
  claim has_same_features(later, unretired, before, segments)

  prove every user: Segment {
    if is_among(user, segments, before) { agrees(later.switches, unretired, user) }
  } by {
    if is_among(user, segments, before) {
      still_fits(unretired, before, setups, retired, replacement, segments, user)
      prove every name, now in later.switches {
        is_met(now, unretired, user) == is_on(unretired, name, user)
      } by {
        is_still_met(later, unretired, after, before, setups, retired, replacement, name, user)
      }
    }
  }

  prove every name, _ in later.switches {
    every user: Segment {
      if is_among(user, segments, before) {
        is_on(later, name, user) == is_on(unretired, name, user)
      }
    }
  } by {
    all_answers_stay(later, unretired, name)
  }
}

proof fn kill_switches_stay(
  after: Board,
  before: Board,
  retired: Name,
  replacement: Replacement,
  segments: [Segment],
) {
  require is_without(after, before, retired, replacement)
  require can_retire(replacement, before, retired, segments)
  claim kill_switches_still_work(after, before, segments)

  prove every setups: Switches {
    every later: Board {
      every unretired: Board {
        if has_kept_setups(later, after, setups) and has_kept_setups(unretired, before, setups) {
          has_same_features(later, unretired, before, segments)
        }
      }
    }
  } by {
    if has_kept_setups(later, after, setups) and has_kept_setups(unretired, before, setups) {
      later_features_stay(later, unretired, after, before, setups, retired, replacement, segments)
    }
  }
}
