// A switch may decide nothing today and still be how a kill switch reaches a feature. Such a
// switch can only be replaced by something that stays right whatever the kept switches are set to.
import ../audience { covers, is_on }
import ../board { Board }
import ../names { Name }
import ../segments { Segment }
import ../switch { State, Switch }
import ./replacements { Replacement }

// As a prerequisite, a switch is a link if it's kept, or has a link of its own.
pub spec fn is_link(board: Board, name: Name) -> Bool {
  decreases board.rank(name)

  switch = board.switches.get(name) else return false
  switch.is_kept or any required, _ in switch.requires { is_link(board, required) }
}

pub spec fn are_links(names: Set<Name>, board: Board) -> Bool {
  every name: Name { names.has(name) == is_link(board, name) }
}

pub fn find_all(board: Board) -> Set<Name> {
  claim are_links(result, board)

  var found = Set<Name>()
  for done, name in board.order {
    invariant every other in found { is_link(board, other) }
    invariant every earlier in board.order[..done] { found.has(earlier) == is_link(board, earlier) }

    switch = board.switches[name]
    if switch.is_kept or switch.requires.any((required, _) => found.has(required)) {
      found.add(name)
    }
  }

  found
}

// It has no other link, and without that prerequisite it would be on for everyone.
pub spec fn only_follows(
  switch: Switch,
  link: Name,
  state: State,
  board: Board,
  segments: [Segment],
) -> Bool {
  switch.requires.get(link) == some(state)
    and every segment in segments { covers(switch, segment) }
    and every other, wanted in switch.requires {
      other == link
        or (not is_link(board, other)
          and every segment in segments { is_on(board, other, segment) == (wanted is :on) })
    }
}

// The switch has no link, or this is one of the two ways to retire one that has.
pub spec fn preserves_links(
  replacement: Replacement,
  switch: Switch,
  board: Board,
  segments: [Segment],
) -> Bool {
  every required, _ in switch.requires { not is_link(board, required) } or match replacement {
    :always_on => false
    :always_off =>
      switch.include.is_empty() and (switch.plans.is_empty() or switch.groups.is_empty())
    :same_as(link) => only_follows(switch, link.switch, :on, board, segments)
    :opposite_of(link) => only_follows(switch, link.switch, :off, board, segments)
  }
}

// Returns the kept switches that this one requires, directly or through others, in order.
pub fn kept_behind(board: Board, name: Name) -> List<Name> {
  var reached = Set.of(board.switches[name].requires.keys())
  for _, other in reverse board.order {
    if reached.has(other) { reached.extend(board.switches[other].requires.keys()) }
  }

  reached.keys().filter(other => board.switches[other].is_kept).sorted()
}
