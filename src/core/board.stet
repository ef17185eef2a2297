// A board is a set of switches whose prerequisites all exist and form no circle.
part proofs/board

import ./names { Name, UserId }
import ./switch { Switch, Switches }

pub type Board { pub readonly switches: Switches, pub readonly order: List<Name> }
  // `order` has every switch, after all of its prerequisites.
  claim every name, _ in @switches { @order.has(name) }
  claim is_ordered(@switches, @order)

pub spec fn is_ordered(switches: Switches, order: [Name]) -> Bool {
  every at, name in order {
    switches.has(name)
      and every required, _ in switches[name].requires { order[..at].has(required) }
  }
}

pub spec fn needs(switches: Switches, name: Name, required: Name) -> Bool {
  switches.get(name) is some(switch) and switch.requires.has(required)
}

// Each of `names` requires the next.
pub spec fn is_chain(switches: Switches, names: [Name]) -> Bool {
  every at in 1..names.size { needs(switches, names[at - 1], names[at]) }
}

pub spec fn is_circle(switches: Switches, names: [Name]) -> Bool {
  names.size >= 2 and names[0] == names[names.size - 1] and is_chain(switches, names)
}

pub type Flaw = circle(List<Name>) | missing(Name)

// Searches depth first, so if every circle goes through the first switch, the one that's shown
// begins there.
pub fn Board.new(take switches: Switches) -> Board {
  claim terminates
  claim if succeeds { identical(result.switches, switches) }
  claim if fails Flaw.circle(names) { is_circle(switches, names) }
  claim if fails Flaw.missing(name) {
    not switches.has(name) and any _, switch in switches { switch.requires.has(name) }
  }

  var order = List<Name>(), placed = Set<Name>()
  for start, _ in switches {
    invariant is_ordered(switches, order)
    invariant every name: Name { placed.has(name) == order.has(name) }
    invariant every name, _ in switches { _rest.has(name) or placed.has(name) }

    if placed.has(start) { continue }
    var path: List<Name> = [start]
    while path.last() is some(name) {
      invariant is_ordered(switches, order) and is_chain(switches, path)
      invariant every other: Name { placed.has(other) == order.has(other) }
      invariant every at, other in path {
        switches.has(other) and not placed.has(other) and not path[..at].has(other)
      }

      decreases (count_outside(switches, order), count_outside(switches, path))
      invariant every other, _ in switches {
        _rest.has(other) or placed.has(other) or other == start
      }

      invariant placed.has(start) or path.first() == some(start)

      if first_unplaced(switches[name], placed) is some(next) {
        if not switches.has(next) { fail Flaw.missing(next) }
        if path.find(next) is some(at) { fail Flaw.circle(path[at..] + [next]) }

        proof fewer_outside(switches, path, next)
        path.push(next)
      } else {
        proof order_grows(switches, order, name)
        proof fewer_outside(switches, order, name)  // Each turn places a switch or goes deeper.
        order.push(name)
        placed.add(name)
        _ = path.pop()
      }
    }
  }

  Board { switches, order }
}

// Returns the switches that have this one as a prerequisite.
pub fn Board.dependents(self, name: Name) -> List<Name> {
  claim every other: Name { result.has(other) == needs(@switches, other, name) }

  @switches.keys().filter(other => @switches[other].requires.has(name))
}

// Some switch includes or excludes the user.
pub spec fn Board.names(self, id: UserId) -> Bool {
  any _, switch in @switches { switch.include.has(id) or switch.exclude.has(id) }
}

pub fn Board.named_users(self) -> Set<UserId> {
  claim every id: UserId { result.has(id) == @names(id) }

  var ids = Set<UserId>()
  for _, switch in @switches {
    invariant every id in ids { @names(id) }
    invariant every name, done in @switches {
      _rest.has(name) or every id: UserId {
        if done.include.has(id) or done.exclude.has(id) { ids.has(id) }
      }
    }

    ids.add_all(switch.named_users())
  }

  ids
}

// The board is `before` with one switch added or replaced.
pub spec fn Board.is_edit_of(self, before: Board, name: Name, switch: Switch) -> Bool {
  @switches.has(name) and identical(@switches[name], switch) and every other: Name {
    if other != name { identical(@switches.get(other), before.switches.get(other)) }
  }
}

// Returns the board with one switch added or replaced. A circle begins at that switch.
pub fn Board.with_switch(self, name: Name, take switch: Switch) -> Board {
  claim if succeeds { result.is_edit_of(self, name, switch) }

  // An edit is only refused for a flaw that it would really cause.
  claim if fails Flaw.circle(names) {
    names.size >= 2 and names[0] == names[names.size - 1] and every at in 1..names.size {
      if names[at - 1] == name {
        switch.requires.has(names[at])
      } else {
        needs(@switches, names[at - 1], names[at])
      }
    }
  }

  claim if fails Flaw.missing(required) {
    switch.requires.has(required) and required != name and not @switches.has(required)
  }

  var switches = Switches()
  switches[name] = switch
  for other, unchanged in @switches {
    if other != name { switches[other] = unchanged }
  }

  Board(switches)
}

fn first_unplaced(switch: Switch, placed: Set<Name>) -> Name? {
  claim if result is some(name) { switch.requires.has(name) and not placed.has(name) }
  claim if result is none {
    every name, _ in switch.requires { placed.has(name) }
  }

  for required, _ in switch.requires {
    if not placed.has(required) { return required }
  }

  none
}

// A switch's prerequisites are all of lower rank.
pub spec fn Board.rank(self, name: Name) -> Int {
  claim result >= 0

  @order.find(name) else 0
}

pub proof fn prerequisites_come_first(board: Board, name: Name, required: Name) {
  require needs(board.switches, name, required)
  claim board.switches.has(required) and board.rank(required) < board.rank(name)
}

pub proof fn all_prerequisites_come_first(board: Board) {
  claim every name, switch in board.switches {
    every required, _ in switch.requires {
      board.switches.has(required) and board.rank(required) < board.rank(name)
    }
  }
}

// So switches that have a circle are never accepted.
pub proof fn has_no_circle(board: Board, names: [Name]) {
  claim not is_circle(board.switches, names)

  if is_circle(board.switches, names) { chain_descends(board, names, names.size - 1) }
}
