// The lemmas behind the claims in board.stet.
part of board

proof fn chain_descends(board: Board, names: [Name], at: Int) {
  require is_chain(board.switches, names) and 1 <= at < names.size
  claim board.rank(names[at]) < board.rank(names[0])

  prerequisites_come_first(board, names[at - 1], names[at])
  if at > 1 { chain_descends(board, names, at - 1) }
}

proof fn chain_grows(switches: Switches, path: [Name], next: Name) {
  require path.size > 0 and is_chain(switches, path) and needs(switches, path[path.size - 1], next)
  claim is_chain(switches, path + [next])
}

proof fn chain_closes(switches: Switches, path: [Name], at: Int) {
  require 0 <= at < path.size and is_chain(switches, path)
  require needs(switches, path[path.size - 1], path[at])
  claim is_circle(switches, path[at..] + [path[at]])
  prove is_chain(switches, path[at..])

  chain_grows(switches, path[at..], path[at])
}

proof fn order_grows(switches: Switches, order: [Name], name: Name) {
  require is_ordered(switches, order) and switches.has(name)
  require every required, _ in switches[name].requires { order.has(required) }
  claim is_ordered(switches, order + [name])
  prove every at in 0..=order.size { (order + [name])[..at] == order[..at] }
}

spec fn count_outside(switches: Switches, names: [Name]) -> Int {
  switches.keys().count(name => not names.has(name))
}

proof fn fewer_outside(switches: Switches, names: [Name], name: Name) {
  require switches.has(name) and not names.has(name)
  claim 0 <= count_outside(switches, names + [name]) < count_outside(switches, names)
}
