// The lemmas behind the claims in board.stet.
part of board

proof fn chain_descends(board: Board, names: [Name], at: Int) {
  require is_chain(board.switches, names) and 1 <= at < names.size
  claim board.rank(names[at]) < board.rank(names[0])

  prerequisites_come_first(board, names[at - 1], names[at])
  if at > 1 { chain_descends(board, names, at - 1) }
}

proof fn order_grows(switches: Switches, order: [Name], name: Name) {
  require is_ordered(switches, order) and switches.has(name)
  require every required, _ in switches[name].requires { order.has(required) }
  claim is_ordered(switches, order + [name])
}

spec fn count_outside(switches: Switches, names: [Name]) -> Int {
  switches.keys().count(name => not names.has(name))
}

proof fn fewer_outside(switches: Switches, names: [Name], name: Name) {
  require switches.has(name) and not names.has(name)
  claim 0 <= count_outside(switches, names + [name]) < count_outside(switches, names)
}
