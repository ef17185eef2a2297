import ./switch { State }

fn requiring(names: [Name]) -> Switch {
  Switch { plans: :all, groups: :all, requires: Map.of(names, name => (name, State.on)) }
}

fn switches_of(entries: [(Name, List<Name>)]) -> Switches {
  Map.of(entries, ((name, required)) => (name, requiring(required)))
}

test "a circle is shown without the switches that only lead to it" {
  expect Board(switches_of([("a", ["a"])])) fails Flaw.circle(["a", "a"])
  lasso = switches_of([("a", ["b"]), ("b", ["e", "c"]), ("c", ["d"]), ("d", ["b"]), ("e", [])])
  expect Board(lasso) fails Flaw.circle(["b", "c", "d", "b"])
}

test "a prerequisite has to exist" {
  expect Board(switches_of([("a", ["b"]), ("b", ["c"])])) fails Flaw.missing("c")
}

test "two paths to one switch aren't a circle" {
  diamond = switches_of([("top", ["l", "r"]), ("l", ["base"]), ("r", ["base"]), ("base", [])])
  expect Board(diamond).order == ["base", "l", "r", "top"]
}

// There are 543 directed acyclic graphs on four labeled nodes (OEIS A003024).
test "of all the ways that four switches can require each other, just 543 are accepted" {
  names: List<Name> = ["a", "b", "c", "d"]
  var accepted = 0
  for edges in 0..1 << 16 {
    var switches = Switches()
    for from, name in names {
      var required = List<Name>()
      for to, other in names {
        if ((edges >> (4 * from + to)) & 1) == 1 { required.push(other) }
      }

      switches[name] = requiring(required)
    }

    _ = Board(switches) catch _ { continue }
    accepted += 1
  }

  expect accepted == 543
}

test "the circle that an edit would close begins at the edited switch" {
  board = Board(switches_of([("a", ["b"]), ("b", ["c"]), ("c", [])]))
  expect board.with_switch("c", requiring(["a"])) fails Flaw.circle(["c", "a", "b", "c"])
}
