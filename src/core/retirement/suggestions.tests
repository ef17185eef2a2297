import ../examples { board_of }
import ../segments { Catalog }

const catalog = Catalog { plans: ["free", "pro"], groups: [1, 2] }

fn suggested(switches: Str, within_catalog: Catalog = catalog) -> Text {
  shown = suggest(board_of(switches), within_catalog.segments())
  json.encode(Map.of(shown, each => (each.name, each.replacement)))
}

test "a switch that's on for everyone, or for nobody, decides nothing" {
  switches = """
    \{"done": \{"plans": ["free", "pro"], "groups": [1, 2], "requires": \{}},
     "fallback": \{"plans": "all", "groups": "all", "requires": \{"done": "off"}},
     "paid": \{"plans": ["pro"], "groups": "all", "requires": \{}},
     "clash": \{"plans": ["free"], "groups": "all", "requires": \{"paid": "on"}}}
    """
  expect suggested(switches)
    == `{"done":{"kind":"always_on"},"fallback":{"kind":"always_off"},"clash":{"kind":"always_off"}}`
}

test "a switch that only repeats a prerequisite decides nothing, but an unrelated twin does" {
  switches = """
    \{"paid": \{"plans": ["pro"], "groups": "all", "requires": \{}},
     "twin": \{"plans": ["pro"], "groups": "all", "requires": \{}},
     "echo": \{"plans": ["pro"], "groups": [1, 2], "requires": \{"paid": "on"}},
     "ads": \{"plans": "all", "groups": "all", "requires": \{"paid": "off"}},
     "beta": \{"plans": "all", "groups": [1], "requires": \{"paid": "on"}}}
    """
  expect suggested(switches)
    == `{"echo":{"kind":"same_as","switch":"paid"},"ads":{"kind":"opposite_of","switch":"paid"}}`
}

test "nothing is suggested until there's a plan and a group" {
  switches = `{"a": {"plans": "all", "groups": "all", "requires": {}}}`
  expect suggested(switches, Catalog { plans: [], groups: [1] }) == `{}`
  expect suggested(switches, Catalog { plans: ["free"], groups: [] }) == `{}`
}
