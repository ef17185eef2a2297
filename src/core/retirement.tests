import ./audience
import ./examples { board_of }
import ./names { Plan }
import ./retirement/edits { Edit }
import ./retirement/suggestions { suggest }
import ./segments { Catalog }
import ./switch { Cover }

const everyone = Catalog { plans: ["free", "pro"], groups: [1] }.segments()

test "a switch that required an always-on switch to be off doesn't come on" {
  board = board_of("""
    \{"done": \{"plans": "all", "groups": "all", "requires": \{}},
     "fallback": \{"plans": "all", "groups": "all", "requires": \{"done": "off"}}}
    """)
  emptying: Edits = Map.of_pairs([("fallback", Edit.cover_no_plans)])
  after = retire(board, "done", :always_on, emptying, everyone)
  expect after.switches
    == board_of(`{"fallback":{"plans":[],"groups":"all","requires":{}}}`).switches
  expect retire(board, "done", :always_off, none, everyone) fails Refusal.not_replaceable
  expect retire(board, "absent", :always_off, none, everyone) fails Refusal.not_replaceable
}

// Four switches, each of which covers some of two plans and may require any of those before it.
fn small_board(number: Int) -> Board {
  names: List<Name> = ["a", "b", "c", "d"]
  plan_choices: List<Cover<Plan>> = [:all, :only(Set()), :only(Set.of(["pro"]))]
  var switches = Switches(), digits = number
  for at, name in names {
    var switch = Switch { plans: plan_choices[digits % 3], groups: :all, requires: Map() }
    digits /= 3
    for earlier in names[..at] {
      if digits % 3 > 0 { switch.requires[earlier] = State.all[digits % 3 - 1] }
      digits /= 3
    }

    switches[name] = switch
  }

  Board(switches)
}

test "on every small board, following any suggestion leaves the other features as they were" {
  set_time_limit(120s)
  var retired = 0
  for number in 0..3.pow(10) {
    board = small_board(number)
    for shown in suggest(board, everyone) {
      after = retire(board, shown.name, shown.replacement, shown.edits, everyone)
      for segment in everyone {
        expect audience.features(after, segment)
          == audience.features(board, segment).filter((other, _) => other != shown.name)
      }

      retired += 1
    }
  }

  expect retired > 100_000
}
