// The routes that suggest switches to retire, and retire them.
import error
import json { Json }
import server/db { Tx }
import server/http
import server/verbs { Verbs }
import ./access { Developer }
import ./catalog
import ./core/names { Name }
import ./core/redundancy { Replacement }
import ./core/retirement { Suggestion }
import ./stored_board
import ./switches { NamedSwitch }

pub fn add_routes(edit router: http.Router<Text>) {
  router.query("GET /retirements", list_suggestions)
  router.change("POST /switches/:name/retire", retire)
}

data Suggestions is Json { retirements: List<Suggestion> }

fn list_suggestions(_: Developer, edit tx: Tx, request: http.Request) -> Suggestions {
  board = stored_board.load(edit tx)
  segments = catalog.load(edit tx).segments()
  Suggestions { retirements: request.compute(() => retirement.suggest(board, segments)) }
}

// The caller says what their app now uses in the switch's place, since a suggestion can go stale.
data Retirement is Json { replacement: Replacement }
data Retired is Json { edited: List<NamedSwitch> }

fn retire(developer: Developer, edit tx: Tx, name: Name, wanted: Retirement) -> Retired {
  before = stored_board.load(edit tx)
  switches.require_switch(before, name)
  segments = catalog.load(edit tx).segments()
  outcome = retirement.retire(before, name, wanted.replacement, segments) catch _ {
    panic("`retire` is proved not to fail")
  }

  after =
    outcome else fail error.conflict("that doesn't replace this switch", code: "not_replaceable")
  dependents = before.dependents(name)
  for dependent in dependents { stored_board.save(developer, edit tx, after, dependent) }

  stored_board.delete(developer, edit tx, name)
  Retired { edited: dependents.map(dependent => switches.named(after, dependent)) }
}
