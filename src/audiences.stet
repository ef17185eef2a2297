// The routes that show the switches, and who really gets each one's feature.
import format { Flat }
import json { Json }
import server/db { Page, Tx }
import server/http
import server/verbs { Verbs }
import ./access { Developer, User }
import ./catalog
import ./core/audience
import ./core/board { Board }
import ./core/names { Name }
import ./core/switch { Switch }
import ./stored_board
import ./switches
import ./users { Paging }

pub fn add_routes(edit router: http.Router<Text>) {
  router.query("GET /switches", list_switches)
  router.query("GET /switches/:name", show_switch)
  router.query("GET /switches/:name/audience", list_audience)
}

data CountedSwitch is Json { name: Name, switch: Flat<Switch>, audience: Int }
data SwitchList is Json { switches: List<CountedSwitch> }

fn counted(board: Board, name: Name, counts: Map<Name, Int>) -> CountedSwitch {
  CountedSwitch { name, switch: Flat(board.switches[name]), audience: counts[name] }
}

fn count(request: http.Request, edit tx: Tx, board: Board) -> Map<Name, Int> {
  headcounts = users.headcounts(edit tx)
  request.compute(() => audience.counts(board, headcounts))
}

fn list_switches(_: Developer, edit tx: Tx, request: http.Request) -> SwitchList {
  board = stored_board.load(edit tx)
  counts = count(request, edit tx, board)
  SwitchList { switches: board.switches.map((name, _) => counted(board, name, counts)) }
}

fn show_switch(_: Developer, edit tx: Tx, request: http.Request, name: Name) -> CountedSwitch {
  board = stored_board.load(edit tx)
  switches.require_switch(board, name)
  counted(board, name, count(request, edit tx, board))
}

fn list_audience(
  _: Developer,
  edit tx: Tx,
  request: http.Request,
  name: Name,
  paging: Paging,
) -> Page<User> {
  board = stored_board.load(edit tx)
  switches.require_switch(board, name)
  segments = catalog.load(edit tx).segments()
  reached = request.compute(() => audience.reached(board, name, segments))
  users.page_in(edit tx, reached, paging.page())
}
