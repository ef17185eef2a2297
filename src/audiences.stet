// The routes that show the switches, and who really gets each one's feature.
import format { Flat }
import json { Json }
import server/db { Page, Tx }
import server/http
import server/verbs { Verbs }
import ./access { Developer, User }
import ./core/audience { audience_size, is_on }
import ./core/board { Board }
import ./core/names { Name }
import ./core/segments { Headcount, Segment }
import ./core/switch { WrittenSwitch }
import ./stored_board
import ./switches
import ./users { Paging }

pub fn add_routes(edit router: http.Router<Text>) {
  router.query("GET /switches", list_switches)
  router.query("GET /switches/:name", show_switch)
  router.query("GET /switches/:name/audience", list_audience)
}

data CountedSwitch is Json { name: Name, switch: Flat<WrittenSwitch>, audience: Int }
data SwitchList is Json { switches: List<CountedSwitch> }

fn counted(board: Board, name: Name, counts: Map<Name, Int>) -> CountedSwitch {
  CountedSwitch { name, switch: Flat(board.switches[name].written()), audience: counts[name] }
}

// A proof only sees through `compute` if the closure captures nothing but parameters, so each call
// of it has a function like this.
fn count(request: http.Request, board: Board, headcounts: [Headcount]) -> Map<Name, Int> {
  claim if succeeds {
    every name, _ in board.switches {
      result.get(name) == some(audience_size(board, name, headcounts))
    }
  }

  request.compute(() => audience.counts(board, headcounts))
}

fn list_switches(_: Developer, edit tx: Tx, request: http.Request) -> SwitchList {
  // Each switch that was loaded is listed once, with the number of users who get its feature.
  claim if succeeds {
    any stored_board.load returned board {
      any users.headcounts(_, named) returned headcounts {
        named == board.named_users()
          and result.switches.map(shown => shown.name) == board.switches.keys()
          and every shown in result.switches {
            shown.audience == audience_size(board, shown.name, headcounts)
          }
      }
    }
  }

  board = stored_board.load(edit tx)
  counts = count(request, board, users.headcounts(edit tx, board.named_users()))
  SwitchList { switches: board.switches.map((name, _) => counted(board, name, counts)) }
}

fn show_switch(_: Developer, edit tx: Tx, request: http.Request, name: Name) -> CountedSwitch {
  claim if succeeds {
    any stored_board.load returned board {
      any users.headcounts(_, named) returned headcounts {
        named == board.named_users()
          and result.name == name
          and result.audience == audience_size(board, name, headcounts)
      }
    }
  }

  board = stored_board.load(edit tx)
  switches.require_switch(board, name)
  counted(board, name, count(request, board, users.headcounts(edit tx, board.named_users())))
}

fn list_audience(
  _: Developer,
  edit tx: Tx,
  request: http.Request,
  name: Name,
  paging: Paging,
) -> Page<User> {
  // The page is of the users in just those segments that get the feature.
  claim if succeeds {
    any users.page_in returned page { identical(result, page) }
  }

  claim before users.page_in(_, reached, apart, _) {
    any stored_board.load returned board {
      any users.all_segments(_, ids) returned all {
        apart == board.named_users() and ids == apart and every segment: Segment {
          reached.has(segment) == (all.has(segment) and is_on(board, name, segment))
        }
      }
    }
  }

  board = stored_board.load(edit tx)
  switches.require_switch(board, name)
  named = board.named_users()
  segments = users.all_segments(edit tx, named)
  users.page_in(edit tx, find_reached(request, board, name, segments), named, paging.page())
}

fn find_reached(
  request: http.Request,
  board: Board,
  name: Name,
  segments: [Segment],
) -> List<Segment> {
  require board.switches.has(name)
  claim if succeeds {
    result == segments.filter(segment => is_on(board, name, segment))
  }

  request.compute(() => audience.reached(board, name, segments))
}
