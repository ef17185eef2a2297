// The routes that suggest switches to retire, and retire them.
import error
import json { Json }
import server/db { Tx }
import server/http
import server/verbs { Verbs }
import ./access { Developer, Writer }
import ./core/board { Board, Flaw, needs }
import ./core/names { Name }
import ./core/retirement
import ./core/retirement/edits { Edits }
import ./core/retirement/eligibility { Refusal }
import ./core/retirement/links
import ./core/retirement/promises { is_safe_to_delete, is_safe_to_save }
import ./core/retirement/replacements { Replacement }
import ./core/retirement/suggestions { Suggestion, are_all_suggestions }
import ./core/segments { Segment }
import ./refusals { listing }
import ./stored_board
import ./switches { ShownSwitch }
import ./users

pub fn add_routes(edit router: http.Router<Text>) {
  router.query("GET /retirements", list_suggestions)
  router.with(
    http.Options { max_body: max_request_size },
    large => large.change("POST /switches/:name/retire", retire),
  )
}

// The largest suggestion's edits take 130 KB, or 710 KB if the client escapes every character.
const max_request_size = 1 << 20

data Suggestions is Json { retirements: List<Suggestion> }

fn list_suggestions(_: Developer, edit tx: Tx, request: http.Request) -> Suggestions {
  // Every suggestion is right for the whole catalog and each named user, and none is left out.
  claim if succeeds {
    any stored_board.load returned board {
      any users.all_segments(_, named) returned all {
        named == board.named_users() and are_all_suggestions(result.retirements, board, all)
      }
    }
  }

  board = stored_board.load(edit tx)
  segments = users.all_segments(edit tx, board.named_users())
  Suggestions { retirements: suggest(request, board, segments) }
}

fn suggest(request: http.Request, board: Board, segments: [Segment]) -> List<Suggestion> {
  claim if succeeds { are_all_suggestions(result, board, segments) }

  request.compute(() => suggestions.suggest(board, segments))
}

// A suggestion can go stale, so the caller says what their app now uses in the switch's place, and
// may say which edits they were shown.
data Retirement { replacement: Replacement, edits: Edits? }
Retirement is Json { null_is_none = false }

data Retired is Json { edited: List<ShownSwitch> }

// A `change` isn't allowed to call `request.compute`, and the board has to be judged in the same
// transaction that saves it. So this holds its core while it works, under the limit in main.stet.
fn retire(writer: Writer, edit tx: Tx, name: Name, wanted: Retirement) -> Retired {
  // It only deletes the switch that was named, and only if that's safe for the whole catalog and
  // each named user.
  claim before stored_board.delete(_, _, deleted) {
    deleted == name and any stored_board.load returned board {
      any users.all_segments(_, named) returned all {
        named == board.named_users() and is_safe_to_delete(board, name, wanted.replacement, all)
      }
    }
  }

  // Each switch that required it is saved first.
  claim before stored_board.delete(_, _, _) {
    any stored_board.load returned board {
      every dependent: Name {
        if needs(board.switches, dependent, name) { stored_board.save(name: dependent) returned _ }
      }
    }
  }

  // They're saved from a board that meets all of a retirement's promises.
  claim before stored_board.save(_, _, saved, _) {
    any stored_board.load returned board {
      any users.all_segments(_, named) returned all {
        named == board.named_users() and is_safe_to_save(saved, board, name, wanted.edits, all)
      }
    }
  }

  before = stored_board.load(edit tx)
  switches.require_switch(before, name)
  segments = users.all_segments(edit tx, before.named_users())
  after = retirement.retire(
    before, name, wanted.replacement, wanted.edits, segments,
  ) catch failure {
    match failure {
      Refusal(refusal) => fail conflict_for(refusal, before, name)
      Flaw(_) => panic("`retire` is proved to leave no flaw")
    }
  }

  dependents = before.dependents(name)
  for at, dependent in dependents {
    invariant every done in dependents[..at] { stored_board.save(name: done) returned _ }

    stored_board.save(writer, edit tx, after, dependent)
  }

  stored_board.delete(writer, edit tx, name)
  Retired { edited: dependents.map(dependent => switches.shown(after, dependent)) }
}

fn conflict_for(refusal: Refusal, board: Board, name: Name) -> error.Error {
  match refusal {
    :kept => error.conflict("this switch is kept", code: "switch_kept")
    :not_replaceable => error.conflict("that doesn't replace this switch", code: "not_replaceable")
    :excludes => {
      conflict = error.conflict("that would forget these exclusions", code: "switch_excludes")
      listing(conflict, "users", board.switches[name].exclude.keys().sorted())
    }
    :would_cut_off_kept => {
      conflict = error.conflict("that could cut these kept switches off", code: "switch_kept")
      listing(conflict, "switches", links.kept_behind(board, name))
    }
    :would_empty_kept(names) => {
      conflict = error.conflict("that would empty these kept switches", code: "switch_kept")
      listing(conflict, "switches", names)
    }
    :edits_differ(present) => {
      conflict = error.conflict("retiring would now make these edits", code: "edits_differ")
      listing(conflict, "edits", present)
    }
  }
}
