// The routes by which the developer edits switches.
import error
import format { Flat }
import json { Json }
import server/db { Tx }
import server/http
import server/verbs { Verbs }
import ./access { Writer }
import ./catalog
import ./core/board { Board }
import ./core/names { Name }
import ./core/switch { Switch, WrittenSwitch }
import ./refusals { listing, refuse_any }
import ./stored_board
import ./users

pub fn add_routes(edit router: http.Router<Text>) {
  router.with(
    http.Options { max_body: max_edit_size },
    large => large.change("PUT /switches/:name", put_switch),
  )
  router.change("DELETE /switches/:name", delete_switch)
}

const max_switches = 500
const max_prerequisites = 50
const max_named_users = 50

// The largest switch takes 105 KB, if the client escapes every character of its users' ids.
pub const max_edit_size = 128 << 10

pub data ShownSwitch is Json { name: Name, switch: Flat<WrittenSwitch> }

pub fn shown(board: Board, name: Name) -> ShownSwitch {
  ShownSwitch { name, switch: Flat(board.switches[name].written()) }
}

pub fn unknown() -> error.Error { error.new(404, "no such switch", code: "unknown_switch") }

pub fn require_switch(board: Board, name: Name) {
  if not board.switches.has(name) { fail unknown() }
}

fn check_named_users(edit tx: Tx, switch: Switch) {
  ids = switch.named_users()
  users.require_reachable(ids)
  if ids.size > max_named_users {
    fail error.new(422, "that names too many users", code: "too_many_users")
  }

  refuse_any(
    "users",
    switch.include.intersection(switch.exclude).keys().sorted(),
    error.new(422, "these users are in both lists", code: "included_and_excluded"),
  )
  users.require_known(edit tx, ids)
}

// Returns the board as an edit would leave it, or refuses the edit.
pub fn edited(edit tx: Tx, board: Board, name: Name, switch: Switch) -> Board {
  claim if succeeds { result.is_edit_of(board, name, switch) }

  if switch.requires.size > max_prerequisites {
    fail error.new(422, "that's too many prerequisites", code: "too_many_prerequisites")
  }

  if board.switches.size >= max_switches and not board.switches.has(name) {
    fail error.conflict("there are too many switches, so retire some", code: "too_many_switches")
  }

  catalog.require_listed(edit tx, switch.plans.listed() else [], switch.groups.listed() else [])
  check_named_users(edit tx, switch)
  board.with_switch(name, switch) catch flaw {
    fail match flaw {
      :circle(names) => {
        listing(
          error.conflict("each of these would require the next", code: "circle"),
          "circle",
          names,
        )
      }
      :missing(required) => {
        refusal = error.new(422, "this prerequisite doesn't exist", code: "unknown_prerequisite")
        listing(refusal, "switches", [required])
      }
    }
  }
}

fn put_switch(writer: Writer, edit tx: Tx, name: Name, sent: WrittenSwitch) -> ShownSwitch {
  // What's saved is the edit that was sent, which is the one that a preview shows.
  claim if succeeds { stored_board.save returned _ }
  claim before stored_board.save(_, _, saved, saved_name) {
    saved_name == name
      and any stored_board.load returned board { saved.is_edit_of(board, name, sent.switch()) }
  }

  before = stored_board.load(edit tx)
  after = edited(edit tx, before, name, sent.switch())
  stored_board.save(writer, edit tx, after, name)
  shown(after, name)
}

fn delete_switch(writer: Writer, edit tx: Tx, name: Name) {
  board = stored_board.load(edit tx)
  require_switch(board, name)
  refuse_any(
    "switches",
    board.dependents(name),
    error.conflict("these switches require it", code: "switch_in_use"),
  )
  stored_board.delete(writer, edit tx, name)
}
