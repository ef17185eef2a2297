// Reads and writes the rows that hold the switches.
import error
import server/db { Tx }
import ./access { Developer, PrerequisiteRow, SwitchRow }
import ./core/board { Board }
import ./core/names { Name }
import ./core/switch { Cover, Switch, Switches }
import ./rows

fn cover_of<T: Key + Copy>(column: List<T>?) -> Cover<T> {
  if column is some(listed) { :only(Set.of(listed)) } else { :all }
}

// The board's switches are in order of their names.
pub fn load(edit tx: Tx) -> Board {
  var switches = Switches()
  for row in tx.all<SwitchRow>("select * from {access.switches()} order by name") {
    switches[row.name] = Switch {
      plans: cover_of(row.plans),
      groups: cover_of(row.groups),
      requires: Map(),
    }
  }

  prerequisites = access.prerequisites()
  for row in tx.all<PrerequisiteRow>("select * from {prerequisites} order by dependent, required") {
    switches[row.dependent].requires[row.required] = if row.must_be_on { :on } else { :off }
  }

  Board(switches) catch _ { fail error.other("the stored prerequisites have a circle") }
}

// Saves one of the board's switches. It takes the whole board, since that can't have a circle.
pub fn save(developer: Developer, edit tx: Tx, board: Board, name: Name) {
  switch = board.switches[name]
  rows.upsert(
    edit tx,
    access.writable_switches(developer),
    [SwitchRow { name, plans: switch.plans.listed(), groups: switch.groups.listed() }],
    key: row => row.name,
    on_conflict: "(name) do update set plans = excluded.plans, groups = excluded.groups",
  )

  // The database searches for a circle from each row that's written, so the rest are left alone.
  prerequisites = access.writable_prerequisites(developer)
  tx.execute("""
    delete from {prerequisites}
    where dependent = {name} and required <> all({switch.requires.keys()})
    """)
  wanted = switch.requires.map((required, state) => {
    PrerequisiteRow { dependent: name, required, must_be_on: state.is_on }
  })

  rows.upsert(
    edit tx,
    prerequisites,
    wanted,
    key: row => (row.dependent, row.required),
    on_conflict: """
      (dependent, required) do update set must_be_on = excluded.must_be_on
      where prerequisite.must_be_on <> excluded.must_be_on
      """,
  )
}

// A foreign key refuses this if another switch still requires it.
pub fn delete(developer: Developer, edit tx: Tx, name: Name) {
  tx.must_change("delete from {access.writable_switches(developer)} where name = {name}")
}
