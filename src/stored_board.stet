// Reads and writes the rows that hold the switches.
import error
import sql
import server/db { Tx }
import ./access { NamedUserRow, PrerequisiteRow, SwitchRow, Writer }
import ./core/board { Board }
import ./core/names { Name, UserId }
import ./core/switch { Cover, Switch, Switches }
import ./rows

fn cover_of<T: Key + Copy>(column: List<T>?) -> Cover<T> {
  if column is some(listed) { :only(Set.of(listed)) } else { :all }
}

// The board's switches are in order of their names.
pub fn load(edit tx: Tx) -> Board { load_naming(edit tx, access.named_users()) }

// Leaves every other user off the lists, so this board is only right for that user, and mustn't be
// saved. It takes no longer to load however many others are named.
pub fn load_for(edit tx: Tx, id: UserId) -> Board {
  load_naming(edit tx, access.named_users().where("user_id = {id}"))
}

// A list of users is none if it's empty.
data ListedSwitch is sql.Row { switch: SwitchRow, include: List<UserId>?, exclude: List<UserId>? }

fn load_naming(edit tx: Tx, named: sql.Rows<NamedUserRow>) -> Board {
  // The lists come with their switches, since another statement would slow every lookup. Unless
  // they're `materialized`, Postgres may gather them all again for each switch.
  found = tx.all<ListedSwitch>("""
    with lists as materialized (
      select switch_name,
        array_agg(user_id) filter (where is_included) as include,
        array_agg(user_id) filter (where not is_included) as exclude
      from {named} group by switch_name)
    select name, plans, groups, is_kept, lists.include, lists.exclude
    from {access.switches()} left join lists on switch_name = name order by name
    """)

  var switches = Switches()
  for row in found {
    switches[row.switch.name] = Switch {
      plans: cover_of(row.switch.plans),
      groups: cover_of(row.switch.groups),
      requires: Map(),
      include: Set.of(row.include else []),
      exclude: Set.of(row.exclude else []),
      is_kept: row.switch.is_kept,
    }
  }

  prerequisites = access.prerequisites()
  for row in tx.all<PrerequisiteRow>("select * from {prerequisites} order by dependent, required") {
    switches[row.dependent].requires[row.required] = if row.must_be_on { :on } else { :off }
  }

  Board(switches) catch _ { fail error.other("the stored prerequisites have a circle") }
}

// Saves one of the board's switches. It takes the whole board, since that can't have a circle.
pub fn save(writer: Writer, edit tx: Tx, board: Board, name: Name) {
  switch = board.switches[name]
  (plans, groups) = (switch.plans.listed(), switch.groups.listed())
  rows.upsert(
    edit tx,
    access.writable_switches(writer),
    [SwitchRow { name, plans, groups, is_kept: switch.is_kept }],
    key: row => row.name,
    on_conflict: """
      (name) do update
      set plans = excluded.plans, groups = excluded.groups, is_kept = excluded.is_kept
      """,
  )

  // The database searches for a circle from each row that's written, so the rest are left alone.
  prerequisites = access.writable_prerequisites(writer)
  tx.execute("""
    delete from {prerequisites}
    where dependent = {name} and required <> all({switch.requires.keys()})
    """)
  wanted = switch.requires.map((required, state) => {
    PrerequisiteRow { dependent: name, required, must_be_on: state.is_on }
  })

  rows.upsert(
    edit tx,
    prerequisites,
    wanted,
    key: row => (row.dependent, row.required),
    on_conflict: """
      (dependent, required) do update set must_be_on = excluded.must_be_on
      where prerequisite.must_be_on <> excluded.must_be_on
      """,
  )
  save_named_users(writer, edit tx, name, switch)
}

fn save_named_users(writer: Writer, edit tx: Tx, name: Name, switch: Switch) {
  (table, ids) = (access.writable_named_users(writer), switch.named_users().keys())
  rows.upsert(
    edit tx,
    table,
    ids.map(id => NamedUserRow {
      switch_name: name,
      user_id: id,
      is_included: switch.include.has(id),
    }),
    key: row => (row.switch_name, row.user_id),
    on_conflict: """
      (switch_name, user_id) do update set is_included = excluded.is_included
      where named_user.is_included <> excluded.is_included
      """,
  )
  tx.execute("delete from {table} where switch_name = {name} and user_id <> all({ids})")
}

// A foreign key refuses this if another switch still requires it.
pub fn delete(writer: Writer, edit tx: Tx, name: Name) {
  tx.must_change("delete from {access.writable_switches(writer)} where name = {name}")
}
