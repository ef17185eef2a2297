// These write to the tables directly, as a route with a bug or a person with psql might.
import keys
import sql
import tasks
import server/scenarios
import server/test_db
import ./main
import ./testing/scene { app, developer, set_switch, with_shop }

with scenarios
with Keys, keys.KeyChecks = scene.fake_keys()

// Returns "saved", or why the transaction was refused.
fn write(statements: [sql.Statement]) -> Text {
  with db.Pool = db.new_pool(), db.Db = test_db.of_scene() {
    db.read_committed(tx => {
      for statement in statements { _ = tx.execute_and_count(statement) }
    }) catch failure {
      return "{failure}"
    }
  }

  "saved"
}

fn link(dependent: Str, required: Str) -> sql.Statement {
  "insert into prerequisite values ({dependent}, {required}, true)"
}

const refused_insert: Str = "it broke the rule insert_closes_no_circle"

test "the database refuses a new prerequisite only if it closes a circle" {
  with_shop(() => {
    expect write([link("one-click", "old-cart")]) == "saved"  // a second path to cart
    for name in ["a", "b"] { set_switch(name) }
    set_switch("banner", requires: `{"one-click":"off"}`)

    before = developer().get("/switches").body
    expect write([link("a", "a")]) == refused_insert
    expect write([link("a", "b"), link("b", "a")]) == refused_insert
    expect write([link("cart", "old-cart")]) == refused_insert
    expect write([link("cart", "banner")]) == refused_insert
    expect developer().get("/switches").body == before
    expect app().get("/users/ann/features").status() == 200
  })
}

test "the database refuses to move either end of a prerequisite into a circle" {
  with_shop(() => {
    set_switch("banner", requires: `{"one-click":"off"}`)
    refused = "it broke the rule update_closes_no_circle"
    expect write(["update prerequisite set dependent = 'cart' where dependent = 'banner'"])
      == refused
    expect write(["update prerequisite set required = 'banner' where dependent = 'one-click'"])
      == refused
    expect write(["update prerequisite set required = 'banner' where dependent = 'old-cart'"])
      == "saved"
  })
}

test "two writers that aren't serializable can't close a circle between them" {
  set_time_limit(120s)
  with_shop(() => {
    set_switch("a")
    set_switch("b", requires: `{"a":"on"}`)

    // The new rows have no switch in common, and each is checked well before its commit.
    links = [("cart", "b"), ("a", "one-click")]
    outcomes = simulate(only: [], () => tasks.map(links, ((dependent, required)) => {
      write([link(dependent, required), "set constraints all immediate", "select 1", "select 1"])
    }))

    expect outcomes.sorted() == [refused_insert, "saved"]
    expect app().get("/users/ann/features").status() == 200
  })
}

// How many of the migration steps an older build had. A step is only ever added at the end.
const steps_before_circle_rules = 5
const steps_before_named_users = 8
const steps_before_kept_switches = 9

// Runs `scene` on an older build's database, with the server not yet started.
fn with_old_database(steps: Size, inserts: [Sql], scene: fn()) {
  test_db.run(main.main, Migrations.steps[..steps], autostart: false, inserts: inserts, scene)
}

fn with_old_prerequisites(prerequisites: Sql, scene: fn()) {
  switches: Sql = "insert into switch (name) values ('a'), ('b'), ('c')"
  with_old_database(steps_before_circle_rules, [switches, prerequisites], scene)
}

fn upgrade() {
  scenarios.start([])
  expect scenarios.becomes_true(1m, () => app().get("/healthz").end is :status(200))
}

test "an upgrade keeps the saved prerequisites" {
  rows: Sql = "insert into prerequisite values ('a', 'b', true), ('b', 'c', false)"
  with_old_prerequisites(rows, () => {
    upgrade()
    expect developer().get("/switches/b").json_at("requires") == `{"c":"off"}`
  })
}

test "an upgrade stops at a saved circle, until it's broken" {
  rows: Sql = "insert into prerequisite values ('a', 'b', true), ('b', 'c', true), ('c', 'b', true)"
  with_old_prerequisites(rows, () => {
    stopped = scenarios.run_command("")
    expect stopped.exit_code == 2
    expect stopped.stderr.contains("step check_for_saved_circles was rejected with P0001")

    expect write(["delete from prerequisite where dependent = 'c'"]) == "saved"
    upgrade()
    expect developer().get("/switches").int_at("switches.size") == 3
  })
}

test "a database from before users could be named opens with both lists empty" {
  inserts: List<Sql> = [
    "insert into plan values ('free')",
    "insert into user_group values (1)",
    "insert into app_user values ('ann', 'free', 1)",
    "insert into switch (name) values ('a')",
  ]

  with_old_database(steps_before_named_users, inserts, () => {
    upgrade()
    expect developer().get("/switches/a").body
      == `{"name":"a","plans":"all","groups":"all","requires":{},"audience":1}`
    set_switch("a", exclude: `["ann"]`)
    expect developer().get("/switches/a").json_at("exclude") == `["ann"]`
  })
}

test "a database from before switches could be kept opens with none kept" {
  inserts: List<Sql> = ["insert into switch (name) values ('a')"]
  with_old_database(steps_before_kept_switches, inserts, () => {
    upgrade()
    expect developer().get("/switches/a").body
      == `{"name":"a","plans":"all","groups":"all","requires":{},"audience":0}`
    set_switch("a", keep: "true")
    expect developer().get("/switches/a").json_at("keep") == "true"
  })
}
