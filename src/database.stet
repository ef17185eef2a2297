// The tables. Every statement in the program is checked against them.
import server/db
import server/db_rules

// A prerequisite doesn't lead back to its own dependent. The first test spares a new switch the
// search, and `offset 0` makes each step of it an index lookup. This is part of two steps below, so
// it can't be edited either.
const closes_no_circle: Literal = """
  not exists (select 1 from prerequisite where required = new.dependent)
  or not exists (
    with recursive reached (name) as (
      select new.required
      union
      select next.required from reached,
        lateral (select required from prerequisite where dependent = reached.name offset 0) next)
    select 1 from reached where reached.name = new.dependent)
  """

// An earlier form of that rule, which is only here because two steps have run with it. For its
// join, Postgres may plan to read the whole table at each step, if that was small when it was last
// counted.
const dropped_circle_rule: Literal = """
  not exists (select 1 from prerequisite where required = new.dependent)
  or not exists (
    with recursive reached (name) as (
      select new.required
      union
      select next.required from reached join prerequisite next on next.dependent = reached.name)
    select 1 from reached where reached.name = new.dependent)
  """

pub type Migrations {}

// At startup the server runs any of these that it hasn't run before. To change a table, add a step
// at the end, and never edit one that has run. Names sort by their bytes, whatever the locale.
pub Migrations is db.Schema {
  steps = [
    // Another app has another id, so neither starts on the other's database.
    db.app_id("c93497524e8f1b77"),
    db.step("create_plan", `create table plan (name text collate "C" primary key)`),
    db.step("create_user_group", "create table user_group (number bigint primary key)"),
    db.step(
      "create_app_user",
      """
        create table app_user (
          id text collate "C" primary key,
          plan text collate "C" not null references plan,
          group_number bigint not null references user_group);
        create index app_user_by_plan on app_user (plan, group_number);
        create index app_user_by_group on app_user (group_number)
        """,
    ),
    db.step(
      "create_switch",
      """
        create table switch (
          name text collate "C" primary key,
          plans text[],
          groups bigint[]);
        create table prerequisite (
          dependent text collate "C" not null references switch on delete cascade,
          required text collate "C" not null references switch,
          must_be_on boolean not null,
          primary key (dependent, required));
        create index prerequisite_by_required on prerequisite (required)
        """,
    ),
    db_rules.on_insert("no_circle_is_added", "prerequisite", dropped_circle_rule),
    db_rules.on_update("no_circle_is_made", "prerequisite", dropped_circle_rule),

    // Those rules only see later writes, so this checks the rows that were already saved. The names
    // go to Postgres's log, and the server's has only the name of the step.
    db.step(
      "check_for_saved_circles",
      """
        do $$
        declare names text;
        begin
          with recursive leads (dependent, required) as (
            select dependent, required from prerequisite
            union
            select leads.dependent, next.required
            from leads join prerequisite next on next.dependent = leads.required)
          select string_agg(dependent, ', ' order by dependent) into names
          from leads where dependent = required;
          if names is not null then
            raise exception 'these switches are in a circle: %', names;
          end if;
        end $$
        """,
    ),

    // A row that isn't included is excluded, so nobody can be on both of a switch's lists.
    db.step(
      "create_named_user",
      """
        create table named_user (
          switch_name text collate "C" not null references switch on delete cascade,
          user_id text collate "C" not null references app_user on delete cascade,
          is_included boolean not null,
          primary key (switch_name, user_id));
        create index named_user_by_user on named_user (user_id)
        """,
    ),
    db.step("add_is_kept", "alter table switch add column is_kept boolean not null default false"),

    // The new rules come first, so that there's never a moment with none.
    db_rules.on_insert("insert_closes_no_circle", "prerequisite", closes_no_circle),
    db_rules.on_update("update_closes_no_circle", "prerequisite", closes_no_circle),
    db_rules.drop("no_circle_is_added"),
    db_rules.drop("no_circle_is_made"),
  ]
}
