// The tables. Every statement in the program is checked against them.
import server/db

pub type Migrations {}

// At startup the server runs any of these that it hasn't run before. To change a table, add a step
// at the end, and never edit one that has run. Names sort by their bytes, whatever the locale.
pub Migrations is db.Schema {
  steps = [
    // Another app has another id, so neither starts on the other's database.
    db.app_id("c93497524e8f1b77"),
    db.step("create_plan", `create table plan (name text collate "C" primary key)`),
    db.step("create_user_group", "create table user_group (number bigint primary key)"),
    db.step(
      "create_app_user",
      """
        create table app_user (
          id text collate "C" primary key,
          plan text collate "C" not null references plan,
          group_number bigint not null references user_group);
        create index app_user_by_plan on app_user (plan, group_number);
        create index app_user_by_group on app_user (group_number)
        """,
    ),
    db.step(
      "create_switch",
      """
        create table switch (
          name text collate "C" primary key,
          plans text[],
          groups bigint[]);
        create table prerequisite (
          dependent text collate "C" not null references switch on delete cascade,
          required text collate "C" not null references switch,
          must_be_on boolean not null,
          primary key (dependent, required));
        create index prerequisite_by_required on prerequisite (required)
        """,
    ),
  ]
}
