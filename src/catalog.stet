// The routes for the catalog, which is the app's plans and its numbered user groups.
import error
import json { Json }
import server/db { Tx }
import server/http
import server/verbs { Verbs }
import ./access { Developer, GroupRow, PlanRow, Writer }
import ./core/names { Group, Plan }
import ./core/segments { Catalog }
import ./refusals { refuse_any }
import ./rows

pub fn add_routes(edit router: http.Router<Text>) {
  router.query("GET /plans", list_plans)
  router.change("PUT /plans", set_plans)
  router.query("GET /groups", list_groups)
  router.change("PUT /groups", set_groups)
}

const max_plans = 20
const max_groups = 1_000

type PlanList = List<Plan> where it.size <= max_plans
type GroupList = List<Group> where it.size <= max_groups

data Plans is Json { plans: PlanList }
data Groups is Json { groups: GroupList }

fn load_plans(edit tx: Tx) -> List<Plan> {
  tx.all<Plan>("select name from {access.plans()} order by name")
}

fn load_groups(edit tx: Tx) -> List<Group> {
  tx.all<Group>("select number from {access.groups()} order by number")
}

pub fn load(edit tx: Tx) -> Catalog {
  Catalog { plans: load_plans(edit tx), groups: load_groups(edit tx) }
}

fn unlisted<T: Key + Copy>(wanted: [T], listed: [T]) -> List<T> {
  Set.of(wanted).difference(Set.of(listed)).into_list()
}

// A mistyped plan would otherwise just match nobody.
pub fn require_listed(edit tx: Tx, plans: [Plan], groups: [Group]) {
  refuse_any(
    "plans",
    unlisted(plans, load_plans(edit tx)),
    error.new(422, "these plans aren't listed", code: "unknown_plan"),
  )
  refuse_any(
    "groups",
    unlisted(groups, load_groups(edit tx)),
    error.new(422, "these groups aren't listed", code: "unknown_group"),
  )
}

fn list_plans(_: Developer, edit tx: Tx) -> Plans { Plans { plans: load_plans(edit tx) } }

fn list_groups(_: Developer, edit tx: Tx) -> Groups { Groups { groups: load_groups(edit tx) } }

// This and `set_groups` look for a user with `min`, which takes one step in an index. For `exists`,
// Postgres may read all of the users for each row that has none.
//
// They delete last. Otherwise two writers could deadlock, each waiting to keep a row that the other
// had deleted.
fn set_plans(writer: Writer, edit tx: Tx, new: Plans) -> Plans {
  in_use = tx.all<Plan>("""
    select name from {access.plans()}
    where name <> all({new.plans})
      and (name = (select min(app_user.plan) from {access.users()} where app_user.plan >= plan.name)
        or name in (select unnest(switch.plans) from {access.switches()}))
    order by name
    """)
  refuse_any("plans", in_use, error.conflict("these plans are in use", code: "plan_in_use"))

  plans = access.writable_plans(writer)
  rows.upsert(
    edit tx,
    plans,
    new.plans.map(name => PlanRow { name }),
    key: row => row.name,
    on_conflict: "do nothing",
  )
  tx.execute("delete from {plans} where name <> all({new.plans})")
  Plans { plans: load_plans(edit tx) }
}

fn set_groups(writer: Writer, edit tx: Tx, new: Groups) -> Groups {
  in_use = tx.all<Group>("""
    select number from {access.groups()}
    where number <> all({new.groups})
      and (number = (
          select min(group_number) from {access.users()} where group_number >= user_group.number)
        or number in (select unnest(switch.groups) from {access.switches()}))
    order by number
    """)
  refuse_any("groups", in_use, error.conflict("these groups are in use", code: "group_in_use"))

  groups = access.writable_groups(writer)
  rows.upsert(
    edit tx,
    groups,
    new.groups.map(number => GroupRow { number }),
    key: row => row.number,
    on_conflict: "do nothing",
  )
  tx.execute("delete from {groups} where number <> all({new.groups})")
  Groups { groups: load_groups(edit tx) }
}
