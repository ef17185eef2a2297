// The routes for the catalog, which is the app's plans and its numbered user groups.
import json { Json }
import server/db { Tx }
import server/http
import server/verbs { Verbs }
import ./access { Developer, GroupRow, PlanRow }
import ./core/names { Group, Plan }

pub fn add_routes(edit router: http.Router<Text>) {
  router.query("GET /plans", list_plans)
  router.change("PUT /plans", set_plans)
  router.query("GET /groups", list_groups)
  router.change("PUT /groups", set_groups)
}

const max_plans = 20
const max_groups = 1_000

pub type PlanList = List<Plan> where it.size <= max_plans
pub type GroupList = List<Group> where it.size <= max_groups

data Plans is Json { plans: PlanList }
data Groups is Json { groups: GroupList }

fn load_plans(edit tx: Tx) -> List<Plan> {
  tx.all<Plan>("select name from {access.plans()} order by name")
}

fn load_groups(edit tx: Tx) -> List<Group> {
  tx.all<Group>("select number from {access.groups()} order by number")
}

fn list_plans(_: Developer, edit tx: Tx) -> Plans { Plans { plans: load_plans(edit tx) } }

fn list_groups(_: Developer, edit tx: Tx) -> Groups { Groups { groups: load_groups(edit tx) } }

fn set_plans(developer: Developer, edit tx: Tx, new: Plans) -> Plans {
  plans = access.writable_plans(developer)
  tx.execute("delete from {plans} where name <> all({new.plans})")
  _ = tx.insert_all(plans, new.plans.map(name => PlanRow { name }), on_conflict: "do nothing")
  list_plans(developer, edit tx)
}

fn set_groups(developer: Developer, edit tx: Tx, new: Groups) -> Groups {
  groups = access.writable_groups(developer)
  tx.execute("delete from {groups} where number <> all({new.groups})")
  _ = tx.insert_all(
    groups,
    new.groups.map(number => GroupRow { number }),
    on_conflict: "do nothing",
  )
  list_groups(developer, edit tx)
}
