// The routes for the app's plans.
import json { Json }
import server/db { Tx }
import server/http
import server/verbs { Verbs }
import ./access { Developer, PlanRow }
import ./core/names { Plan }

pub fn add_routes(edit router: http.Router<Text>) { router.change("PUT /plans", set_plans) }

const max_plans = 20

type PlanList = List<Plan> where it.size <= max_plans
data Plans is Json { plans: PlanList }

fn set_plans(developer: Developer, edit tx: Tx, new: Plans) -> Plans {
  plans = access.writable_plans(developer)
  tx.execute("delete from {plans} where name <> all({new.plans})")
  _ = tx.insert_all(plans, new.plans.map(name => PlanRow { name }), on_conflict: "do nothing")
  Plans { plans: tx.all<Plan>("select name from {access.plans()} order by name") }
}
