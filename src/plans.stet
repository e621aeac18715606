// The plans that the employer offers, and their prices.
import error
import json { Json }
import server/db { Tx }
import server/http { Created, SignedIn }
import server/verbs { Verbs }
import ./access { Admin }
import ./api { Added, Name }
import ./offer { PlanRow, PriceChangeRow }
import ./rules/days { NearMonth }
import ./rules/prices { Plan, PlanKind, PriceChange, Prices }

pub fn add_routes(edit router: http.Router<Text>) {
  router.query("GET /plans", list_plans)
  router.change("POST /plans", add_plan)
  router.change("PUT /plans/:id/prices/:month", set_prices)
}

data PlanList is Json { plans: List<Plan> }

fn list_plans(_: SignedIn<Text>, edit tx: Tx) -> PlanList {
  PlanList { plans: offer.load_plans(edit tx) }
}

data NewPlan is Json { name: Name, kind: PlanKind, monthly_cents: Prices }

fn add_plan(admin: Admin, edit tx: Tx, new: NewPlan) -> Created<Added> {
  cents = new.monthly_cents
  added = tx.execute_one<Added>("""
    insert into {access.plans_to_edit(admin)}
      (name, kind, employee_only, employee_and_spouse, employee_and_children, family)
    values ({new.name}, {new.kind}, {cents.employee_only}, {cents.employee_and_spouse},
      {cents.employee_and_children}, {cents.family})
    on conflict (kind, name) do nothing returning id
    """)
  Created(added else fail error.conflict("There's already such a plan.", code: "name_taken"))
}

// A month in the past corrects a wrong price, and the next payroll run makes up the difference.
fn set_prices(admin: Admin, edit tx: Tx, id: Int, month: NearMonth, monthly_cents: Prices) {
  plan = error.found(tx.find<PlanRow>(access.plans(), id))
  rows = access.price_changes_to_edit(admin)
  tx.execute("delete from {rows} where plan_id = {plan.id} and from_month = {month}")
  change = PriceChange { from_month: month, monthly_cents }
  tx.insert(rows, PriceChangeRow { plan_id: plan.id, change })
}
