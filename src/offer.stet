// Loads what the employer offers: the plans, with their prices, and the windows.
import error
import sql { Row }
import server/db { Tx }
import ./access
import ./rules/permission { Window }
import ./rules/prices { Plan, PlanKind, PriceChange, Prices }

pub data PlanRow is Row { id: Int, name: Text, kind: PlanKind, monthly_cents: Prices }
pub data PriceChangeRow is Row { plan_id: Int, change: PriceChange }

pub fn load_plans(edit tx: Tx) -> List<Plan> {
  changes = tx.all<PriceChangeRow>("select * from {access.price_changes()} order by from_month")
  tx.all<PlanRow>("select * from {access.plans()} order by id").map(plan => Plan {
    id: plan.id,
    name: plan.name,
    kind: plan.kind,
    monthly_cents: plan.monthly_cents,
    price_changes: changes.filter(row => row.plan_id == plan.id).map(row => row.change),
  })
}

pub fn kind_of(edit tx: Tx, id: Int) -> PlanKind {
  error.found(tx.find<PlanRow>(access.plans(), id)).kind
}

pub fn load_windows(edit tx: Tx) -> List<Window> {
  tx.all<Window>("select * from {access.windows()} order by opens_on")
}
