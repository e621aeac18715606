// Reports who is covered.
import json { Json }
import server/db { Tx }
import server/http
import server/verbs { Verbs }
import ./access { Insider }
import ./families
import ./rules/cover
import ./rules/days { NearDate }
import ./rules/prices { PlanKind, Tier }

pub fn add_routes(edit router: http.Router<Text>) {
  router.query("GET /employees/:employee_id/coverage/:date", show_day)
}

data PlanOfDay is Json { kind: PlanKind, plan_id: Int, tier: Tier, member_ids: List<Int> }
data DayView is Json { plans: List<PlanOfDay> }

fn show_day(insider: Insider, edit tx: Tx, date: NearDate) -> DayView {
  household = families.load_household(edit tx, insider)
  plans = PlanKind.all.filter_map(kind => {
    found = try household.cover_on(kind, date.day_number())
    PlanOfDay { kind, plan_id: found.plan_id, tier: found.tier, member_ids: found.member_ids }
  })

  DayView { plans }
}
