// Who is covered on one day. Nothing about coverage is stored. It's derived from the events and the
// changes each time, so late news corrects the past by itself.
import ./days { Day }
import ./elections
import ./family { Family, Member }
import ./prices { PlanKind, Tier }

// One family's plan of one kind.
pub data Cover { plan_id: Int, tier: Tier, member_ids: List<Int> }

fn plan_on(own: Family, kind: PlanKind, day: Day) -> Int? {
  is_employed = own.members.any(member => member.relation is :employee and own.has(member.id, day))
  if is_employed { elections.chosen_plan(own.changes, kind, day) } else { none }
}

// Whether the family's plan, if it has one, takes this member.
fn is_enrolled(own: Family, member: Member, kind: PlanKind, day: Day) -> Bool {
  own.has(member.id, day)
    and not member.is_too_old(day)
    and (member.relation is :employee or elections.is_added(own.changes, member.id, kind, day))
}

pub fn cover_on(own: Family, kind: PlanKind, day: Day) -> Cover? {
  plan_id = try plan_on(own, kind, day)
  covered = own.members.filter(member => is_enrolled(own, member, kind, day))
  tier = prices.tier_for(
    covered.any(member => member.relation is :spouse),
    covered.any(member => member.relation is :child),
  )

  Cover { plan_id, tier, member_ids: covered.map(member => member.id) }
}
