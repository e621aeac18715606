// Who is covered on one day. Nothing about coverage is stored. It's derived from the events and the
// changes each time, so late news corrects the past by itself.
part proofs/enrolled, proofs/harms, proofs/privacy

import time { Date }
import ./days { Day }
import ./elections { Change }
import ./family { Family, Member }
import ./prices { PlanKind, Tier }

// One family's plan of one kind.
pub data Cover { plan_id: Int, tier: Tier, member_ids: List<Int> }

// A family, and the other employees' families that list one of the same people, as when two
// employees are married or have a child together.
pub data Household { own: Family, others: List<Family> = [] }

spec fn have_a_key_in_common(one: Family, two: Family) -> Bool {
  any a in one.members {
    any b in two.members { a.person_key is some(key) and b.person_key == key }
  }
}

// `nearby` has at least the families that share a person with this one, by their employees' ids.
pub fn Household.among(nearby: Map<Int, Family>, employee_id: Int, take own: Family) -> Household {
  claim result.own == old own
  claim every id, other in nearby {
    if id != employee_id and have_a_key_in_common(other, result.own) { result.others.has(other) }
  }

  claim every other in result.others {
    any id, listed in nearby { id != employee_id and listed == other }
  }

  others = nearby.filter_map((id, other) => {
    if id != employee_id and other.shares_a_person(own) { copy other } else { none }
  })

  Household { own, others }
}

internal fn plan_on(own: Family, kind: PlanKind, day: Day) -> Int? {
  is_employed = own.members.any(member => {
    member.relation is :employee
      and own.has(member.id, day)
      and not own.is_dead_by_any_report(member, day)
  })

  if is_employed { elections.chosen_plan(own.changes, kind, day) } else { none }
}

// Whether the family's plan would take this member, if there is one and no other family's did.
internal fn is_enrolled(own: Family, member: Member, kind: PlanKind, day: Day) -> Bool {
  own.has(member.id, day)
    and not member.is_too_old(day)
    and (member.relation is :employee or elections.is_added(own.changes, member.id, kind, day))
}

// A person's own plan comes first, and then that of the family which reported them first.
fn comes_before(a: Member, b: Member) -> Bool {
  (a_is_employee, b_is_employee) = (a.relation is :employee, b.relation is :employee)
  if a_is_employee == b_is_employee { a.id < b.id } else { a_is_employee }
}

// Whether the family's plan takes this member, if there is one.
internal fn Household.takes(self, member: Member, kind: PlanKind, day: Day) -> Bool {
  is_enrolled(@own, member, kind, day)
    and not @own.is_dead_by_any_report(member, day)
    and not @others.any(other => {
      other.members.any(same => {
        same.is_same_person(member)
          and comes_before(same, member)
          and is_enrolled(other, same, kind, day)
          and plan_on(other, kind, day) is not none
      })
    })
}

internal spec fn Household.covers(self, member: Member, kind: PlanKind, day: Day) -> Bool {
  plan_on(@own, kind, day) is not none and @takes(member, kind, day)
}

pub fn Household.cover_on(self, kind: PlanKind, day: Day) -> Cover? {
  // The cover lists just those who are covered, and its tier is theirs.
  claim (result is none) == (plan_on(@own, kind, day) is none)
  claim if result is some(found) { plan_on(@own, kind, day) == found.plan_id }
  claim every member in @own.members {
    if @covers(member, kind, day) { result is some(found) and found.member_ids.has(member.id) }
  }

  claim if result is some(found) {
    every id in found.member_ids {
      any member in @own.members { member.id == id and @covers(member, kind, day) }
    }
  }

  claim if result is some(found) {
    (found.tier is :employee_and_spouse | :family)
      == @own.members.any(member => member.relation is :spouse and @covers(member, kind, day))
  }

  claim if result is some(found) {
    (found.tier is :employee_and_children | :family)
      == @own.members.any(member => member.relation is :child and @covers(member, kind, day))
  }

  plan_id = try plan_on(@own, kind, day)
  covered = @own.members.filter(member => @takes(member, kind, day))
  tier = prices.tier_for(
    covered.any(member => member.relation is :spouse),
    covered.any(member => member.relation is :child),
  )

  Cover { plan_id, tier, member_ids: covered.map(member => member.id) }
}
