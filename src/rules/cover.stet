// Who is covered on one day. Nothing about coverage is stored. It's derived from the events and the
// changes each time, so late news corrects the past by itself.
part proofs/enrolled, proofs/privacy

import time { Date }
import ./days { Day }
import ./elections { Change }
import ./family { Family, Member }
import ./prices { PlanKind, Tier }

// One family's plan of one kind.
pub data Cover { plan_id: Int, tier: Tier, member_ids: List<Int> }

// A family, and the other employees' families that list one of the same people, as when two
// employees are married or have a child together.
pub data Household { own: Family, others: List<Family> = [] }

// `nearby` has at least the families that share a person with this one, by their employees' ids.
pub fn Household.among(nearby: Map<Int, Family>, employee_id: Int, take own: Family) -> Household {
  claim result.own == old own
  claim every id, other in nearby {
    if id != employee_id and have_a_key_in_common(other, result.own) { result.others.has(other) }
  }

  claim every other in result.others {
    any id, listed in nearby { id != employee_id and listed == other }
  }

  others = nearby.filter_map((id, other) => {
    if id != employee_id and other.shares_a_person(own) { copy other } else { none }
  })

  Household { own, others }
}

spec fn have_a_key_in_common(one: Family, two: Family) -> Bool {
  any a in one.members {
    any b in two.members { a.person_key is some(key) and b.person_key == key }
  }
}

internal fn plan_on(own: Family, kind: PlanKind, day: Day) -> Int? {
  is_employed = own.members.any(member => {
    member.relation is :employee and own.has(member.id, day) and not own.has_lost(member, day)
  })

  if is_employed { elections.chosen_plan(own.changes, kind, day) } else { none }
}

// Whether the family's plan would take this member, if there is one and no other family's did.
internal fn is_enrolled(own: Family, member: Member, kind: PlanKind, day: Day) -> Bool {
  own.has(member.id, day)
    and not member.is_too_old(day)
    and (member.relation is :employee or elections.is_added(own.changes, member.id, kind, day))
}

// A person's own plan comes first, and then that of the family which reported them first.
fn comes_before(a: Member, b: Member) -> Bool {
  (a_is_employee, b_is_employee) = (a.relation is :employee, b.relation is :employee)
  if a_is_employee == b_is_employee { a.id < b.id } else { a_is_employee }
}

// Whether the family's plan takes this member, if there is one.
internal fn Household.takes(self, member: Member, kind: PlanKind, day: Day) -> Bool {
  is_enrolled(@own, member, kind, day)
    and not @own.has_lost(member, day)
    and not @others.any(other => {
      other.members.any(same => {
        same.is_same_person(member)
          and comes_before(same, member)
          and is_enrolled(other, same, kind, day)
          and plan_on(other, kind, day) is not none
      })
    })
}

internal spec fn Household.covers(self, member: Member, kind: PlanKind, day: Day) -> Bool {
  plan_on(@own, kind, day) is not none and @takes(member, kind, day)
}

pub fn Household.cover_on(self, kind: PlanKind, day: Day) -> Cover? {
  // The cover lists just those who are covered, and its tier is theirs.
  claim (result is none) == (plan_on(@own, kind, day) is none)
  claim if result is some(found) { plan_on(@own, kind, day) == found.plan_id }
  claim every member in @own.members {
    if @covers(member, kind, day) { result is some(found) and found.member_ids.has(member.id) }
  }

  claim if result is some(found) {
    every id in found.member_ids {
      any member in @own.members { member.id == id and @covers(member, kind, day) }
    }
  }

  claim if result is some(found) {
    (found.tier is :employee_and_spouse | :family)
      == @own.members.any(member => member.relation is :spouse and @covers(member, kind, day))
  }

  claim if result is some(found) {
    (found.tier is :employee_and_children | :family)
      == @own.members.any(member => member.relation is :child and @covers(member, kind, day))
  }

  plan_id = try plan_on(@own, kind, day)
  covered = @own.members.filter(member => @takes(member, kind, day))
  tier = prices.tier_for(
    covered.any(member => member.relation is :spouse),
    covered.any(member => member.relation is :child),
  )

  Cover { plan_id, tier, member_ids: covered.map(member => member.id) }
}

// A family has one Cover of each kind on a day, so a second plan could only be another family's.
pub proof fn nobody_has_two_plans(
  one: Household,
  two: Household,
  in_one: Member,
  in_two: Member,
  kind: PlanKind,
  day: Day,
) {
  require one.others.has(two.own) and two.others.has(one.own)
  require one.own.members.has(in_one) and two.own.members.has(in_two)
  require in_one.id != in_two.id and in_one.person_key is some(key) and in_two.person_key == key

  claim not (one.covers(in_one, kind, day) and two.covers(in_two, kind, day))
}

spec fn is_hired_on(own: Family, member_id: Int, day: Day) -> Bool {
  any hire in own.events {
    hire.status is :verified
      and hire.member_id == member_id
      and hire.kind is :hire
      and hire.occurred_on.day_number() == day
  }
}

// They've joined by a verified event, and haven't left since, except on a later day when they were
// terminated and rehired.
spec fn is_in_family(own: Family, member_id: Int, day: Day) -> Bool {
  any joining in own.events {
    joining.status is :verified
      and joining.member_id == member_id
      and joining.kind is :hire | :marriage | :birth | :adoption
      and joining.occurred_on.day_number() <= day
      and every leaving in own.events {
        if leaving.status is :verified
            and leaving.member_id == member_id
            and leaving.kind is :termination | :divorce | :death {
          not (joining.occurred_on.day_number() <= leaving.occurred_on.day_number() < day)
            or (leaving.kind is :termination
              and joining.occurred_on.day_number() < leaving.occurred_on.day_number()
              and is_hired_on(own, member_id, leaving.occurred_on.day_number()))
        }
      }
  }
}

pub proof fn only_verified_members_are_covered(
  household: Household,
  member: Member,
  kind: PlanKind,
  day: Day,
) {
  require household.covers(member, kind, day)

  claim is_in_family(household.own, member.id, day)
}

// The family was given a verified death, before that day, for someone with this member's key.
spec fn records_death(own: Family, member: Member, day: Day) -> Bool {
  any death in own.deaths {
    death.status is :verified
      and death.occurred_on.day_number() < day
      and member.person_key == death.person_key
  }
}

// It makes no difference which family reported it, whether they're an employee, or what follows.
pub proof fn nobody_is_covered_after_their_death(
  household: Household,
  member: Member,
  kind: PlanKind,
  day: Day,
) {
  require records_death(household.own, member, day)

  claim not household.covers(member, kind, day)
}

// So adding them is refused, and nobody is left believing that it did any good.
pub proof fn nobody_is_added_after_their_death(own: Family, member: Member, day: Day) {
  require records_death(own, member, day)

  claim not own.may_yet_cover(member, day)
}

// So it covers none of their survivors, and `premiums.price_of` charges nothing for the day.
pub proof fn a_dead_employee_has_no_plan(household: Household, kind: PlanKind, day: Day) {
  require every member in household.own.members {
    if member.relation is :employee { records_death(household.own, member, day) }
  }

  claim household.cover_on(kind, day) is none
}

spec fn age_on(born_on: Date, date: Date) -> Int {
  is_before_birthday =
    date.month < born_on.month or (date.month == born_on.month and date.day < born_on.day)
  date.year - born_on.year - (if is_before_birthday { 1 } else { 0 })
}

// No child is covered at 26, and age alone drops nobody else.
pub proof fn children_are_dropped_at_26(
  household: Household,
  member: Member,
  kind: PlanKind,
  date: Date,
) {
  spec is_grown = member.relation is :child and age_on(member.born_on, date) >= 26
  claim member.is_too_old(date.day_number()) == is_grown
  claim not (is_grown and household.covers(member, kind, date.day_number()))
}

// Nobody is put on a plan, and so charged for it, without a change that took effect.
pub proof fn a_plan_was_chosen(household: Household, kind: PlanKind, day: Day) {
  claim if household.cover_on(kind, day) is some(found) {
    any change in household.own.changes {
      change.status is :verified
        and not change.lapsed
        and change.kind == kind
        and change.plan_id == found.plan_id
        and change.starts_on.day_number() <= day
    }
  }
}

// Once a waiver has left the family with no plan, nobody who was added for an earlier day is
// covered until they're added again. The order of the changes makes no difference.
pub proof fn nobody_comes_back_unasked(
  household: Household,
  member: Member,
  waiver: Change,
  day: Day,
) {
  spec (changes, kind, waived_on) = (household.own.changes, waiver.kind, waiver.first_day())

  require changes.has(waiver) and waiver.action is :waive
  require waiver.status is :verified and not waiver.lapsed
  require every plan_id: Int {
    not elections.was_last_chosen(changes, plan_id, kind, waived_on)
  }

  require member.relation is not :employee and waived_on <= day

  claim if household.covers(member, kind, day) {
    any adding in changes {
      adding.action is :add_member
        and adding.member_id == member.id
        and adding.kind == kind
        and adding.status is :verified
        and not adding.lapsed
        and waived_on <= adding.starts_on.day_number() <= day
    }
  }
}
