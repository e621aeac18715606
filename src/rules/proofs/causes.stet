// A notice is written from the cause, so it mustn't blame what ended nothing, withhold what the
// family's own records show, or give away another family's.
part of ending

spec fn is_on_plan(
  household: Household,
  member: Member,
  kind: PlanKind,
  plan_id: Int,
  day: Day,
) -> Bool {
  household.covers(member, kind, day) and cover.plan_on(household.own, kind, day) == plan_id
}

// The family has one employee, and no two of its members have one id.
spec fn is_well_formed(own: Family) -> Bool {
  every a in own.members {
    every b in own.members {
      if a.id == b.id or (a.relation is :employee and b.relation is :employee) { a == b }
    }
  }
}

// The family itself reported this death, and it's verified.
spec fn is_report_of(own: Family, event: Event, key: PersonKey, day: Day) -> Bool {
  event.kind is :death
    and event.status is :verified
    and event.occurred_on.day_number() == day
    and any named in own.members { named.id == event.member_id and named.person_key == key }
}

// A verified death takes effect on that day, and the family didn't report it.
spec fn has_unreported_death(own: Family, day: Day) -> Bool {
  any death in own.deaths {
    death.status is :verified
      and death.takes_effect() == day
      and not any event in own.events { is_report_of(own, event, death.person_key, day - 1) }
  }
}

// Whatever is given, other than `other`, does take the member off the plan, with no help from
// another family.
pub proof fn a_cause_ends_the_stay(
  household: Household,
  member: Member,
  kind: PlanKind,
  stay: Stay,
) {
  spec own = household.own

  require is_well_formed(own) and own.members.has(member) and stay.first < stay.end
  require is_on_plan(household, member, kind, stay.plan_id, stay.end - 1)

  // Whoever has joined has a key, and the family is loaded with the deaths that it reported.
  require every joined in own.members {
    if own.has(joined.id, stay.end - 1) { joined.person_key is not none }
  }

  require every event in own.events {
    every named in own.members {
      if named.person_key is some(key) and is_report_of(own, event, key, stay.end - 1) {
        own.is_dead_by_any_report(named, stay.end)
      }
    }
  }

  claim cause_of(own, leavings_of(own), member, kind, stay) is :other
    or not is_on_plan(household, member, kind, stay.plan_id, stay.end)
}

// A stay that ends is `other` only if another family has the member on its plan on the next day, or
// if it ends with a death that this family didn't report.
pub proof fn only_another_family_goes_unnamed(
  household: Household,
  member: Member,
  kind: PlanKind,
  stay: Stay,
) {
  spec own = household.own

  require is_well_formed(own) and own.members.has(member) and stay.first < stay.end
  require is_on_plan(household, member, kind, stay.plan_id, stay.end - 1)
  require not is_on_plan(household, member, kind, stay.plan_id, stay.end)

  // Only the employee is terminated, and only someone else is divorced.
  require every event in own.events {
    every named in own.members {
      if named.id == event.member_id {
        event.kind != (if named.relation is :employee { :divorce } else { :termination })
      }
    }
  }

  claim if cause_of(own, leavings_of(own), member, kind, stay) is :other {
    (any other in household.others {
      any same in other.members {
        same.is_same_person(member)
          and cover.is_enrolled(other, same, kind, stay.end)
          and cover.plan_on(other, kind, stay.end) is not none
      }
    }) or has_unreported_death(own, stay.end)
  }

  if cause_of(own, leavings_of(own), member, kind, stay) is not :other { return }

  // With no cause of the family's own, it would still cover the member if both were alive.
  spec (employee, day) = (own.employee(), stay.end)
  prove own.has(employee.id, day - 1) and not own.is_dead_by_any_report(employee, day - 1)
  prove own.has(employee.id, day) by { leaving_takes_an_event(own, employee.id, day) }
  prove own.has(member.id, day) by { leaving_takes_an_event(own, member.id, day) }
  prove elections.chosen_plan(own.changes, kind, day) == stay.plan_id by {
    switch_is_found(own.changes, stay.plan_id, kind, day)
  }

  prove cover.is_enrolled(own, member, kind, day) by {
    elections.removal_is_found(own.changes, member.id, kind, day)
  }

  reported_death_is_found(own, employee, day)
  reported_death_is_found(own, member, day)
}

proof fn reported_death_is_found(own: Family, person: Member, day: Day) {
  require day > Int.min_value()
  claim if own.is_dead_by_any_report(person, day)
      and not own.is_dead_by_any_report(person, day - 1) {
    death_of(own, leavings_of(own), person, day) is not none or has_unreported_death(own, day)
  }
}

proof fn leaving_takes_an_event(own: Family, member_id: Int, day: Day) {
  require day > Int.min_value()
  claim if own.has(member_id, day - 1) and not own.has(member_id, day) {
    any event in own.events {
      event.shows(member_id, :leaves) and event.takes_effect() == day
    }
  }
}

proof fn switch_is_found(changes: [Change], plan_id: Int, kind: PlanKind, day: Day) {
  require day > Int.min_value()
  claim if elections.chosen_plan(changes, kind, day - 1) == plan_id {
    elections.chosen_plan(changes, kind, day) == plan_id
      or elections.switch_on(changes, plan_id, kind, day) is not none
  }
}

// `deaths` is all that a family is given of any other, and it makes no difference to a cause.
pub proof fn a_cause_shows_no_other_family(
  one: Family,
  two: Family,
  member: Member,
  kind: PlanKind,
  stay: Stay,
) {
  require one == Family { ..two, deaths: one.deaths }
  require one.members.any(listed => listed.relation is :employee)

  claim cause_of(one, leavings_of(one), member, kind, stay)
    == cause_of(two, leavings_of(two), member, kind, stay)
}
