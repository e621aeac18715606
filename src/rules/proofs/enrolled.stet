// Everyone who should be covered is, and nobody else. The spec functions here say the rules again
// in terms of the events and the changes, and call none of the code that they judge.
part of cover

spec fn is_hired_on(own: Family, member_id: Int, day: Day) -> Bool {
  any hire in own.events {
    hire.status is :verified
      and hire.member_id == member_id
      and hire.kind is :hire
      and hire.occurred_on.day_number() == day
  }
}

// They've joined by a verified event, and haven't left since, except on a later day when they were
// terminated and rehired.
spec fn is_in_family(own: Family, member_id: Int, day: Day) -> Bool {
  any joining in own.events {
    joining.status is :verified
      and joining.member_id == member_id
      and joining.kind is :hire | :marriage | :birth | :adoption
      and joining.occurred_on.day_number() <= day
      and every leaving in own.events {
        if leaving.status is :verified
            and leaving.member_id == member_id
            and leaving.kind is :termination | :divorce | :death {
          not (joining.occurred_on.day_number() <= leaving.occurred_on.day_number() < day)
            or (leaving.kind is :termination
              and joining.occurred_on.day_number() < leaving.occurred_on.day_number()
              and is_hired_on(own, member_id, leaving.occurred_on.day_number()))
        }
      }
  }
}

// Some family reported a death, before that day, for someone with this member's key, and it's
// verified.
spec fn has_death_from_any_family(own: Family, member: Member, day: Day) -> Bool {
  any death in own.deaths {
    death.status is :verified
      and death.occurred_on.day_number() < day
      and member.person_key == death.person_key
  }
}

spec fn age_on(born_on: Date, date: Date) -> Int {
  is_before_birthday =
    date.month < born_on.month or (date.month == born_on.month and date.day < born_on.day)
  date.year - born_on.year - (if is_before_birthday { 1 } else { 0 })
}

spec fn is_employed(own: Family, day: Day) -> Bool {
  any member in own.members {
    member.relation is :employee
      and is_in_family(own, member.id, day)
      and not has_death_from_any_family(own, member, day)
  }
}

// A family has a plan just while the employee is employed, and it's the one that they chose last.
pub proof fn the_plan_is_the_one_last_chosen(
  household: Household,
  plan_id: Int,
  kind: PlanKind,
  day: Day,
) {
  claim (household.cover_on(kind, day) is some(found) and found.plan_id == plan_id)
    == (is_employed(household.own, day)
      and elections.was_last_chosen(household.own.changes, plan_id, kind, day))
}

// The family has done all that it takes to cover this member on that date.
spec fn offers_cover(own: Family, member: Member, kind: PlanKind, date: Date) -> Bool {
  day = date.day_number()
  is_employed(own, day)
    and (any plan_id: Int { elections.was_last_chosen(own.changes, plan_id, kind, day) })
    and is_in_family(own, member.id, day)
    and not (member.relation is :child and age_on(member.born_on, date) >= 26)
    and (member.relation is :employee
      or elections.was_added_and_kept(own.changes, member.id, kind, day))
}

// Another family's entry is for the same person, who is its employee or else was reported there
// first.
spec fn outranks(theirs: Member, ours: Member) -> Bool {
  theirs.person_key is some(key)
    and ours.person_key == key
    and match (theirs.relation, ours.relation) {
      (:employee, :spouse | :child) => true
      (:spouse | :child, :employee) => false
      else => theirs.id < ours.id
    }
}

spec fn comes_first(
  other: Family,
  theirs: Member,
  ours: Member,
  kind: PlanKind,
  date: Date,
) -> Bool {
  outranks(theirs, ours) and offers_cover(other, theirs, kind, date)
}

spec fn Household.is_outranked(self, member: Member, kind: PlanKind, date: Date) -> Bool {
  any other in @others {
    any same in other.members { comes_first(other, same, member, kind, date) }
  }
}

pub proof fn exactly_the_enrolled_are_covered(
  household: Household,
  member: Member,
  kind: PlanKind,
  date: Date,
) {
  claim household.covers(member, kind, date.day_number())
    == (offers_cover(household.own, member, kind, date)
      and not has_death_from_any_family(household.own, member, date.day_number())
      and not household.is_outranked(member, kind, date))

  offers_what_it_enrolls(household.own, kind, date)
  prove every other in household.others {
    every same: Member {
      offers_cover(other, same, kind, date)
        == (plan_on(other, kind, date.day_number()) is not none
          and is_enrolled(other, same, kind, date.day_number()))
    }
  } by {
    offers_what_it_enrolls(other, kind, date)
  }
}

proof fn offers_what_it_enrolls(own: Family, kind: PlanKind, date: Date) {
  spec day = date.day_number()
  claim every member: Member {
    offers_cover(own, member, kind, date)
      == (plan_on(own, kind, day) is not none and is_enrolled(own, member, kind, day))
  }

  prove every id: Int { own.has(id, day) == is_in_family(own, id, day) }
  if elections.chosen_plan(own.changes, kind, day) is some(plan_id) {
    prove elections.was_last_chosen(own.changes, plan_id, kind, day)
  }
}

// Being outranked by another family never leaves a living person with no plan, however many list
// them.
pub proof fn nobody_falls_between_families(
  all: [Household],
  home: Household,
  member: Member,
  kind: PlanKind,
  date: Date,
) {
  require every household in all {
    every other in household.others {
      any listed in all { listed.own == other }
    }
  }

  require every household in all {
    not has_death_from_any_family(household.own, member, date.day_number())
  }

  require all.has(home)
    and home.own.members.has(member)
    and offers_cover(home.own, member, kind, date)
  decreases (if member.relation is :employee { 0 } else { 1 }, member.id - Int.min_value())

  claim any household in all {
    any same in household.own.members {
      (same == member or (same.person_key is some(key) and member.person_key == key))
        and household.covers(same, kind, date.day_number())
    }
  }

  exactly_the_enrolled_are_covered(home, member, kind, date)

  // If this family is outranked, follow the person to the one that comes first.
  other = home.others.first_where(
    other => other.members.any(same => comes_first(other, same, member, kind, date))
  ) else return
  same = other.members.first_where(same => comes_first(other, same, member, kind, date)) else return
  next = all.first_where(listed => listed.own == other) else return
  nobody_falls_between_families(all, next, same, kind, date)
}
