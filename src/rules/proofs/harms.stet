// What must never happen to anyone's coverage, whatever the rules are.
part of cover

// A family has one Cover of each kind on a day, so a second plan could only be another family's.
pub proof fn nobody_has_two_plans(
  one: Household,
  two: Household,
  in_one: Member,
  in_two: Member,
  kind: PlanKind,
  day: Day,
) {
  require one.others.has(two.own) and two.others.has(one.own)
  require one.own.members.has(in_one) and two.own.members.has(in_two)
  require in_one.id != in_two.id and in_one.person_key is some(key) and in_two.person_key == key

  claim not (one.covers(in_one, kind, day) and two.covers(in_two, kind, day))
}

// `exactly_the_enrolled_are_covered` says more, but only of a day that has a Date. This is for any.
pub proof fn only_verified_members_are_covered(
  household: Household,
  member: Member,
  kind: PlanKind,
  day: Day,
) {
  require household.covers(member, kind, day)

  claim is_in_family(household.own, member.id, day)
}

// It makes no difference which family reported it, whether they're an employee, or what follows.
pub proof fn nobody_is_covered_after_their_death(
  household: Household,
  member: Member,
  kind: PlanKind,
  day: Day,
) {
  require has_death_from_any_family(household.own, member, day)

  claim not household.covers(member, kind, day)
}

// So adding them is refused, and nobody is left believing that it did any good.
pub proof fn nobody_is_added_after_their_death(own: Family, member: Member, day: Day) {
  require has_death_from_any_family(own, member, day)

  claim not own.may_yet_cover(member, day)
}

// So it covers none of their survivors, and `premiums.price_of` charges nothing for the day.
pub proof fn a_dead_employee_has_no_plan(household: Household, kind: PlanKind, day: Day) {
  require every member in household.own.members {
    if member.relation is :employee { has_death_from_any_family(household.own, member, day) }
  }

  claim household.cover_on(kind, day) is none
}

// No child is covered at 26, and age alone drops nobody else.
pub proof fn children_are_dropped_at_26(
  household: Household,
  member: Member,
  kind: PlanKind,
  date: Date,
) {
  spec is_grown = member.relation is :child and age_on(member.born_on, date) >= 26
  claim member.is_too_old(date.day_number()) == is_grown
  claim not (is_grown and household.covers(member, kind, date.day_number()))
}

// Once a waiver has left the family with no plan, nobody who was added for an earlier day is
// covered until they're added again. The order of the changes makes no difference.
pub proof fn nobody_comes_back_unasked(
  household: Household,
  member: Member,
  waiver: Change,
  day: Day,
) {
  spec (changes, kind, waived_on) = (household.own.changes, waiver.kind, waiver.first_day())

  require changes.has(waiver) and waiver.action is :waive
  require waiver.status is :verified and not waiver.lapsed
  require every plan_id: Int {
    not elections.was_last_chosen(changes, plan_id, kind, waived_on)
  }

  require member.relation is not :employee and waived_on <= day

  claim if household.covers(member, kind, day) {
    any adding in changes {
      adding.action is :add_member
        and adding.member_id == member.id
        and adding.kind == kind
        and adding.status is :verified
        and not adding.lapsed
        and waived_on <= adding.starts_on.day_number() <= day
    }
  }
}
