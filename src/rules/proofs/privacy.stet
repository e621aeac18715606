// What a family's coverage can give away. Its history and its premiums are worked out from that.
part of cover

// All that other families show, about a person whom this family has enrolled too, is whether they
// have died and whether one that comes first covers them. Their plans, tiers, events and other
// members make no difference beyond that. That person may be the employee.
pub proof fn others_show_only_whom_they_take(
  one: Household,
  two: Household,
  kind: PlanKind,
  date: Date,
) {
  require one.own == Family { ..two.own, deaths: one.own.deaths }
  require every member in one.own.members {
    if offers_cover(one.own, member, kind, date) or offers_cover(two.own, member, kind, date) {
      one.is_outranked(member, kind, date) == two.is_outranked(member, kind, date)
        and has_death_from_any_family(one.own, member, date.day_number())
          == has_death_from_any_family(two.own, member, date.day_number())
    }
  }

  claim one.cover_on(kind, date.day_number()) == two.cover_on(kind, date.day_number())

  spec day = date.day_number()
  prove every member: Member {
    is_enrolled(one.own, member, kind, day) == is_enrolled(two.own, member, kind, day)
  }

  // An employee who has a plan in either household is enrolled, so they're alive in both.
  offers_what_it_enrolls(one.own, kind, date)
  offers_what_it_enrolls(two.own, kind, date)
  prove plan_on(one.own, kind, day) == plan_on(two.own, kind, day)
  if plan_on(one.own, kind, day) is none { return }
  prove every member in one.own.members {
    one.takes(member, kind, day) == two.takes(member, kind, day)
  } by {
    exactly_the_enrolled_are_covered(one, member, kind, date)
    exactly_the_enrolled_are_covered(two, member, kind, date)
  }

  filter_same(
    one.own.members,
    member => one.takes(member, kind, day),
    member => two.takes(member, kind, day),
  )
}
