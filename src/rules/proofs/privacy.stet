// What a family's coverage can give away. Its history and its premiums are worked out from that.
part of cover

// All that other families show, about a person whom this family has enrolled too, is whether they
// have died and whether one that comes first covers them. Their plans, tiers, events and other
// members make no difference beyond that.
pub proof fn others_show_only_whom_they_take(
  one: Household,
  two: Household,
  kind: PlanKind,
  date: Date,
) {
  require one.own == two.own
  require every member in one.own.members {
    if offers_cover(one.own, member, kind, date) {
      one.gives_way(member, kind, date) == two.gives_way(member, kind, date)
        and one.knows_is_dead(member, date) == two.knows_is_dead(member, date)
    }
  }

  claim one.cover_on(kind, date.day_number()) == two.cover_on(kind, date.day_number())

  spec day = date.day_number()
  if plan_on(one.own, kind, day) is none { return }
  prove every member in one.own.members {
    one.takes(member, kind, day) == two.takes(member, kind, day)
  } by {
    exactly_the_enrolled_are_covered(one, member, kind, date)
    exactly_the_enrolled_are_covered(two, member, kind, date)
  }

  filter_same(
    one.own.members,
    member => one.takes(member, kind, day),
    member => two.takes(member, kind, day),
  )
}
