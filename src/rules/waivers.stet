// A waiver clears the family if no plan is chosen for its first day. That drops everyone who was
// added for an earlier day, even by a change that counts after the waiver. A waiver that a choice
// of plan undoes from its first day doesn't clear the family, so it drops only those whose adding
// counts before it.
part of elections

spec fn has_plan(changes: [Change], kind: PlanKind, day: Day) -> Bool {
  any plan_id: Int { was_last_chosen(changes, plan_id, kind, day) }
}

// A waiver that starts after `first`, and by `day`, clears the family.
spec fn was_cleared_since(changes: [Change], first: Day, kind: PlanKind, day: Day) -> Bool {
  any waiver in changes {
    waiver.has_taken_effect(kind, day)
      and waiver.action is :waive
      and first < waiver.starts_on.day_number()
      and not has_plan(changes, kind, waiver.starts_on.day_number())
  }
}

// One of `addings` has added that member, and a waiver among `changes` has cleared the family
// since.
spec fn has_cleared_adding(
  addings: [Change],
  changes: [Change],
  member_id: Int,
  kind: PlanKind,
  day: Day,
) -> Bool {
  any adding in addings {
    adding.has_taken_effect(kind, day)
      and adding.action is :add_member
      and adding.member_id == member_id
      and was_cleared_since(changes, adding.starts_on.day_number(), kind, day)
  }
}

// Returns the last day, up to `day`, on which a waiver clears the family. This is asked for each
// member on each day, so it doesn't look up the plan for each waiver. The latest one to have
// started by the end of the last gap must have started inside it.
fn last_clearing(changes: [Change], kind: PlanKind, day: Day) -> Day? {
  claim every first: Day {
    (result is some(cleared_on) and first < cleared_on)
      == was_cleared_since(changes, first, kind, day)
  }

  last = try end_of_last_gap(changes, kind, day)
  changes
    .filter(change => change.action is :waive and change.counts() and change.sets_plan(kind, last))
    .map(change => change.first_day())
    .max()
}

// A gap is a run of days that a waiver leaves with no plan. Returns the last such day, up to `day`.
fn end_of_last_gap(changes: [Change], kind: PlanKind, day: Day) -> Day? {
  claim if result is some(last) { last <= day and not has_plan(changes, kind, last) }
  claim every waiver in changes {
    if waiver.has_taken_effect(kind, day) and waiver.action is :waive {
      has_plan(changes, kind, waiver.first_day())
        or (result is some(last) and waiver.first_day() <= last)
    }
  }

  claim if result is some(last) {
    any waiver in changes {
      waiver.has_taken_effect(kind, last)
        and waiver.action is :waive
        and every on in waiver.first_day()..=last { not has_plan(changes, kind, on) }
    }
  }

  var last = day
  for at, change in reverse changes {
    invariant every done in changes[at..] { not (done.sets_plan(kind, last) and done.counts()) }

    // No day that's been passed over is without a plan.
    invariant every on in last + 1..=day { has_plan(changes, kind, on) }

    if not (change.sets_plan(kind, last) and change.counts()) { continue }
    if change.action is :waive { return last }

    // There's a plan from this choice's first day through `last`, so look before that.
    spec plan_id = change.plan_id else 0
    prove every on in change.first_day()..=last { was_last_chosen(changes, plan_id, kind, on) }
    last = change.first_day() - 1
  }

  none
}

// Whether this adds someone for a day before the family was cleared, and so no longer counts.
fn Change.is_cleared(self, cleared_on: Day?) -> Bool {
  @action is :add_member and cleared_on is some(on) and @first_day() < on
}
