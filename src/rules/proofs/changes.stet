// Lemmas about a family's changes.
part of elections

// Correcting a date, and correcting it back, leaves each change as it was.
pub proof fn earlier_dates_leave_no_trace(change: Change, earlier: [Event], current: [Event]) {
  require current.any(event => change.event_id == event.id)

  claim change.as_it_stands(earlier).as_it_stands(current) == change.as_it_stands(current)
}

// While there's a plan, only a waiver or a drop that's the last word takes a member off it.
pub proof fn removal_is_found(changes: [Change], member_id: Int, kind: PlanKind, day: Day) {
  require day > Int.min_value()
  claim if is_added(changes, member_id, kind, day - 1)
      and chosen_plan(changes, kind, day) is not none {
    is_added(changes, member_id, kind, day) or removal_on(changes, member_id, kind, day) is not none
  }

  plan_id = chosen_plan(changes, kind, day) else return
  prove was_last_chosen(changes, plan_id, kind, day)
  prove every first: Day {
    was_cleared_since(changes, first, kind, day) == was_cleared_since(changes, first, kind, day - 1)
  }

  spec (before, after) = (last_clearing(changes, kind, day - 1), last_clearing(changes, kind, day))
  prove before == after
}

// Once a change has named a member, those ahead of it matter only if they clear the family.
proof fn the_rest_decide(changes: [Change], at: Int, member_id: Int, kind: PlanKind, day: Day) {
  require 0 <= at < changes.size
  require changes[at].has_taken_effect(kind, day) and changes[at].member_id == member_id
  require not has_cleared_adding(changes[at..], changes, member_id, kind, day)

  claim is_added(changes, member_id, kind, day)
    == (last_word_on(changes[at..], member_id, kind, day, none) is some(change)
      and change.action is :add_member)
}

// A change that's put in at `spot` alters no member whom one behind it names, except by a clearing.
proof fn later_changes_still_decide(before: [Change], after: [Change], spot: Int, kind: PlanKind) {
  require 0 <= spot <= before.size and after.size == before.size + 1
  require after[spot + 1..] == before[spot..]

  claim every at, chosen in before {
    every day: Day {
      if at >= spot
          and chosen.has_taken_effect(kind, day)
          and chosen.member_id is some(id)
          and not has_cleared_adding(before[at..], before, id, kind, day)
          and not has_cleared_adding(before[at..], after, id, kind, day) {
        is_added(after, id, kind, day) == is_added(before, id, kind, day)
      }
    }
  } by {
    spec id = chosen.member_id else 0

    // In both lists it's the changes from `chosen` on that decide, and those are the same.
    the_rest_decide(before, at, id, kind, day)
    the_rest_decide(after, at + 1, id, kind, day)
  }
}
