// The changes that an employee has made to their benefits. Each says only what it alters, so that
// a plan chosen in November doesn't leave out a baby who is added in December. Where two changes
// disagree about a day, the one that's later in the list wins, and `add_latest` decides that order.
// waivers.stet has the one rule that doesn't go by it.
part waivers, proofs/changes

import json { Json }
import sql { Row }
import time { Date }
import ./days { Day }
import ./family { Event, Status }
import ./permission { Action }
import ./prices { PlanKind }

pub data Change is Json, Row {
  id: Int,
  action: Action,
  kind: PlanKind,
  plan_id: Int?,    // only for choose_plan
  member_id: Int?,  // only for add_member and drop_member
  event_id: Int?,
  window_id: Int?,
  made_on: Date,
  starts_on: Date,
  status: Status,  // that of its event, or verified if it was made in a window
  lapsed: Bool,    // It was made after its event's corrected deadline.
}
  where (plan_id is not none) == (action is :choose_plan),
    (member_id is not none) == (action is :add_member | :drop_member)

pub fn Change.first_day(self) -> Day { @starts_on.day_number() }

// A change is saved as it was made, but follows its event's date. `events` are the family's.
pub fn Change.as_it_stands(self, events: [Event]) -> Change {
  claim result == Change { ..self, starts_on: result.starts_on, lapsed: result.lapsed }
  claim if events.any(event => @event_id == event.id) {
    any event in events {
      @event_id == event.id
        and result.starts_on == event.occurred_on
        and result.lapsed
          == (@made_on.day_number() - event.occurred_on.day_number()
            > (if event.kind is :birth | :adoption { 60 } else { 30 }))
    }
  } else {
    result == self
  }

  // No correction buys coverage for the distant past.
  claim result == self or result.lapsed or result.first_day() >= @made_on.day_number() - 60

  event = events.first_where(event => @event_id == event.id) else return self
  Change {
    ..self,
    starts_on: event.occurred_on,
    lapsed: permission.is_past_deadline(event, @made_on),
  }
}

// ## What the changes say about a day

fn Change.counts(self) -> Bool { @status is :verified and not @lapsed }
fn Change.may_count(self) -> Bool { @status is not :rejected and not @lapsed }

fn Change.sets_plan(self, kind: PlanKind, day: Day) -> Bool {
  @action is :choose_plan | :waive and @kind == kind and @first_day() <= day
}

// Waiving drops everyone, so that a plan chosen years later doesn't bring them back unasked.
fn Change.sets_member(self, member_id: Int, kind: PlanKind, day: Day) -> Bool {
  (@action is :waive or @member_id == member_id) and @kind == kind and @first_day() <= day
}

spec fn Change.has_taken_effect(self, kind: PlanKind, day: Day) -> Bool {
  @status is :verified and not @lapsed and @kind == kind and @starts_on.day_number() <= day
}

// The plan was chosen, and no later change has chosen another or waived it.
pub spec fn was_last_chosen(changes: [Change], plan_id: Int, kind: PlanKind, day: Day) -> Bool {
  any at, choice in changes {
    choice.has_taken_effect(kind, day)
      and choice.action is :choose_plan
      and choice.plan_id == plan_id
      and every later in at + 1..changes.size {
        not (changes[later].has_taken_effect(kind, day)
          and changes[later].action is :choose_plan | :waive)
      }
  }
}

// The member was added, and no later change has dropped them or waived the plan. Nor has a waiver
// for a later day cleared the family, whenever it was made.
pub spec fn was_added_and_kept(
  changes: [Change],
  member_id: Int,
  kind: PlanKind,
  day: Day,
) -> Bool {
  any at, adding in changes {
    adding.has_taken_effect(kind, day)
      and adding.action is :add_member
      and adding.member_id == member_id
      and not was_cleared_since(changes, adding.starts_on.day_number(), kind, day)
      and every later in at + 1..changes.size {
        not (changes[later].has_taken_effect(kind, day)
          and (changes[later].action is :waive
            or (changes[later].action is :drop_member and changes[later].member_id == member_id)))
      }
  }
}

pub fn chosen_plan(changes: [Change], kind: PlanKind, day: Day) -> Int? {
  claim every plan_id: Int {
    (result == plan_id) == was_last_chosen(changes, plan_id, kind, day)
  }

  changes.last_where(change => change.counts() and change.sets_plan(kind, day))?.plan_id
}

// The change that decides whether that member is added. `cleared_on` is from `last_clearing`.
fn last_word_on(
  changes: [Change],
  member_id: Int,
  kind: PlanKind,
  day: Day,
  cleared_on: Day?,
) -> read Change? {
  changes.last_where(change => {
    change.sets_member(member_id, kind, day)
      and change.counts()
      and not change.is_cleared(cleared_on)
  })
}

pub fn is_added(changes: [Change], member_id: Int, kind: PlanKind, day: Day) -> Bool {
  claim result == was_added_and_kept(changes, member_id, kind, day)

  latest = last_word_on(changes, member_id, kind, day, last_clearing(changes, kind, day))
  latest is some(change) and change.action is :add_member
}

// The waiver or the drop that starts on `day` and takes the member out, unless a later change adds
// them again.
pub fn removal_on(changes: [Change], member_id: Int, kind: PlanKind, day: Day) -> Change? {
  claim if result is not none { not was_added_and_kept(changes, member_id, kind, day) }

  // A clearing on `day` itself is left out. It would cancel that later adding too, and a drop which
  // the adding had undone would then get the blame. `switch_on` finds the waiver in that case.
  cleared_on = last_clearing(changes, kind, day - 1)
  latest = try last_word_on(changes, member_id, kind, day, cleared_on)
  if latest.first_day() == day and latest.action is not :add_member { latest } else { none }
}

// The waiver or the choice that starts on `day` and leaves that plan, unless a later one overrides
// it.
pub fn switch_on(changes: [Change], plan_id: Int, kind: PlanKind, day: Day) -> Change? {
  latest = try changes.last_where(change => change.counts() and change.sets_plan(kind, day))
  if latest.first_day() == day and latest.plan_id != plan_id { latest } else { none }
}

// Whether there would be a plan on that day if every pending event were verified.
pub fn expects_plan(changes: [Change], kind: PlanKind, day: Day) -> Bool {
  latest = changes.last_where(change => change.may_count() and change.sets_plan(kind, day))
  latest is some(change) and change.action is :choose_plan
}

// ## The order in which they count

// `chosen` was made in a window. `change` is for an earlier day, and names a hire or an event that
// had happened by then.
spec fn must_respect(change: Change, chosen: Change, events: [Event]) -> Bool {
  chosen.window_id is not none
    and chosen.kind == change.kind
    and change.event_id is some(id)
    and change.starts_on.day_number() < chosen.starts_on.day_number()
    and (change.starts_on.day_number() <= chosen.made_on.day_number()
      or any event in events { event.id == id and event.kind is :hire })
}

// A change that names an event starts on the day of that event.
fn Change.gives_way_to(self, earlier: Change, is_by_hire: Bool) -> Bool {
  earlier.window_id is not none
    and @event_id is not none
    and @kind == earlier.kind
    and @first_day() < earlier.first_day()
    and (is_by_hire or @first_day() <= earlier.made_on.day_number())
}

// Adds a change that was made after all of `changes`. `events` are the family's.
pub fn add_latest(edit changes: List<Change>, latest: Change, events: [Event]) {
  // It undoes nothing, about the plan or a member, that was settled by one that it must respect.
  // The exception is a member who was added, then or since, for a day before a waiver that clears
  // the family, either before this change is placed or after.
  claim every at, chosen in old changes {
    every day: Day {
      if must_respect(latest, chosen, events) and chosen.has_taken_effect(latest.kind, day) {
        if chosen.member_id is some(id) {
          is_added(changes, id, latest.kind, day) == is_added(old changes, id, latest.kind, day)
            or has_cleared_adding((old changes)[at..], old changes, id, latest.kind, day)
            or has_cleared_adding((old changes)[at..], changes, id, latest.kind, day)
        } else {
          chosen_plan(changes, latest.kind, day) == chosen_plan(old changes, latest.kind, day)
        }
      }
    }
  }

  // It goes just before the first of those, or else last, and the others keep their order.
  spec place =
    (old changes).find_where(chosen => must_respect(latest, chosen, events)) else (old changes).size
  claim changes == (old changes)[..place] + [latest] + (old changes)[place..]

  is_by_hire = events.any(event => latest.event_id == event.id and event.kind is :hire)
  spot = changes.find_where(earlier => latest.gives_way_to(earlier, is_by_hire)) else changes.size
  changes.insert(spot, latest)
  proof later_changes_still_decide(old changes, changes, spot, latest.kind)
}
