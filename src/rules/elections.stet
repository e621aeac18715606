// The changes that an employee has made to their benefits. Each says only what it alters, so that
// a plan chosen in November doesn't leave out a baby who is added in December. Where two changes
// disagree about a day, the one that was made later wins.
import json { Json }
import sql { Row }
import time { Date }
import ./days { Day }
import ./family { Status }
import ./permission { Action }
import ./prices { PlanKind }

pub data Change is Json, Row {
  id: Int,
  action: Action,
  kind: PlanKind,
  plan_id: Int?,    // only for choose_plan
  member_id: Int?,  // only for add_member and drop_member
  event_id: Int?,
  window_id: Int?,
  made_on: Date,
  starts_on: Date,
  status: Status,  // that of its event, or verified if it was made in a window
}

pub fn Change.first_day(self) -> Day { @starts_on.day_number() }

fn Change.sets_plan(self, kind: PlanKind, day: Day) -> Bool {
  @kind == kind and @first_day() <= day and @action is :choose_plan | :waive
}

// Waiving drops everyone, so that a plan chosen years later doesn't bring them back unasked.
fn Change.sets_member(self, member_id: Int, kind: PlanKind, day: Day) -> Bool {
  @kind == kind and @first_day() <= day and (@action is :waive or @member_id == member_id)
}

pub fn chosen_plan(changes: [Change], kind: PlanKind, day: Day) -> Int? {
  changes.last_where(change => change.status is :verified and change.sets_plan(kind, day))?.plan_id
}

pub fn is_added(changes: [Change], member_id: Int, kind: PlanKind, day: Day) -> Bool {
  latest = changes.last_where(change => {
    change.status is :verified and change.sets_member(member_id, kind, day)
  })

  latest is some(change) and change.action is :add_member
}

// Whether there would be a plan on that day if every pending event were verified.
pub fn expects_plan(changes: [Change], kind: PlanKind, day: Day) -> Bool {
  latest =
    changes.last_where(change => change.status is not :rejected and change.sets_plan(kind, day))
  latest is some(change) and change.action is :choose_plan
}
