// What a correction does to the families whose dates it moves, and when it's refused.
import time { Date }
import ./family { Event, Family }

// One family, as it was before a correction and as it is after. Only its dates differ, and what
// follows from them.
pub data Revision { before: Family, after: Family }

// ## Refusals
// A fault that was already on record, such as a divorce whose marriage was rejected, isn't the
// correction's doing. So it's passed over, unless that event's own date has moved. chronology.stet
// has the refusals for a leaving that comes too early.

pub type DateFault = in_the_future | wrong_birth_date

pub fn Revision.moves(self, event: Event) -> Bool { not @before.events.has(event) }

fn Revision.reaches_the_future(self, today: Date) -> Bool {
  @after.events.any(event => {
    event.day() > today.day_number() and not event.kind.is_about_employment() and @moves(event)
  })
    or @after.members.any(member => {
      member.born_on.day_number() > today.day_number() and not @before.members.has(member)
    })
}

fn joins_unborn(own: Family, event: Event) -> Bool {
  event.kind.effect is :joins and own.members.any(member => {
    member.id == event.member_id and event.day() < member.born_on.day_number()
  })
}

fn Revision.puts_joining_before_birth(self) -> Bool {
  @after.events.any(event => {
    joins_unborn(@after, event) and (@moves(event) or not joins_unborn(@before, event))
  })
}

spec fn has_all_happened(own: Family, today: Date) -> Bool {
  every event in own.events {
    event.kind is :hire | :termination or event.occurred_on.day_number() <= today.day_number()
  } and every member in own.members { member.born_on.day_number() <= today.day_number() }
}

spec fn are_born_first(own: Family) -> Bool {
  every event in own.events {
    every member in own.members {
      if member.id == event.member_id and event.kind is :hire | :marriage | :birth | :adoption {
        member.born_on.day_number() <= event.occurred_on.day_number()
      }
    }
  }
}

// Returns the first of those faults that a correction brings about in any of its families.
pub fn date_fault(all: [Revision], today: Date) -> DateFault? {
  // If the dates were possible, it's refused just when they no longer are.
  claim if every one in all {
    has_all_happened(one.before, today) and are_born_first(one.before)
  } {
    if any one in all { not has_all_happened(one.after, today) } {
      result is some(:in_the_future)
    } else if any one in all { not are_born_first(one.after) } {
      result is some(:wrong_birth_date)
    } else {
      result is none
    }
  }

  // Whatever is on record, a correction that changes nothing has no fault.
  claim if every one in all { one.after == one.before } { result is none }

  if all.any(one => one.reaches_the_future(today)) { return :in_the_future }
  if all.any(one => one.puts_joining_before_birth()) { return :wrong_birth_date }
  none
}

// ## Changes

// Returns the ids of the changes that are lapsed in `one`, and not in `other`.
fn lapsed_only_in(one: Family, other: Family) -> List<Int> {
  timely = Set.of(other.changes.filter(change => not change.lapsed).map(change => change.id))
  one.changes.filter(change => change.lapsed and timely.has(change.id)).map(change => change.id)
}

pub fn Revision.lapsed(self) -> List<Int> { lapsed_only_in(@after, @before) }
pub fn Revision.restored(self) -> List<Int> { lapsed_only_in(@before, @after) }
