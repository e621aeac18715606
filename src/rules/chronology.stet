// Nobody leaves before joining, since such a leaving would end nothing and the premiums would go
// on. A request that breaks this gets `not_joined`. There are four checks, which differ as follows.
//
// - `can_leave` is for a new report. It looks at the reporter's own family, and a joining that was
//   rejected doesn't count.
// - `is_out_of_order` is for an event that's being verified, in its own family. Here a rejected
//   joining does count, so that an administrator can reverse two decisions in either order.
// - `puts_leaving_before_joining` is for a correction. It asks `can_leave` about each leaving in
//   the families whose dates moved, and passes over a fault that was already on record.
// - `families_at_odds` is for a verification, a correction or a new employee. It's the only one
//   that looks across families, and it's only about verified deaths. A rejected joining counts.
//
// In the first three, a termination needs more than an earlier hire. It needs a job to end on its
// day, as `Family.has_job` decides, and there a rejected hire never counts.
import ./days { Day }
import ./family { Event, EventKind, EventRow, Family }
import ./revision { Revision }

// ## A report

pub fn can_leave(own: Family, kind: EventKind, member_id: Int, day: Day) -> Bool {
  claim result == own.has_something_to_end(kind, member_id, day)

  if kind is :termination { return own.has_job(member_id, day) }

  own.events.any(event => {
    event.member_id == member_id
      and event.kind.effect is :joins
      and event.status is not :rejected
      and event.day() <= day
  })
}

// ## A verification

// Whether this verified event is a termination with no job to end, a leaving that comes before all
// of its member's joinings, or one of those joinings.
pub fn is_out_of_order(own: Family, event: Event) -> Bool {
  if event.status is not :verified { return false }
  if event.kind is :termination { return not own.has_job(event.member_id, event.day()) }

  own.events.any(leaving => {
    leaving.shows(event.member_id, :leaves)
      and (leaving.id == event.id or event.kind.effect is :joins)
      and not own.events.any(joining => {
        joining.member_id == event.member_id
          and joining.kind.effect is :joins
          and joining.day() <= leaving.day()
      })
  })
}

// ## A correction

// A rejected leaving is let off if it's among `unmoved`.
spec fn join_before_leaving(own: Family, unmoved: [Event]) -> Bool {
  every leaving in own.events {
    if leaving.kind is :divorce | :death | :termination
        and not (leaving.status is :rejected and unmoved.has(leaving)) {
      own.has_something_to_end(leaving.kind, leaving.member_id, leaving.occurred_on.day_number())
    }
  }
}

// A rejected leaving is ignored, unless it's the one that moves.
pub fn puts_leaving_before_joining(all: [Revision]) -> Bool {
  // If the dates were in order, it's refused just when they no longer are.
  claim if every one in all { join_before_leaving(one.before, one.before.events) } {
    result == any one in all { not join_before_leaving(one.after, one.before.events) }
  }

  // Whatever is on record, a correction that changes nothing isn't refused.
  claim if every one in all { one.after == one.before } { not result }

  all.any(one => one.after.events.any(event => {
    event.kind.effect is :leaves
      and not can_leave(one.after, event.kind, event.member_id, event.day())
      and (one.moves(event)
        or (event.status is not :rejected
          and can_leave(one.before, event.kind, event.member_id, event.day())))
  }))
}

// ## A death, across families

// The events about one person, in all families, before a request and after it. `verified_id` is the
// event that the request verifies, if there is one.
pub data PersonRevision { before: List<EventRow>, after: List<EventRow>, verified_id: Int? }

// Whether the request moved this event, brought it under this person's key or verified it, even if
// it was verified already.
fn PersonRevision.touches(self, row: EventRow) -> Bool {
  row.event.id == @verified_id or not @before.has(row)
}

// Returns the two families of each verified death that comes before all of a member's joinings. It
// passes over one if the request touches neither the death nor those joinings.
pub fn families_at_odds(person: PersonRevision) -> List<Int> {
  joinings = person.after.filter(row => row.event.kind.effect is :joins)
  var employee_ids = List<Int>()
  for death in person.after {
    if death.event.kind is not :death or death.event.status is not :verified { continue }

    in_time = joinings.filter(row => row.event.day() <= death.event.day())
    joined = Set.of(in_time.map(row => row.event.member_id))
    for joining in joinings {
      if not joined.has(joining.event.member_id)
          and (person.touches(death) or person.touches(joining)) {
        employee_ids.extend([death.employee_id, joining.employee_id])
      }
    }
  }

  employee_ids
}
