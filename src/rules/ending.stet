// Why a member's stay on a plan ends. The answer comes from their own family's records, since no
// reply may show another's. So it's `other` if another family's plan took them, or if a death that
// only another family reported ended it.
part proofs/causes

import ./cover { Household }
import ./days { Day }
import ./elections { Change }
import ./family { Event, EventKind, Family, Member, PersonKey }
import ./history { Stay }
import ./prices { PlanKind }

pub type Cause = event(Event) | change(Change) | age_limit | other

// If several causes end the stay together, the first of these is given.
pub fn cause_of(own: Family, member: Member, kind: PlanKind, stay: Stay) -> Cause {
  // What's named is the family's own, counts, and begins on the first day after the stay.
  claim if result is :event(event) {
    own.events.has(event)
      and event.status is :verified
      and event.kind is :death | :divorce | :termination
      and event.occurred_on.day_number() + 1 == stay.end
  }

  claim if result is :change(change) {
    own.changes.has(change)
      and change.status is :verified
      and not change.lapsed
      and change.kind == kind
      and change.starts_on.day_number() == stay.end
  }

  (employee, day) = (own.employee(), stay.end)
  if death_of(own, member, day) is some(death) { return :event(death) }
  if leaving_of(own, member, :divorce, day) is some(divorce) { return :event(divorce) }
  if member.is_too_old(day) { return :age_limit }
  if death_of(own, employee, day) is some(death) { return :event(death) }
  if leaving_of(own, employee, :termination, day) is some(termination) {
    return :event(termination)
  }

  // A later plan undoes a waiver for the employee, but the others have to be added again.
  if member.relation is not :employee
      and elections.removal_on(own.changes, member.id, kind, day) is some(removal) {
    return :change(removal)
  }

  if elections.switch_on(own.changes, stay.plan_id, kind, day) is some(switch) {
    return :change(switch)
  }

  :other
}

// A death may name another entry for the same person, such as their earlier marriage's.
fn death_of(own: Family, person: Member, day: Day) -> Event? {
  first_event(own, :death, day, id => {
    id == person.id or own.members.any(same => same.id == id and same.is_same_person(person))
  })
}

// A leaving ends nothing if they're still there, as after a rehire on its day or on the next.
fn leaving_of(own: Family, member: Member, kind: EventKind, day: Day) -> Event? {
  leaving = try first_event(own, kind, day, id => id == member.id)
  if own.has(member.id, day) { none } else { leaving }
}

// Of the verified events of that kind that take effect on `day`, and whose member `is_about`
// accepts, returns the one with the lowest id.
fn first_event(own: Family, kind: EventKind, day: Day, is_about: fn(Int) -> Bool) -> Event? {
  found = own.events.filter(event => {
    event.kind == kind
      and event.status is :verified
      and event.takes_effect() == day
      and is_about(event.member_id)
  })

  found.min_by(event => event.id)
}
