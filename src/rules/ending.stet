// Why a member's stay on a plan ends. The answer comes from their own family's records, since no
// reply may show another's. So it's `other` if another family's plan took them, or if a death that
// only another family reported ended it.
part proofs/causes

import ./cover { Household }
import ./days { Day }
import ./elections { Change }
import ./family { Event, EventKind, Family, Member, PersonKey }
import ./history { Stay }
import ./prices { PlanKind }

pub type Cause = event(Event) | change(Change) | age_limit | other

// The events that can end a stay, by id. A termination can't if the employee is still there on the
// next day, thanks to a rehire.
pub fn leavings_of(own: Family) -> List<Event> {
  found = own.events.filter(event => {
    event.shows(event.member_id, :leaves)
      and (event.kind is :death or not own.has(event.member_id, event.takes_effect()))
  })

  found.sorted_by(event => event.id)
}

// If several causes end the stay together, the first of these is given. A large family has tens of
// thousands of stays, so the caller finds its `leavings` once.
pub fn cause_of(
  own: Family,
  leavings: [Event],
  member: Member,
  kind: PlanKind,
  stay: Stay,
) -> Cause {
  proved require leavings == leavings_of(own)

  // What's named is the family's own, counts, and begins on the first day after the stay.
  claim if result is :event(event) {
    own.events.has(event)
      and event.status is :verified
      and event.kind is :death | :divorce | :termination
      and event.occurred_on.day_number() + 1 == stay.end
  }

  claim if result is :change(change) {
    own.changes.has(change)
      and change.status is :verified
      and not change.lapsed
      and change.kind == kind
      and change.starts_on.day_number() == stay.end
  }

  (employee, day) = (own.employee(), stay.end)
  if death_of(own, leavings, member, day) is some(death) { return :event(death) }
  if leaving_of(leavings, member, :divorce, day) is some(divorce) { return :event(divorce) }
  if member.is_too_old(day) { return :age_limit }
  if death_of(own, leavings, employee, day) is some(death) { return :event(death) }
  if leaving_of(leavings, employee, :termination, day) is some(termination) {
    return :event(termination)
  }

  // A later plan undoes a waiver for the employee, but the others have to be added again.
  if member.relation is not :employee
      and elections.removal_on(own.changes, member.id, kind, day) is some(removal) {
    return :change(removal)
  }

  if elections.switch_on(own.changes, stay.plan_id, kind, day) is some(switch) {
    return :change(switch)
  }

  :other
}

// A death may name another entry for the same person, such as their earlier marriage's.
fn death_of(own: Family, leavings: [Event], person: Member, day: Day) -> Event? {
  leavings.first_where(event => {
    event.kind is :death
      and event.takes_effect() == day
      and (event.member_id == person.id
        or own.members.any(same => same.id == event.member_id and same.is_same_person(person)))
  })
}

fn leaving_of(leavings: [Event], member: Member, kind: EventKind, day: Day) -> Event? {
  leavings.first_where(event => {
    event.kind == kind and event.member_id == member.id and event.takes_effect() == day
  })
}
