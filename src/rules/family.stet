// An employee's family, and the events that say who is in it on each day.
import json { Json }
import sql { Row }
import time { Date }
import ./days { Day, NearDate }
import ./elections { Change }

pub type Relation = employee | spouse | child
pub Relation is Json, Row

// The employer's own reference for a human being, such as a tax number. It shows when two families
// list the same person. It has no lower case or punctuation, so there's one way to spell each.
pub type PersonKey = Text where is_person_key(it), "must be 1 to 40 capital letters and digits"

fn is_person_key(text: Str) -> Bool {
  1 <= text.size <= 40 and text.bytes.all(byte => byte is 'A'..='Z' | '0'..='9')
}

// The employee is a member too. An administrator gives each a key on verifying that they joined.
pub data Member is Row {
  id: Int,
  relation: Relation,
  name: Text,
  born_on: NearDate,
  person_key: PersonKey? = none,
}

pub Member is Json { skip person_key }

const child_age_limit = 26

// Someone who was born on February 29 has their birthday on March 1.
pub fn Member.birthday_at_age_limit(self) -> Date {
  year = @born_on.year + child_age_limit
  Date.of(year, @born_on.month, @born_on.day) else Date { year, month: 3, day: 1 }
}

pub fn Member.day_of_age_limit(self) -> Day { @birthday_at_age_limit().day_number() }

pub fn Member.is_too_old(self, day: Day) -> Bool {
  @relation is :child and day >= @day_of_age_limit()
}

// What an event does to the member that it's about.
pub type Effect = joins | leaves | stays

pub table EventKind     | effect: Effect {
  hire                  | :joins
  termination           | :leaves
  marriage              | :joins
  birth                 | :joins
  adoption              | :joins
  divorce               | :leaves
  death                 | :leaves
  lost_other_coverage   | :stays
  gained_other_coverage | :stays
}

pub EventKind is Json, Row

// These come from the employer, who may know of them ahead of time.
pub fn EventKind.is_about_employment(self) -> Bool { self is :hire | :termination }

pub type Status = pending | verified | rejected
pub Status is Json, Row

pub data Event is Json, Row {
  id: Int,
  kind: EventKind,
  member_id: Int,
  occurred_on: Date,
  reported_on: Date,
  status: Status,
}

pub data EventRow is Row { employee_id: Int, event: Event }

pub fn Event.day(self) -> Day { @occurred_on.day_number() }

// Someone who leaves is still in the family on that day.
pub fn Event.takes_effect(self) -> Day {
  if @kind.effect is :leaves { @day() + 1 } else { @day() }
}

pub fn Event.shows(self, member_id: Int, effect: Effect) -> Bool {
  @status is :verified and @member_id == member_id and @kind.effect == effect
}

pub fn Member.is_same_person(self, other: Member) -> Bool {
  @person_key is not none and @person_key == other.person_key
}

// A death is about a person, so it counts in every family that lists them.
pub data Death is Row { person_key: PersonKey, occurred_on: Date, status: Status }

pub fn Death.takes_effect(self) -> Day { @occurred_on.day_number() + 1 }

pub data Family {
  members: List<Member> = [],
  events: List<Event> = [],
  changes: List<Change> = [],  // in the order that they count, which `elections.add_latest` gives
  deaths: List<Death> = [],    // of its members, whichever family reported them
}

pub fn Family.employee(self) -> read Member {
  @members.first_where(member => member.relation is :employee)
    else panic("a family is created with its employee")
}

pub fn Family.shares_a_person(self, other: Family) -> Bool {
  @members.any(member => other.members.any(same => same.is_same_person(member)))
}

// A member is in the family from the day that they join through the day that they leave. For the
// employee, that's while they're employed. Only its own verified events count, so see
// `is_dead_by_any_report` too.
pub fn Family.has(self, member_id: Int, day: Day) -> Bool {
  @events.any(joining => {
    joining.shows(member_id, :joins) and joining.day() <= day and not @events.any(leaving => {
      leaving.shows(member_id, :leaves)
        and joining.day() <= leaving.day() < day
        and not @is_unbroken(joining, leaving)
    })
  })
}

// A job that began before the day of a termination goes on if there's a rehire on that day.
fn Family.is_unbroken(self, joining: Event, leaving: Event) -> Bool {
  leaving.kind is :termination and joining.day() < leaving.day() and @events.any(rehire => {
    rehire.kind is :hire
      and rehire.shows(leaving.member_id, :joins)
      and rehire.day() == leaving.day()
  })
}

// A job that goes on into the day of a rehire also goes on after it, whatever terminations it has.
pub proof fn a_rehire_keeps_the_job(own: Family, rehire: Event) {
  spec (id, day) = (rehire.member_id, rehire.occurred_on.day_number())

  require own.events.has(rehire) and rehire.kind is :hire and rehire.status is :verified
  require own.has(id, day - 1)
  require every event in own.events {
    if event.shows(id, :leaves) {
      event.day() != day - 1 and (event.day() != day or event.kind is :termination)
    }
  }

  claim own.has(id, day + 1)
}

// The job that began with `hire` was ended before that day. One from an earlier day outlasts a
// termination that has a rehire on its day.
spec fn Family.was_ended(self, hire: Event, day: Day) -> Bool {
  any ending in @events {
    ending.member_id == hire.member_id
      and ending.kind is :termination
      and ending.status is :verified
      and hire.occurred_on.day_number() <= ending.occurred_on.day_number() < day
      and not any rehire in @events {
        rehire.member_id == hire.member_id
          and rehire.kind is :hire
          and rehire.status is not :rejected
          and hire.occurred_on.day_number() < rehire.occurred_on.day_number()
          and rehire.occurred_on.day_number() == ending.occurred_on.day_number()
      }
  }
}

pub spec fn Family.has_something_to_end(self, kind: EventKind, member_id: Int, day: Day) -> Bool {
  any joining in @events {
    joining.member_id == member_id
      and joining.kind is :hire | :marriage | :birth | :adoption
      and joining.status is not :rejected
      and joining.occurred_on.day_number() <= day
      and not (kind is :termination and @was_ended(joining, day))
  }
}

// Whether the member has a job on that day, or will once a pending hire is verified. That lets a
// termination or a change be reported without waiting for an administrator.
pub fn Family.has_job(self, member_id: Int, day: Day) -> Bool {
  claim result == @has_something_to_end(:termination, member_id, day)

  @expected_career().has(member_id, day)
}

// `has` is the one place that knows how hires and terminations make up jobs, but it only sees
// verified events. So this gives it a family in which the pending joinings are verified. The only
// leavings are the verified terminations, since one can still be recorded after a death.
fn Family.expected_career(self) -> Family {
  events = @events.map(event => {
    counts = if event.kind.effect is :joins {
      event.status is not :rejected
    } else {
      event.kind is :termination and event.status is :verified
    }

    Event { ..event, status: if counts { :verified } else { :rejected } }
  })

  Family { events }
}

// Whether that member has a verified death before that day, whichever family reported it.
pub fn Family.is_dead_by_any_report(self, member: Member, day: Day) -> Bool {
  @deaths.any(death => {
    death.status is :verified
      and death.takes_effect() <= day
      and member.person_key == death.person_key
  })
}

// Whether the employee is employed on that day, or will be once a pending hire is verified.
pub fn Family.may_be_employed(self, day: Day) -> Bool {
  @has_job(@employee().id, day) and not @is_dead_by_any_report(@employee(), day)
}

// Whether a spouse or a child could be covered on that day or later, once their event is verified.
pub fn Family.may_yet_cover(self, member: Member, day: Day) -> Bool {
  not member.is_too_old(day)
    and not @is_dead_by_any_report(member, day)
    and not @events.any(event => {
      was_rejected =
        event.member_id == member.id and event.kind.effect is :joins and event.status is :rejected
      was_rejected or (event.shows(member.id, :leaves) and event.day() < day)
    })
}

// A death that the family records ends every marriage to that person, whichever entry it names.
fn Family.is_late_spouse_by_own_report(self, member: Member, day: Day) -> Bool {
  member.relation is :spouse and @events.any(event => {
    event.kind is :death
      and event.status is :verified
      and event.takes_effect() <= day
      and @members.any(named => named.id == event.member_id and named.is_same_person(member))
  })
}

pub type Clash = two_spouses | listed_twice

// They're in the family, and aren't a spouse whose death it has recorded under any of their
// entries.
spec fn Family.is_present_by_own_reports(self, member: Member, day: Day) -> Bool {
  @has(member.id, day)
    and not (member.relation is :spouse and any death in @events {
      death.kind is :death
        and death.status is :verified
        and death.occurred_on.day_number() < day
        and any named in @members {
          named.id == death.member_id and named.person_key is some(key) and member.person_key == key
        }
    })
}

spec fn Family.has_clash_on(self, day: Day) -> Bool {
  any i, a in @members {
    any j, b in @members {
      i != j
        and @is_present_by_own_reports(a, day)
        and @is_present_by_own_reports(b, day)
        and ((a.relation is :spouse and b.relation is :spouse)
          or (a.id != b.id and a.person_key is some(key) and b.person_key == key))
    }
  }
}

// Says why the verified events can't all be true. A clash has to begin on a day that someone joins.
pub fn Family.clash(self) -> Clash? {
  claim if result is none {
    every day: Day { not @has_clash_on(day) }
  }

  claim if result is not none {
    any event in @events { @has_clash_on(event.day()) }
  }

  for at, event in @events {
    invariant every done in @events[..at] {
      if done.shows(done.member_id, :joins) { not @has_clash_on(done.day()) }
    }

    if not event.shows(event.member_id, :joins) { continue }

    prove every member in @members {
      @is_present_by_own_reports(member, event.day())
        == (@has(member.id, event.day()) and not @is_late_spouse_by_own_report(member, event.day()))
    }

    present = @members.filter(member => {
      @has(member.id, event.day()) and not @is_late_spouse_by_own_report(member, event.day())
    })

    if present.count(member => member.relation is :spouse) > 1 { return :two_spouses }
    if present.any(a => present.any(b => a.id != b.id and a.is_same_person(b))) {
      return :listed_twice
    }
  }

  none
}
