// Values for the rules' tests.
import time { Date }
import ./days { Day }
import ./elections { Change }
import ./family { Event, EventKind, Member, Relation, Status }
import ./permission { Action }

pub fn date(text: Str) -> Date { Date.read(text) else panic("a test gives a real date") }
pub fn day(text: Str) -> Day { date(text).day_number() }

pub fn event(kind: EventKind, on: Str, member_id: Int = 1, status: Status = :verified) -> Event {
  Event { id: 0, kind, member_id, occurred_on: date(on), reported_on: date(on), status }
}

pub fn member(id: Int, relation: Relation, born_on: Str = "1980-01-01") -> Member {
  Member { id, relation, name: "Member {id}", born_on: date(born_on), person_key: "P{id}" }
}

fn change(
  action: Action,
  from: Str,
  status: Status,
  plan_id: Int? = none,
  member_id: Int? = none,
) -> Change {
  Change {
    id: 0,
    action,
    kind: :medical,
    plan_id,
    member_id,
    event_id: none,
    window_id: none,
    made_on: date(from),
    starts_on: date(from),
    status,
    lapsed: false,
  }
}

pub fn choose(plan_id: Int, from: Str, status: Status = :verified) -> Change {
  change(:choose_plan, from, status, plan_id)
}

pub fn waive(from: Str) -> Change { change(:waive, from, :verified) }

pub fn add(member_id: Int, from: Str) -> Change {
  change(:add_member, from, :verified, member_id: member_id)
}

pub fn drop(member_id: Int, from: Str, status: Status = :verified) -> Change {
  change(:drop_member, from, status, member_id: member_id)
}
