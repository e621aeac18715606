// Employees report life events.
import error
import json { Json }
import server/db { Tx }
import server/http { Created }
import server/row
import server/verbs { Verbs }
import ./access { Insider }
import ./api { Added, Name }
import ./calendar
import ./families
import ./rules/chronology
import ./rules/days { NearDate }
import ./rules/family { Event, EventKind, Family, Relation }

pub fn add_routes(edit router: http.Router<Text>) {
  router.change("POST /employees/:employee_id/events", report)
}

// Every request reads a family's whole history, so one employee can't add to it without end. An
// administrator can, or an employee could keep their own termination from being recorded.
const max_events = 200

data Newcomer is Json { name: Name, born_on: NearDate }

data Report is Json {
  kind: EventKind,
  occurred_on: NearDate,
  new_member: Newcomer? = none,  // who joins by a marriage, a birth or an adoption
  member_id: Int? = none,        // who leaves by a divorce or a death
}

fn report(insider: Insider, edit tx: Tx, new: Report) -> Created<Event> {
  found = families.load(edit tx, insider)
  is_own_death = new.kind is :death and new.member_id == found.employee().id
  if (new.kind.is_about_employment() or is_own_death) and not insider.is_admin {
    fail error.forbidden("Only an administrator reports that.")
  }

  today = calendar.today()
  if new.occurred_on > today and not new.kind.is_about_employment() {
    fail error.bad_request("That hasn't happened yet.", code: "in_the_future")
  }

  if found.events.size >= max_events and not insider.is_admin {
    fail error.conflict("After {max_events} events, ask an administrator.", code: "too_many_events")
  }

  member_id = match new.kind {
    :marriage => add_member(insider, edit tx, new, :spouse)
    :birth | :adoption => add_member(insider, edit tx, new, :child)
    :divorce => named_member(found, new, [:spouse])
    :death => named_member(found, new, [:employee, :spouse, :child])
    :hire | :termination | :lost_other_coverage | :gained_other_coverage => employee(found, new)
  }

  // Otherwise it would end nothing, and the premiums would go on.
  if new.kind.effect is :leaves
      and not chronology.can_leave(found, new.kind, member_id, new.occurred_on.day_number()) {
    fail error.conflict("They hadn't joined, or been rehired, by that day.", code: "not_joined")
  }

  Created(row.required(tx.execute_one<Event>("""
    insert into {access.new_events(insider)}
      (employee_id, kind, member_id, occurred_on, reported_on, status)
    values ({insider.employee_id}, {new.kind}, {member_id}, {new.occurred_on}, {today}, 'pending')
    returning *
    """)))
}

fn add_member(insider: Insider, edit tx: Tx, new: Report, relation: Relation) -> Int {
  newcomer = error.check_field("new_member", new.new_member, "is needed")
  if new.member_id is not none { fail error.bad_request("That event takes no member_id.") }
  if newcomer.born_on > new.occurred_on
      or (new.kind is :birth and newcomer.born_on < new.occurred_on) {
    fail error.bad_request("That date of birth doesn't fit the event.", code: "wrong_birth_date")
  }

  row.required(tx.execute_one<Added>("""
    insert into {access.new_members(insider)} (employee_id, relation, name, born_on)
    values ({insider.employee_id}, {relation}, {newcomer.name}, {newcomer.born_on})
    returning id
    """)).id
}

fn named_member(found: Family, new: Report, relations: [Relation]) -> Int {
  id = error.check_field("member_id", new.member_id, "is needed")
  if new.new_member is not none { fail error.bad_request("That event takes no new_member.") }

  member = error.found(found.members.first_where(member => member.id == id))
  if not relations.has(member.relation) {
    fail error.bad_request("That event can't be about that member.", code: "wrong_member")
  }

  id
}

fn employee(found: Family, new: Report) -> Int {
  if new.member_id is not none or new.new_member is not none {
    fail error.bad_request("That event takes no member.")
  }

  found.employee().id
}
