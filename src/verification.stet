// Administrators verify events or reject them. Either decision can be reversed later.
import error
import json { Json }
import sql { Row }
import server/db { Page, Tx }
import server/http
import server/row
import server/verbs { Verbs }
import ./access { Admin }
import ./api { Paging }
import ./families
import ./people
import ./rules/chronology
import ./rules/family { Event, Member, PersonKey, Status }

pub fn add_routes(edit router: http.Router<Text>) {
  router.read("GET /events", list_events)
  router.change("POST /events/:id/reject", reject)

  // A person's key may be a tax number, so not even a hash of the request is kept.
  router.with(http.Options { sensitive: true }, group => {
    group.change("POST /events/:id/verify", verify)
  })
}

data Case is Json, Row { employee_id: Int, event: Event }
data Filter is http.Query { status: Status = :pending }

fn list_events(admin: Admin, filter: Filter, paging: Paging) -> Page<Case> {
  db.page<Case>(access.all_events(admin).where("status = {filter.status}"), "id", paging.page())
}

data Evidence is Json { person_key: PersonKey? = none }

fn verify(admin: Admin, edit tx: Tx, id: Int, evidence: Evidence) -> Event {
  case = error.found(tx.find<Case>(access.all_events(admin), id))
  member = row.required(tx.find<Member>(access.all_members(admin), case.event.member_id))
  key = evidence.person_key else member.person_key
  person = people.load(admin, edit tx, key)

  if case.event.kind.effect is :joins {
    identify(admin, edit tx, member, error.check_field("person_key", key, "is needed"))
  } else if evidence.person_key is not none {
    fail error.bad_request("Nobody joins by that event, so it takes no person_key.")
  }

  event = decide(admin, edit tx, case, :verified)
  people.check_deaths(admin, edit tx, person, case.employee_id, verified_id: id)
  check_family(admin, edit tx, case.employee_id, event)
  event
}

fn reject(admin: Admin, edit tx: Tx, id: Int) -> Event {
  case = error.found(tx.find<Case>(access.all_events(admin), id))

  // Nothing now shows who a spouse or a child of this event is.
  if case.event.kind.effect is :joins {
    tx.execute("""
      update {access.all_members(admin)} set person_key = null
      where id = {case.event.member_id} and relation <> 'employee'
      """)
  }

  event = decide(admin, edit tx, case, :rejected)
  check_family(admin, edit tx, case.employee_id, event)
  event
}

// Gives a member their key, or corrects it.
fn identify(admin: Admin, edit tx: Tx, member: Member, key: PersonKey) {
  people.check_key_fits(admin, edit tx, key, member.born_on)
  if member.relation is :employee and member.person_key != key {
    people.check_no_employee_has(admin, edit tx, key)
  }

  tx.execute("update {access.all_members(admin)} set person_key = {key} where id = {member.id}")
}

fn decide(admin: Admin, edit tx: Tx, case: Case, status: Status) -> Event {
  tx.execute("update {access.all_events(admin)} set status = {status} where id = {case.event.id}")
  Event { ..case.event, status }
}

// Failing here undoes the decision.
fn check_family(admin: Admin, edit tx: Tx, employee_id: Int, event: Event) {
  decided = families.load_for_admin(admin, edit tx, employee_id)

  // It may have been in order when it was reported.
  if chronology.is_out_of_order(decided, event) {
    fail error.conflict(
      "They'd leave before they had joined, so correct a date.",
      code: "not_joined",
    )
  }

  families.check_no_clash(decided)
}
