// Administrators add employees, and each employee can look at their own family.
import error
import json { Json }
import sql { Row }
import server/db { Page, Tx }
import server/http { Created }
import server/row
import server/verbs { Verbs }
import ./access { Admin, Insider }
import ./api { Added, Name, Paging }
import ./calendar
import ./families
import ./people
import ./rules/days { NearDate }
import ./rules/family { Event, Member, PersonKey }

pub fn add_routes(edit router: http.Router<Text>) {
  router.read("GET /employees", list_employees)
  router.query("GET /employees/:employee_id", show_family)

  // A person's key may be a tax number, so not even a hash of the request is kept.
  router.with(http.Options { sensitive: true }, group => {
    group.change("POST /employees", add_employee)
  })
}

data Listed is Json, Row { id: Int, name: Text }

fn list_employees(admin: Admin, paging: Paging) -> Page<Listed> {
  db.page<Listed>(access.accounts(admin).where("role = 'employee'"), "id", paging.page())
}

data FamilyView is Json { members: List<Member>, events: List<Event> }

fn show_family(insider: Insider, edit tx: Tx) -> FamilyView {
  found = families.load(edit tx, insider)
  FamilyView { members: found.members, events: found.events }
}

data NewEmployee is Json {
  name: Name,
  born_on: NearDate,
  hired_on: NearDate,
  person_key: PersonKey,
}

data Hired is Json { id: Int, member_id: Int, hire_event_id: Int }

// The hire is the family's first event, and is verified from the start.
fn add_employee(admin: Admin, edit tx: Tx, new: NewEmployee) -> Created<Hired> {
  if new.hired_on < new.born_on {
    fail error.bad_request("Nobody is hired before they're born.")
  }

  people.check_key_fits(admin, edit tx, new.person_key, new.born_on)
  people.check_no_employee_has(admin, edit tx, new.person_key)

  person = people.load(admin, edit tx, new.person_key)
  id = row.required(
    tx.execute_one<Added>(
      "insert into {access.accounts(admin)} (name, role) values ({new.name}, 'employee') returning id"
    )
  ).id

  member = row.required(tx.execute_one<Added>("""
    insert into {access.all_members(admin)} (employee_id, relation, name, born_on, person_key)
    values ({id}, 'employee', {new.name}, {new.born_on}, {new.person_key})
    returning id
    """))

  hire = row.required(tx.execute_one<Added>("""
    insert into {access.all_events(admin)}
      (employee_id, kind, member_id, occurred_on, reported_on, status)
    values ({id}, 'hire', {member.id}, {new.hired_on}, {calendar.today()}, 'verified')
    returning id
    """))

  people.check_deaths(admin, edit tx, person, id)
  Created(Hired { id, member_id: member.id, hire_event_id: hire.id })
}
