// Checks on a person, who is known by their key in every family that lists them.
import error
import time { Date }
import server/db { Tx }
import ./access { Admin }
import ./rules/chronology { PersonRevision }
import ./rules/family { EventRow, PersonKey }

// ## Their key

// A mistyped key could be a stranger's, and would then take their coverage away.
pub fn check_key_fits(admin: Admin, edit tx: Tx, key: PersonKey, born_on: Date) {
  stranger = tx.one<Int>("""
    select id from {access.all_members(admin)}
    where person_key = {key} and born_on <> {born_on} limit 1
    """)

  if stranger is not none {
    fail error.conflict("Someone with another birth date has that key.", code: "other_person")
  }
}

pub fn check_no_employee_has(admin: Admin, edit tx: Tx, key: PersonKey) {
  holder = tx.one<Int>(
    "select id from {access.all_members(admin)} where person_key = {key} and relation = 'employee'"
  )

  if holder is not none {
    fail error.conflict("Another employee has that key.", code: "already_employed")
  }
}

// ## Their death
// It has to fit their joinings in every family.

// The events about one person, in all families. Someone with no key has none here.
pub data Person { key: PersonKey?, events: List<EventRow> }

pub fn load(admin: Admin, edit tx: Tx, key: PersonKey?) -> Person {
  events = tx.all<EventRow>("""
    select event.* from {access.all_members(admin)} join {access.all_events(admin)}
      on event.employee_id = member.employee_id and event.member_id = member.id
    where member.person_key = {key} order by event.id
    """)

  Person { key, events }
}

// Call this once a request about the family `employee_id` has saved its rows, with the person as
// they were loaded beforehand. `verified_id` is the event that it verified, if there is one.
pub fn check_deaths(
  admin: Admin,
  edit tx: Tx,
  before: Person,
  employee_id: Int,
  verified_id: Int? = none,
) {
  after = load(admin, edit tx, before.key)
  revised = PersonRevision { before: before.events, after: after.events, verified_id }
  at_odds = chronology.families_at_odds(revised)
  if at_odds.is_empty() { return }

  other = at_odds.first_where(id => id != employee_id) else employee_id
  fail error.conflict(
    "Someone would die before they had joined, so check the dates of employee {other}.",
    code: "not_joined",
  )
}
