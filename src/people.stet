// A death is about a person, so it has to fit their joinings in every family that lists them.
import error
import server/db { Tx }
import ./access { Admin }
import ./families { EventRow }
import ./rules/family { PersonKey }

// The events about one person, in all families. Someone with no key has none here.
pub data Person { key: PersonKey?, events: List<EventRow> }

pub fn load(admin: Admin, edit tx: Tx, key: PersonKey?) -> Person {
  events = tx.all<EventRow>("""
    select event.* from {access.all_members(admin)} join {access.all_events(admin)}
      on event.employee_id = member.employee_id and event.member_id = member.id
    where member.person_key = {key} order by event.id
    """)

  Person { key, events }
}

// Returns the two families of each verified death that comes before all of a member's joinings,
// even the rejected ones. It passes over one if the death and those joinings are all `settled`.
fn Person.families_at_odds(self, settled: [EventRow]) -> List<Int> {
  joinings = @events.filter(row => row.event.kind.effect is :joins)
  var employee_ids = List<Int>()
  for death in @events {
    if death.event.kind is not :death or death.event.status is not :verified { continue }

    in_time = joinings.filter(row => row.event.day() <= death.event.day())
    joined = Set.of(in_time.map(row => row.event.member_id))
    for joining in joinings {
      if not joined.has(joining.event.member_id)
          and not (settled.has(death) and settled.has(joining)) {
        employee_ids.extend([death.employee_id, joining.employee_id])
      }
    }
  }

  employee_ids
}

// Call this once a request about the family `employee_id` has saved its rows. `before` has the
// events that were on record already, so any that has moved or is new to that key isn't among them.
pub fn check_deaths(admin: Admin, edit tx: Tx, before: Person, employee_id: Int) {
  at_odds = load(admin, edit tx, before.key).families_at_odds(before.events)
  if at_odds.is_empty() { return }

  other = at_odds.first_where(id => id != employee_id) else employee_id
  fail error.conflict(
    "Someone would die before they had joined, so check the dates of employee {other}.",
    code: "not_joined",
  )
}
