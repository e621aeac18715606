// Loads families from the database, and refuses one whose events can't all be true.
import error
import sql { Row }
import server/db { Tx }
import ./access { Admin, ChangeRow, DeathRow, Insider, Reach }
import ./rules/cover { Household }
import ./rules/elections
import ./rules/family { EventRow, Family, Member }

pub data MemberRow is Row { employee_id: Int, member: Member }

// Returns each family by its employee's id.
pub fn load_all(edit tx: Tx, reach: Reach) -> Map<Int, Family> {
  var families = Map<Int, Family>()
  for row in tx.all<MemberRow>("select * from {access.members(reach)} order by id") {
    families.get_or_insert(row.employee_id, Family {}).members.push(row.member)
  }

  for row in tx.all<EventRow>("select * from {access.events(reach)} order by id") {
    families.get_or_insert(row.employee_id, Family {}).events.push(row.event)
  }

  for row in tx.all<ChangeRow>("select * from {access.changes(reach)} order by id") {
    edit own = families.get_or_insert(row.employee_id, Family {})
    elections.add_latest(edit own.changes, row.change.as_it_stands(own.events), own.events)
  }

  for row in tx.all<DeathRow>("select * from {access.deaths(reach)}") {
    families.get_or_insert(row.employee_id, Family {}).deaths.push(row.death)
  }

  families
}

pub fn load(edit tx: Tx, insider: Insider) -> Family {
  load_one(edit tx, insider.reach(), insider.employee_id)
}

pub fn load_for_admin(admin: Admin, edit tx: Tx, employee_id: Int) -> Family {
  load_one(edit tx, access.reach_of(admin, [employee_id]), employee_id)
}

fn load_one(edit tx: Tx, reach: Reach, employee_id: Int) -> Family {
  var families = load_all(edit tx, reach)
  families.swap_remove(employee_id) else panic("an employee is a member of their family")
}

// Returns each household by its employee's id.
pub fn load_households(edit tx: Tx, reach: Reach) -> Map<Int, Household> {
  related = load_all(edit tx, access.related(edit tx, reach))
  var households = Map<Int, Household>()
  for id, own in load_all(edit tx, reach) { households[id] = Household.among(related, id, own) }

  households
}

pub fn load_household(edit tx: Tx, insider: Insider) -> Household {
  var households = load_households(edit tx, insider.reach())
  households.swap_remove(insider.employee_id) else panic("an employee is a member of their family")
}

pub fn check_no_clash(own: Family) {
  match own.clash() {
    none => {}
    some(:two_spouses) => fail error.conflict("Two marriages would overlap.", code: "two_spouses")
    some(:listed_twice) => {
      fail error.conflict("That person would be in the family twice.", code: "listed_twice")
    }
  }
}
