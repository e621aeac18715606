// Administrators correct dates and names. Each value that changes leaves an entry in its family's
// record.
import error
import json { Json }
import time { Date }
import server/db { Page, Tx }
import server/http
import server/row
import server/verbs { Verbs }
import ./access { Admin, Entry, Field, Insider }
import ./api { Name, Paging }
import ./calendar
import ./families { MemberRow }
import ./people { Person }
import ./rules/chronology
import ./rules/days { NearDate }
import ./rules/family { Event, EventRow, Family, Member }
import ./rules/revision { DateFault, Revision }

pub fn add_routes(edit router: http.Router<Text>) {
  router.query("GET /employees/:employee_id/corrections", list_corrections)

  // A birth date is checked in every family that lists the person, and a very large one takes a
  // good part of the usual limit.
  router.with(http.Options { cpu: 30s }, group => {
    group.change("POST /events/:id/correct", correct_event)
    group.change("POST /members/:id/correct", correct_member)
  })
}

// ## The record

type Reason = Text where 1 <= it.char_count() <= 200

fn list_corrections(insider: Insider, edit tx: Tx, paging: Paging) -> Page<Entry> {
  tx.page<Entry>(access.corrections(insider), "id", paging.page())
}

// What all of one correction's entries share.
data Note { reason: Reason, corrected_on: Date }

// What's corrected is an event or a member, by its id.
type Subject = event(Int) | member(Int)

data Edit { employee_id: Int, subject: Subject, field: Field, from: Text, to: Text }

fn record(admin: Admin, edit tx: Tx, made: Edit, note: Note) {
  (event_id, member_id): (Int?, Int?) = match made.subject {
    :event(id) => (id, none)
    :member(id) => (none, id)
  }

  admin_id = admin.id.to_int() else panic("a caller's id is their account's")
  tx.execute("""
    insert into {access.new_corrections(admin)}
      (employee_id, event_id, member_id, field, old_value, new_value, corrected_on, reason, admin_id)
    values ({made.employee_id}, {event_id}, {member_id}, {made.field}, {made.from}, {made.to},
      {note.corrected_on}, {note.reason}, {admin_id})
    """)
}

// ## Correcting

// The ids of the changes that a correction made lapse, or count again.
data Outcome is Json { lapsed: List<Int> = [], restored: List<Int> = [] }

data EventCorrection is Json { occurred_on: NearDate, reason: Reason }

fn correct_event(admin: Admin, edit tx: Tx, id: Int, new: EventCorrection) -> Outcome {
  found = error.found(tx.find<EventRow>(access.all_events(admin), id))
  note = Note { reason: new.reason, corrected_on: calendar.today() }
  named = row.required(tx.find<MemberRow>(access.all_members(admin), found.event.member_id))
  if found.event.kind is :birth {
    return correct_birth(admin, edit tx, named, new.occurred_on, note)
  }

  before = load_before(admin, edit tx, named, [found.employee_id])
  set_occurred_on(admin, edit tx, found.employee_id, found.event, new.occurred_on, note)
  judge(admin, edit tx, before, note.corrected_on)
}

data MemberCorrection is Json { name: Name? = none, born_on: NearDate? = none, reason: Reason }

fn correct_member(admin: Admin, edit tx: Tx, id: Int, new: MemberCorrection) -> Outcome {
  if new.name is none and new.born_on is none {
    fail error.bad_request("Give a name, a born_on or both.")
  }

  found = error.found(tx.find<MemberRow>(access.all_members(admin), id))
  note = Note { reason: new.reason, corrected_on: calendar.today() }
  var outcome = Outcome {}
  if new.born_on is some(date) { outcome = correct_birth(admin, edit tx, found, date, note) }

  // This comes last, so that it doesn't show in the ids of another family's entries.
  if new.name is some(name) { set_name(admin, edit tx, found, name, note) }
  outcome
}

// A birth date is one fact, so it's corrected in every family that lists the person.
fn correct_birth(admin: Admin, edit tx: Tx, named: MemberRow, date: Date, note: Note) -> Outcome {
  person = named.member
  employee_ids = tx.all<Int>("""
    select employee_id from {access.all_members(admin)}
    where id = {person.id} or person_key = {person.person_key}
    """)

  before = load_before(admin, edit tx, named, employee_ids)
  for employee_id, own in before.families {
    for member in own.members {
      if member.id != person.id and not member.is_same_person(person) { continue }

      for birth in own.events.filter(
        event => event.member_id == member.id and event.kind is :birth
      ) {
        set_occurred_on(admin, edit tx, employee_id, birth, date, note)
      }

      set_born_on(admin, edit tx, employee_id, member, date, note)
    }
  }

  judge(admin, edit tx, before, note.corrected_on)
}

// The families whose dates a correction may move, the person whom it's about, and the family that
// it was sent for.
data Before { families: Map<Int, Family>, person: Person, employee_id: Int }

fn load_before(admin: Admin, edit tx: Tx, named: MemberRow, employee_ids: [Int]) -> Before {
  Before {
    families: families.load_all(edit tx, access.reach_of(admin, employee_ids)),
    person: people.load(admin, edit tx, named.member.person_key),
    employee_id: named.employee_id,
  }
}

// Compares these families with what they've become. Failing here undoes the whole correction.
fn judge(admin: Admin, edit tx: Tx, before: Before, today: Date) -> Outcome {
  // An impossible date is refused first. Of the two checks that give `not_joined`, the one that can
  // name another family comes next.
  claim before people.check_deaths(_, _, _, _, _) { revision.date_fault returned none }
  claim before chronology.puts_leaving_before_joining(_) { people.check_deaths returned _ }
  claim before families.check_no_clash(_) { chronology.puts_leaving_before_joining returned false }

  claim if succeeds { chronology.puts_leaving_before_joining returned false }

  reach = access.reach_of(admin, before.families.keys())
  all = families.load_all(edit tx, reach).map((id, after) => {
    Revision { before: before.families.get(id) else panic("it was loaded before"), after }
  })

  if revision.date_fault(all, today) is some(fault) { fail explain(fault) }
  people.check_deaths(admin, edit tx, before.person, before.employee_id)
  if chronology.puts_leaving_before_joining(all) {
    fail error.conflict("Someone would leave before they had joined.", code: "not_joined")
  }

  for one in all { families.check_no_clash(one.after) }

  Outcome {
    lapsed: all.flat_map(one => one.lapsed()).sorted(),
    restored: all.flat_map(one => one.restored()).sorted(),
  }
}

fn explain(fault: DateFault) -> error.Error {
  match fault {
    :in_the_future => error.bad_request("That hasn't happened yet.", code: "in_the_future")
    :wrong_birth_date =>
      error.bad_request("Someone would join before they were born.", code: "wrong_birth_date")
  }
}

// ## Saving a value
// The database refuses each of these updates without its entry.

fn set_occurred_on(
  admin: Admin,
  edit tx: Tx,
  employee_id: Int,
  event: Event,
  date: Date,
  note: Note,
) {
  (id, from, to) = (event.id, "{event.occurred_on}", "{date}")
  if from == to { return }

  made = Edit { employee_id, subject: :event(id), field: :occurred_on, from, to }
  record(admin, edit tx, made, note)
  tx.execute("update {access.all_events(admin)} set occurred_on = {date} where id = {id}")
}

fn set_born_on(
  admin: Admin,
  edit tx: Tx,
  employee_id: Int,
  member: Member,
  date: Date,
  note: Note,
) {
  (id, from, to) = (member.id, "{member.born_on}", "{date}")
  if from == to { return }

  made = Edit { employee_id, subject: :member(id), field: :born_on, from, to }
  record(admin, edit tx, made, note)
  tx.execute("update {access.all_members(admin)} set born_on = {date} where id = {id}")
}

fn set_name(admin: Admin, edit tx: Tx, found: MemberRow, name: Name, note: Note) {
  (employee_id, id, from) = (found.employee_id, found.member.id, found.member.name)
  if from == name { return }

  made = Edit { employee_id, subject: :member(id), field: :name, from, to: name }
  record(admin, edit tx, made, note)
  tx.execute("update {access.all_members(admin)} set name = {name} where id = {id}")
  if found.member.relation is :employee {
    tx.execute("update {access.accounts(admin)} set name = {name} where id = {employee_id}")
  }
}
