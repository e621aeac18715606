// Administrators correct dates and names. Each value that changes leaves an entry in its family's
// record.
import error
import json { Json }
import time { Date }
import server/db { Page, Tx }
import server/http
import server/verbs { Verbs }
import ./access { Admin, Entry, Field, Insider }
import ./accounts { Name }
import ./calendar
import ./employees { Paging }
import ./families { MemberRow }

pub fn add_routes(edit router: http.Router<Text>) {
  router.query("GET /employees/:employee_id/corrections", list_corrections)
  router.change("POST /members/:id/correct", correct_member)
}

// ## The record

type Reason = Text where 1 <= it.char_count() <= 200

fn list_corrections(insider: Insider, edit tx: Tx, paging: Paging) -> Page<Entry> {
  tx.page<Entry>(access.corrections(insider), "id", paging.page())
}

// What all of one correction's entries share.
data Note { reason: Reason, corrected_on: Date }

// `id` is the event's for `occurred_on`, and otherwise the member's.
data Edit { employee_id: Int, id: Int, field: Field, from: Text, to: Text }

fn record(admin: Admin, edit tx: Tx, made: Edit, note: Note) {
  (event_id, member_id): (Int?, Int?) = if made.field is :occurred_on {
    (made.id, none)
  } else {
    (none, made.id)
  }

  admin_id = admin.id.to_int() else panic("a caller's id is their account's")
  tx.execute("""
    insert into {access.new_corrections(admin)}
      (employee_id, event_id, member_id, field, old_value, new_value, corrected_on, reason, admin_id)
    values ({made.employee_id}, {event_id}, {member_id}, {made.field}, {made.from}, {made.to},
      {note.corrected_on}, {note.reason}, {admin_id})
    """)
}

// ## Correcting

// The ids of the changes that a correction made lapse, or count again.
data Outcome is Json { lapsed: List<Int> = [], restored: List<Int> = [] }

data MemberCorrection is Json { name: Name, reason: Reason }

fn correct_member(admin: Admin, edit tx: Tx, id: Int, new: MemberCorrection) -> Outcome {
  found = error.found(tx.find<MemberRow>(access.all_members(admin), id))
  note = Note { reason: new.reason, corrected_on: calendar.today() }
  set_name(admin, edit tx, found, new.name, note)
  Outcome {}
}

fn set_name(admin: Admin, edit tx: Tx, found: MemberRow, name: Name, note: Note) {
  (employee_id, id, from) = (found.employee_id, found.member.id, found.member.name)
  if from == name { return }

  record(admin, edit tx, Edit { employee_id, id, field: :name, from, to: name }, note)
  tx.execute("update {access.all_members(admin)} set name = {name} where id = {id}")
  if found.member.relation is :employee {
    tx.execute("update {access.accounts(admin)} set name = {name} where id = {employee_id}")
  }
}
