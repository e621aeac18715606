// Who is calling, and which rows they may reach. A statement takes each table from one of these
// functions, so a handler can't forget to narrow it to what its caller may see.

import error
import json { Json }
import keys
import sql { Row }
import time { Date, YearMonth }
import server/auth
import server/db { Tx }
import server/http { MaybeStaff, Staff }
import server/tables
import server/verbs
import ./rules/elections { Change }
import ./rules/family { Death }
import ./rules/permission { Permit }

// ## Callers

// In order of rank, since the library knows a role by its number.
pub type Role = employee | admin
pub Role is Row

pub type Admin = Staff<Text>

// The first migration adds this account, which is an administrator's. Its only token is
// ADMIN_TOKEN.
pub const first_admin_id = 1

data TokenOwner is Row { id: Int, role: Role }

// The admin's token is a setting. Every other is stored, as its hash.
pub fn sign_in(request: http.SignInRequest, admin_token: keys.Key) -> auth.SignIn<Text> {
  proof = auth.verify_key("ADMIN_TOKEN", request.bearer(), admin_token) catch e {
    return auth.key_unavailable(e)
  }

  if proof is not none {
    return auth.by_proof_lookup(proof, _ => :found("{first_admin_id}", Int(Role.admin)))
  }

  auth.by_hash(request.bearer(), hash => {
    owner = Accounts.whole().find_by_token<TokenOwner>("token_hash", hash) else return :unknown
    :found("{owner.id}", Int(owner.role))
  })
}

// The employee whom the path names, or an administrator who is acting for them. Anyone else gets
// 404, as if there were no such employee.
pub check Insider { pub employee_id: Int, pub is_admin: Bool }

data EmployeeInPath { employee_id: Int }

pub Insider is verbs.Caller<Text> {
  checks = ["self_or_admin"]

  fn admit(take by: MaybeStaff<Text>, given: EmployeeInPath, edit tx: Tx) -> Insider {
    is_admin = by.staff is not none
    if not is_admin and by.caller.id != "{given.employee_id}" { fail error.not_found() }

    employee_id = error.found(tx.one<Int>("""
      select employee_id from {Members.rows()}
      where employee_id = {given.employee_id} and relation = 'employee'
      """))
    Insider { employee_id, is_admin }
  }
}

// ## Accounts

pub type Accounts {}

Accounts is tables.OfMember {
  name = "account"
  member_column = "id"
}

pub fn accounts(admin: Admin) -> sql.Writable<Accounts, sql.Everyone> {
  Accounts.whole().for_staff(admin)
}

// ## What the employer offers
// Anyone who's signed in may read these.

pub type Plans {}
Plans is tables.Shared { name = "plan" }

pub fn plans() -> sql.Rows<Plans> { Plans.rows().read_only() }
pub fn plans_to_edit(_: Admin) -> sql.Writable<Plans, sql.Everyone> { Plans.rows() }

pub type PriceChanges {}
PriceChanges is tables.Shared { name = "price_change" }

pub fn price_changes() -> sql.Rows<PriceChanges> { PriceChanges.rows().read_only() }

pub fn price_changes_to_edit(_: Admin) -> sql.Writable<PriceChanges, sql.Everyone> {
  PriceChanges.rows()
}

pub type Windows {}
Windows is tables.Shared { name = "enrollment_window" }

pub fn windows() -> sql.Rows<Windows> { Windows.rows().read_only() }
pub fn windows_to_edit(_: Admin) -> sql.Writable<Windows, sql.Everyone> { Windows.rows() }

// ## Families

// The employees whose families may be read.
pub check Reach { employee_ids: List<Int> }

pub fn Insider.reach(self) -> Reach { Reach { employee_ids: [@employee_id] } }

pub fn reach_of(_: Admin, employee_ids: [Int]) -> Reach { Reach { employee_ids } }

// The families that share a person with one in `reach`. Coverage depends on those, but no reply may
// show them.
pub fn related(edit tx: Tx, reach: Reach) -> Reach {
  employee_ids = tx.all<Int>("""
    select distinct theirs.employee_id
    from {members(reach)} ours join {Members.rows()} theirs
      on theirs.person_key = ours.person_key and theirs.employee_id <> ours.employee_id
    """)

  Reach { employee_ids }
}

pub type Members {}

Members is tables.Shared {
  name = "member"
  fixed = ["employee_id"]
}

pub fn members(reach: Reach) -> sql.Rows<Members> {
  Members.rows().where("employee_id = any({reach.employee_ids})").read_only()
}

pub fn new_members(insider: Insider) -> sql.Writable<Members, sql.Everyone> {
  Members.rows().restrict_to("employee_id = {insider.employee_id} and person_key is null")
}

pub fn all_members(_: Admin) -> sql.Writable<Members, sql.Everyone> { Members.rows() }

pub type Events {}

Events is tables.Shared {
  name = "event"
  fixed = ["employee_id"]
}

pub fn events(reach: Reach) -> sql.Rows<Events> {
  Events.rows().where("employee_id = any({reach.employee_ids})").read_only()
}

pub fn new_events(insider: Insider) -> sql.Writable<Events, sql.Everyone> {
  Events.rows().restrict_to("employee_id = {insider.employee_id} and status = 'pending'")
}

pub fn all_events(_: Admin) -> sql.Writable<Events, sql.Everyone> { Events.rows() }

pub data DeathRow is Row { employee_id: Int, death: Death }

// The deaths of each family's members. Any family may have reported one, so no reply may list them.
pub fn deaths(reach: Reach) -> sql.Rows<DeathRow> {
  """
    select distinct ours.employee_id, ours.person_key, event.occurred_on, event.status
    from {members(reach)} ours
    join {Members.rows()} theirs on theirs.person_key = ours.person_key
    join {Events.rows()} on event.employee_id = theirs.employee_id and event.member_id = theirs.id
    where event.kind = 'death'
    """
}

pub type Changes {}
Changes is tables.Shared { name = "benefit_change" }

pub data ChangeRow is Row { employee_id: Int, change: Change }

// A change has the status of its event. One that was made in a window needs no verifying. The rest
// is as it was made, and `Change.as_it_stands` brings that up to date.
pub fn changes(reach: Reach) -> sql.Rows<ChangeRow> {
  """
    select benefit_change.*, coalesce(event.status, 'verified') as status, false as lapsed
    from {Changes.rows()} left join {Events.rows()} on event.id = benefit_change.event_id
    where benefit_change.employee_id = any({reach.employee_ids})
    """
}

// This is the only way to write a change, and the row has to be the one that was permitted. That
// includes its grounds, since a change that named another event, or a window, could count without
// its own event being verified.
pub fn new_changes(insider: Insider, permit: Permit) -> sql.Writable<Changes, sql.Everyone> {
  permitted = Changes.rows().restrict_to("""
    employee_id = {insider.employee_id} and action = {permit.action}
    and made_on = {permit.made_on} and starts_on = {permit.starts_on}
    """)

  match permit.grounds {
    :window(window) => permitted.restrict_to("window_id = {window.id} and event_id is null")
    :event(event) => permitted.restrict_to("event_id = {event.id} and window_id is null")
  }
}

pub type Corrections {}
Corrections is tables.Shared { name = "correction" }

pub type Field = occurred_on | born_on | name
pub Field is Json, Row

pub data Entry is Json {
  id: Int,
  event_id: Int?,
  member_id: Int?,
  field: Field,
  from: Text,
  to: Text,
  corrected_on: Date,
  reason: Text?,  // only for administrators
  by: Int?,       // only for administrators
}

pub Entry is Row {
  from as "old_value"
  to as "new_value"
  by as "admin_id"
}

// A reason may be about another family, so only an administrator sees it, or who gave it.
pub fn corrections(insider: Insider) -> sql.Rows<Entry> {
  """
    select id, event_id, member_id, field, old_value, new_value, corrected_on,
      case when {insider.is_admin} then reason end as reason,
      case when {insider.is_admin} then admin_id end as admin_id
    from {Corrections.rows()} where employee_id = {insider.employee_id}
    """
}

pub fn new_corrections(_: Admin) -> sql.Writable<Corrections, sql.Everyone> { Corrections.rows() }

// ## Payroll

pub type Runs {}
Runs is tables.Shared { name = "payroll_run" }

// Anyone may know which months have been run, but not their totals.
pub fn last_run(edit tx: Tx) -> YearMonth? {
  tx.one<YearMonth>("select month from {Runs.rows()} order by month desc limit 1")
}

pub fn all_runs(_: Admin) -> sql.Writable<Runs, sql.Everyone> { Runs.rows() }

pub type Lines {}
Lines is tables.Shared { name = "payroll_line" }

pub fn lines(reach: Reach) -> sql.Rows<Lines> {
  Lines.rows().where("employee_id = any({reach.employee_ids})").read_only()
}

pub fn all_lines(_: Admin) -> sql.Writable<Lines, sql.Everyone> { Lines.rows() }
