// Employees change their benefits. A change is never edited, but another can override it.
import error
import json { Json }
import server/db { Tx }
import server/http { Created }
import server/row
import server/verbs { Verbs }
import ./access { ChangeRow, Insider }
import ./api { Added }
import ./calendar
import ./families
import ./offer
import ./rules/days { Day }
import ./rules/elections { Change }
import ./rules/family { Family }
import ./rules/permission { Action, Permit, Refusal }
import ./rules/prices { PlanKind }

pub fn add_routes(edit router: http.Router<Text>) {
  router.query("GET /employees/:employee_id/changes", list_changes)
  router.change("POST /employees/:employee_id/changes", make_change)
}

// Every request reads a family's whole history, so one employee can't add to it without end. An
// administrator can, or a family's benefits could be frozen for good.
const max_changes = 1_000

data ChangeList is Json { changes: List<Change> }

// They're listed in the order that they were made.
fn list_changes(insider: Insider, edit tx: Tx) -> ChangeList {
  ChangeList { changes: families.load(edit tx, insider).changes.sorted_by(change => change.id) }
}

data NewChange is Json {
  action: Action,
  kind: PlanKind,
  plan_id: Int? = none,
  member_id: Int? = none,
  event_id: Int? = none,  // Without one, the annual window has to be open.
}

fn make_change(insider: Insider, edit tx: Tx, new: NewChange) -> Created<Change> {
  if (new.plan_id is not none) != (new.action is :choose_plan) {
    fail error.bad_request("choose_plan needs a plan_id, and no other action takes one.")
  }

  if (new.member_id is not none) != (new.action is :add_member | :drop_member) {
    fail error.bad_request("add_member and drop_member need a member_id, and no others take one.")
  }

  found = families.load(edit tx, insider)
  if found.changes.size >= max_changes and not insider.is_admin {
    fail error.conflict(
      "After {max_changes} changes, ask an administrator.",
      code: "too_many_changes",
    )
  }

  permit = get_permit(edit tx, found, new)
  first_day = permit.starts_on.day_number()
  if not found.may_be_employed(first_day) {
    fail error.conflict("They aren't employed when that would start.", code: "not_employed")
  }

  if new.plan_id is some(id) and offer.kind_of(edit tx, id) != new.kind {
    fail error.bad_request("That plan is of another kind.", code: "wrong_kind")
  }

  if new.member_id is some(id) { check_member(found, id, new, first_day) }

  id = save(insider, edit tx, permit, new).id
  Created(row.required(tx.find<ChangeRow>(access.changes(insider.reach()), id)).change)
}

fn get_permit(edit tx: Tx, found: Family, new: NewChange) -> Permit {
  today = calendar.today()
  {
    if new.event_id is some(id) {
      event = error.found(found.events.first_where(event => event.id == id))
      permission.by_event(event, new.action, today)
    } else {
      permission.by_window(offer.load_windows(edit tx), new.action, today)
    }
  } catch Refusal(refusal) {
    fail explain(refusal)
  }
}

fn explain(refusal: Refusal) -> error.Error {
  match refusal {
    :no_open_window =>
      error.conflict("No window is open, so name an event.", code: "no_open_window")
    :event_rejected => error.conflict("That event was rejected.", code: "event_rejected")
    :not_permitted =>
      error.conflict("That event doesn't permit that change.", code: "not_permitted")
    :not_timely => error.conflict("That event's deadline has passed.", code: "not_timely")
  }
}

// Refuses to add someone whom that wouldn't cover, so that nobody is left believing that it did.
fn check_member(found: Family, id: Int, new: NewChange, first_day: Day) {
  member = error.found(found.members.first_where(member => member.id == id))
  if member.relation is :employee {
    fail error.bad_request("An employee is on any plan that they choose.", code: "wrong_member")
  }

  if new.action is :drop_member { return }
  if not found.may_yet_cover(member, first_day) {
    fail error.conflict("That member can't be covered.", code: "not_eligible")
  }

  if not elections.expects_plan(found.changes, new.kind, first_day) {
    fail error.conflict("Choose a plan of that kind first.", code: "no_plan")
  }
}

fn save(insider: Insider, edit tx: Tx, permit: Permit, new: NewChange) -> Added {
  (window_id, event_id): (Int?, Int?) = match permit.grounds {
    :window(window) => (window.id, none)
    :event(event) => (none, event.id)
  }

  row.required(tx.execute_one<Added>("""
    insert into {access.new_changes(insider, permit)}
      (employee_id, action, kind, plan_id, member_id, event_id, window_id, made_on, starts_on)
    values ({insider.employee_id}, {permit.action}, {new.kind}, {new.plan_id}, {new.member_id},
      {event_id}, {window_id}, {permit.made_on}, {permit.starts_on})
    returning id
    """))
}
