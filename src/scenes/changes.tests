// Which changes are accepted.
import json
import server/scenarios
import ../rules/family { EventKind }
import ../rules/permission { Action }
import ./helpers/admin { add_window, admin, outcome, reject, verify }
import ./helpers/setup { basic_id, in_march, send_sql, skip_to, with_plans, with_server }
import ./helpers/staff { birth_of, hire, marriage_to, spans }

with scenarios

test "a change without an event is accepted only while the window is open" {
  with_plans(() => {
    ann = hire("ann", "2020-01-01")
    window = add_window("2027-03-02", "2027-03-03", "2027-04-01").int_at("id")
    expect outcome(ann.choose(basic_id, none)) == "409 no_open_window"

    skip_to("2027-03-03")
    chosen = ann.choose(basic_id, none)
    expect chosen.text_at("starts_on") == "2027-04-01" and chosen.text_at("status") == "verified"
    expect admin().delete("/windows/{window}").status() == 409

    skip_to("2027-03-04")
    expect outcome(ann.waive(none)) == "409 no_open_window"
    expect ann.get("/changes").int_at("changes.size") == 1
  })
}

test "outside the window, a change needs the employee's own timely event that permits it" {
  with_plans(() => {
    (ann, bo) = (hire("ann", "2020-01-01"), hire("bo"))
    expect outcome(ann.choose(basic_id, ann.hire_event_id)) == "409 not_timely"
    expect ann.choose(basic_id, bo.hire_event_id).status() == 404

    too_old = ann.report("lost_other_coverage", "2027-01-29").int_at("id")
    expect outcome(ann.choose(basic_id, too_old)) == "409 not_timely"

    loss = ann.report("lost_other_coverage", "2027-01-30")
    expect outcome(ann.waive(loss.int_at("id"))) == "409 not_permitted"
    chosen = ann.choose(basic_id, loss.int_at("id"))
    expect chosen.text_at("starts_on") == "2027-01-30" and chosen.text_at("status") == "pending"
    expect chosen.json_at("lapsed") == "false"

    _ = reject(loss)
    expect outcome(ann.choose(basic_id, loss.int_at("id"))) == "409 event_rejected"
    expect ann.get("/changes").int_at("changes.size") == 1
    expect ann.get("/changes").text_at("changes.0.status") == "rejected"
  })
}

test "a change that would cover nobody is refused" {
  with_plans(() => {
    (ann, bo) = (hire("ann"), hire("bo"))
    hired = ann.hire_event_id
    kit = ann.report_joining(birth_of("Kit", "2001-03-02")).int_at("member_id")
    expect outcome(ann.add(kit, hired)) == "409 no_plan"
    expect outcome(ann.choose(basic_id, hired, "dental")) == "400 wrong_kind"
    expect ann.choose(99, hired).status() == 404
    expect ann.change("choose_plan", json.object(), hired, "medical").status() == 400
    expect ann.change("add_member", json.object(), hired, "medical").status() == 400
    expect ann.choose(basic_id, hired).status() == 201 and ann.add(kit, hired).status() == 201
    expect outcome(ann.drop(ann.member_id, hired)) == "400 wrong_member"
    expect ann.add(bo.member_id, hired).status() == 404

    grown = ann.report_joining(birth_of("Lee", "2001-03-01")).int_at("member_id")
    expect outcome(ann.add(grown, hired)) == "409 not_eligible"

    marriage = ann.report_joining(marriage_to("Cy", "2027-02-20"))
    cy = marriage.int_at("member_id")
    expect outcome(ann.add(cy, marriage.int_at("id"))) == "409 not_employed"
    _ = reject(marriage)
    expect outcome(ann.add(cy, hired)) == "409 not_eligible"
    _ = verify(marriage, "CY")
    _ = verify(ann.report_leaving("divorce", "2027-02-28", cy))
    expect outcome(ann.add(cy, hired)) == "409 not_eligible"
  })
}

test "a change that's sent again with its idempotency key is made once" {
  with_plans("2027-01-07", () => {
    ann = hire("ann", "2026-12-18").with_key("basic")
    replies = [0, 1].map(_ => ann.choose(basic_id, ann.hire_event_id))
    expect replies.all(reply => reply.status() == 201) and replies[0].body == replies[1].body
    expect ann.get("/changes").int_at("changes.size") == 1
  })
}

// ## Before the event is verified

// The employee is on Basic with a spouse, and has left if the event is a hire. They make one
// change, before or after the event is verified. Returns its outcome, and their periods in the end.
fn change_around(name: Str, kind: EventKind, action: Action, in_window: Bool, waits: Bool) -> Text {
  employee = hire(name, "2027-02-01")
  spouse = employee.take_in(marriage_to("Spouse{employee.id}")).int_at("member_id")
  _ = employee.choose(basic_id, employee.hire_event_id)
  if action is not :add_member { _ = employee.add(spouse, employee.hire_event_id) }
  if kind is :hire {
    _ = verify(employee.report_as_admin("termination", "2027-02-10"))
  }

  if kind is :marriage {
    _ = verify(employee.report_leaving("divorce", "2027-02-10", spouse))
  }

  reported = employee.by_admin().report_any(kind, "2027-02-20", spouse)
  key: Text? = if kind.effect is :joins { "{employee.id}J" } else { none }
  if waits { expect verify(reported, key).status() == 200 }
  event_id: Int? = if in_window { none } else { reported.int_at("id") }
  answer = outcome(employee.change_any(action, spouse, event_id))
  expect verify(reported, key).status() == 200
  "{answer} {spans(employee.get("/coverage"), "periods", "tier")}"
}

test "a change that's accepted once an event is verified does the same if it's made before" {
  set_time_limit(2m)
  with_plans(window: in_march, () => {
    (kind, in_window) = (each(EventKind.all), each(false, true))
    for at, action in Action.all {
      patient = change_around("ann{at}", kind, action, in_window, waits: true)
      if patient.starts_with("201") {
        expect change_around("bo{at}", kind, action, in_window, waits: false) == patient
      }
    }
  })
}

// ## In the database

fn save_waiver(event_id: Int?, window_id: Int?, made_on: Str, starts_on: Str) -> Text {
  send_sql([
    """
      insert into benefit_change (employee_id, action, kind, event_id, window_id, made_on, starts_on)
      values (2, 'waive', 'medical', {event_id}, {window_id}, {made_on}::text::date, {starts_on}::text::date)
      """,
  ])
}

test "the database refuses a change that doesn't fit its event or its window" {
  with_server(() => {
    (ann, bo) = (hire("ann"), hire("bo"))
    window = add_window("2027-03-02", "2027-03-03", "2027-04-01").int_at("id")
    rejected = reject(ann.report("gained_other_coverage", "2027-03-01")).int_at("id")
    misfits = [
      save_waiver(ann.hire_event_id, none, "2027-03-01", "2027-02-28"),
      save_waiver(rejected, none, "2027-03-01", "2027-03-01"),
      save_waiver(none, window, "2027-03-01", "2027-04-01"),
      save_waiver(none, window, "2027-03-04", "2027-04-01"),
      save_waiver(none, window, "2027-03-02", "2027-03-02"),
    ]

    for refusal in misfits { expect refusal.contains("change_fits_its_grounds") }
    expect save_waiver(none, none, "2027-03-01", "2027-03-01").contains("has_grounds")
    expect save_waiver(bo.hire_event_id, none, "2027-03-01", "2027-03-01").contains("event_id_fkey")
    expect save_waiver(ann.hire_event_id, none, "2027-03-01", "2027-03-01") == "saved"
    expect save_waiver(none, window, "2027-03-03", "2027-04-01") == "saved"
  })
}

test "the database refuses to rewrite a change, or its grounds" {
  with_server(() => {
    ann = hire("ann")
    _ = add_window("2027-03-01", "2027-03-15", "2027-04-01")
    _ = [ann.waive(none), ann.waive(ann.hire_event_id)]
    expect send_sql(["update benefit_change set kind = 'dental'"]).contains("change_is_final")
    expect send_sql(["delete from benefit_change"]).contains("change_is_kept")
    expect send_sql(["update enrollment_window set opens_on = closes_on"])
      .contains("window_is_final")
    expect send_sql(["update event set kind = 'termination'"]).contains("only_its_status")
    expect send_sql(["update event set occurred_on = '2027-01-01'"]).contains("only_its_status")
  })
}
