// The limits on a family's history, and on dates.
import json
import server/scenarios
import ../rules/family { EventKind }
import ../rules/permission { Action }
import ./helpers/admin {
  add_employee, add_window, admin, correct_event, correct_member, outcome, prices_in_dollars,
  run_payroll, verify,
}
import ./helpers/setup { basic_id, send_sql, with_plans }
import ./helpers/staff { Employee, adoption_of, enrolled, hire, marriage_to }

with scenarios

// ## A full history

test "an employee who has reported all that they may can still be terminated" {
  with_plans(() => {
    ann = enrolled("ann")
    for _ in 1..200 {
      expect ann.report("lost_other_coverage", "2027-03-01").status() == 201
    }

    expect outcome(ann.report("lost_other_coverage", "2027-03-01")) == "409 too_many_events"

    termination = ann.report_as_admin("termination", "2027-02-28")
    expect outcome(termination) == "201" and verify(termination).status() == 200
    expect ann.tier_on("2027-03-01") == "none"
  })
}

// Ann is on Basic, is married to member 2, and has used up her events and her changes.
fn with_full_history(scene: fn(Employee)) {
  with_plans(() => {
    ann = enrolled("ann")
    _ = ann.take_in(marriage_to("Cy"))
    expect send_sql([
      """
        insert into event (employee_id, kind, member_id, occurred_on, reported_on, status)
        select 2, 'lost_other_coverage', 1, '2027-03-01', '2027-03-01', 'pending'
        from generate_series(3, 200)
        """,
      """
        insert into benefit_change (employee_id, action, kind, event_id, made_on, starts_on)
        select 2, 'waive', 'vision', 1, '2027-03-01', '2027-02-01' from generate_series(2, 1000)
        """,
    ]) == "saved"

    scene(ann)
  })
}

test "a full history stops the employee's reports, and none of an administrator's" {
  with_full_history(ann => {
    kind = each(EventKind.all)
    expect outcome(ann.report_any(kind, "2027-03-01", 2))
      == if kind.is_about_employment() { "403" } else { "409 too_many_events" }
    expect outcome(ann.by_admin().report_any(kind, "2027-03-01", 2)) == "201"
  })
}

test "a full history stops the employee's changes, and none of an administrator's" {
  with_full_history(ann => {
    action = each(Action.all)
    expect outcome(ann.change_any(action, 2, ann.hire_event_id)) == "409 too_many_changes"
    expect outcome(ann.by_admin().change_any(action, 2, ann.hire_event_id)) == "201"
  })
}

// ## Dates

test "everything that saves a date or a month takes only the years 1900 to 2199" {
  with_plans(() => {
    ann = hire("ann")
    prices = json.encode(prices_in_dollars(1, 1, 1, 1))
    year = each("0000", "0227", "1899", "2200", "9999")
    on = "{year}-01-01"
    replies = [
      add_employee("Bo", on, "BO", born_on: on),
      add_window(on, on, "{year}-02-01"),
      ann.report_as_admin("hire", on),
      ann.report_joining(adoption_of("Kit", "2027-03-01", on)),
      correct_event(ann.hire_event_id, on),
      correct_member(ann.member_id, born_on: on),
      run_payroll("{year}-01"),
      admin().put("/plans/{basic_id}/prices/{year}-01", prices),
    ]

    // It's 404 if it's in the path.
    expect replies.map(reply => reply.status()) == [400, 400, 400, 400, 400, 400, 400, 404]
    for month in ["1900-01", "2199-12"] {
      expect admin().put("/plans/{basic_id}/prices/{month}", prices).status() == 204
    }
  })
}
