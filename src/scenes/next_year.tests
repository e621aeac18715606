// How a change by an event fits with the ones that were made in the window for next year.
import server/scenarios
import ./helpers/admin { outcome, verify }
import ./helpers/setup { basic_id, dental_id, gold_id, skip_to, with_plans }
import ./helpers/staff { birth_of, hire, marriage_to }

with scenarios

test "a new hire's choices for this year leave those that she made for next year" {
  with_plans("2027-11-10", () => {
    cy = hire("cy", "2027-11-05")
    made = [
      cy.choose(gold_id, none),
      cy.choose(dental_id, none, "dental"),
      cy.choose(basic_id, cy.hire_event_id),
      cy.waive(cy.hire_event_id, "dental"),
    ]

    expect cy.plans_of() == [
      "2027-11-05 2027-12-31 {basic_id}",
      "2028-01-01 null {gold_id}",
      "2028-01-01 null {dental_id}",
    ]

    listed = cy.get("/changes")
    for at, change in made {
      expect listed.int_at("changes.{at}.id") == change.int_at("id")
    }
  })
}

test "a hire that lies ahead gives way to next year's choice, unless both start on one day" {
  with_plans("2027-11-10", () => {
    (di, flo) = (hire("di", "2027-12-01"), hire("flo", "2028-01-01"))
    for hired in [di, flo] {
      _ = [hired.choose(gold_id, none), hired.choose(basic_id, hired.hire_event_id)]
    }

    expect di.plans_of() == ["2027-12-01 2027-12-31 {basic_id}", "2028-01-01 null {gold_id}"]
    expect flo.plans_of() == ["2028-01-01 null {basic_id}"]
  })
}

test "a spouse who was married by the day that next year was chosen joins that plan too" {
  with_plans("2027-11-10", () => {
    ed = hire("ed", "2020-01-01")
    _ = ed.choose(gold_id, none)

    skip_to("2027-11-20")
    marriage = ed.take_in(marriage_to("Cy", "2027-11-10"))
    _ = ed.choose(basic_id, marriage.int_at("id"))
    _ = ed.add(marriage.int_at("member_id"), marriage.int_at("id"))
    for member in 0..2 {
      expect ed.plans_of(member)
        == ["2027-11-10 2027-12-31 {basic_id}", "2028-01-01 null {gold_id}"]
    }
  })
}

test "an event that happens after next year was chosen carries on into next year" {
  with_plans("2027-11-10", () => {
    fay = hire("fay", "2020-01-01")
    expect fay.waive(none).status() == 201

    skip_to("2027-11-11")
    _ = fay.choose(basic_id, verify(fay.report("lost_other_coverage", "2027-11-11")).int_at("id"))
    expect fay.plans_of() == ["2027-11-11 null {basic_id}"]
  })
}

test "whether a member can be added next year goes by what was chosen for next year" {
  with_plans("2027-11-10", () => {
    (ann, bo) = (hire("ann", "2027-11-05"), hire("bo", "2027-11-05"))
    _ = [ann.choose(gold_id, none), ann.waive(ann.hire_event_id)]
    _ = [bo.waive(none), bo.choose(basic_id, bo.hire_event_id)]

    skip_to("2028-01-05")
    outcomes = [ann, bo].map(parent => {
      birth = parent.report_joining(birth_of("Kit", "2028-01-05"))
      outcome(parent.add(birth.int_at("member_id"), birth.int_at("id")))
    })

    expect outcomes == ["201", "409 no_plan"]
  })
}
