// Who is covered on a day, and over time.
import json
import tasks
import server/scenarios
import ./helpers/admin { verify }
import ./helpers/setup { basic_id, gold_id, in_march, skip_to, with_plans }
import ./helpers/staff { birth_of, enrolled, hire, marriage_to, spans }

with scenarios

test "a baby is covered from birth, however late that's verified" {
  with_plans(() => {
    ann = enrolled("ann", "2027-02-01")
    birth = ann.report_joining(birth_of("Kit", "2027-02-20"))
    _ = ann.add(birth.int_at("member_id"), birth.int_at("id"))
    expect ann.tier_on("2027-02-20") == "employee_only"

    skip_to("2027-06-09")
    _ = verify(birth, "KIT")
    expect ann.tier_on("2027-01-31") == "none"
    expect ann.tier_on("2027-02-19") == "employee_only"
    expect ann.tier_on("2027-02-20") == "employee_and_children"
    expect ann.get("/coverage/2027-02-20").json_at("plans.0.member_ids")
      == json.encode([ann.member_id, birth.int_at("member_id")])
  })
}

test "two employees who are married don't both cover each other" {
  with_plans(() => {
    (ann, bo) = (enrolled("ann", "2027-03-01"), enrolled("bo", "2027-03-01", gold_id))
    _ = [ann.enroll(marriage_to("Bo")), bo.enroll(marriage_to("Ann"))]
    expect [ann, bo].all(employee => employee.tier_on("2027-03-01") == "employee_only")
    _ = verify(bo.report_as_admin("termination", "2027-03-15"))
    expect ann.tier_on("2027-03-16") == "employee_and_spouse" and bo.tier_on("2027-03-16") == "none"
  })
}

test "when two plans of one kind are chosen at once, just one of them holds" {
  with_plans(() => {
    ann = hire("ann")
    plans = [basic_id, gold_id]
    statuses = tasks.map_index(2, i => ann.choose(plans[i], ann.hire_event_id).status())
    expect statuses == [201, 201]

    found = ann.get("/coverage/2027-03-01")
    expect found.int_at("plans.size") == 1
    expect found.int_at("plans.0.plan_id") == ann.get("/changes").int_at("changes.1.plan_id")
  })
}

test "a history has the family's periods by tier, and each member's by plan" {
  with_plans(window: in_march, () => {
    ann = hire("ann", "2027-02-01")
    expect ann.get("/coverage").int_at("periods.size") == 0

    _ = ann.choose(basic_id, ann.hire_event_id)
    kit = ann.enroll(birth_of("Kit", "2003-07-04")).int_at("member_id")
    _ = ann.choose(gold_id, none)

    elsewhere = verify(ann.report("gained_other_coverage", "2027-02-15")).int_at("id")
    _ = ann.drop(kit, elsewhere)
    _ = ann.add(kit, verify(ann.report("lost_other_coverage", "2027-03-01")).int_at("id"))

    history = ann.get("/coverage")
    expect spans(history, "periods", "tier") == [
      "2027-02-01 2027-02-14 employee_and_children",
      "2027-02-15 2027-02-28 employee_only",
      "2027-03-01 2027-06-30 employee_and_children",
      "2027-07-01 2029-07-03 employee_and_children",
      "2029-07-04 null employee_only",
    ]
    expect spans(history, "members.0.periods", "plan_id")
      == ["2027-02-01 2027-06-30 {basic_id}", "2027-07-01 null {gold_id}"]
    expect spans(history, "members.1.periods", "plan_id") == [
      "2027-02-01 2027-02-14 {basic_id}",
      "2027-03-01 2027-06-30 {basic_id}",
      "2027-07-01 2029-07-03 {gold_id}",
    ]
  })
}
