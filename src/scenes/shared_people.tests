// People who are in several families, and the keys that show it.
import tasks
import server/scenarios
import ./helpers/admin { add_plan, admin, lines_of, outcome, reject, run_payroll, verify }
import ./helpers/setup { basic_id, gold_id, send_sql, with_plans, with_server }
import ./helpers/staff {
  adoption_of, birth_of, covering_a_child, ended_by, ended_by_event, enrolled, hire, kits_birthday,
  marriage_to, no_end, spans,
}

with scenarios

test "a child of two employees who aren't married is covered and paid for once" {
  with_plans(() => {
    // Bo was hired later, but reports Kit first.
    (ann, bo) = (enrolled("ann"), enrolled("bo", plan_id: gold_id))
    _ = [bo.enroll(adoption_of("Kit")), ann.enroll(adoption_of("Kit"))]
    expect covering_a_child([ann, bo]) == ["bo"]
    _ = run_payroll("2027-02")
    expect lines_of("2027-02") == ["2027-02 deduction 10000", "2027-02 deduction 20000"]

    // His late news moves half of February to her.
    _ = bo.waive(verify(bo.report("gained_other_coverage", "2027-02-15")).int_at("id"))
    expect covering_a_child([ann, bo], "2027-02-14") == ["bo"]
    expect covering_a_child([ann, bo], "2027-02-15") == ["ann"]
    expect ann.totals() == [15_000, 10_000, 0, 5_000]
    expect bo.totals() == [10_000, 20_000, 0, -10_000]
  })
}

test "a child who is in three families passes from each to the next, and then to their own plan" {
  with_plans(() => {
    plus = add_plan("Plus").int_at("id")
    parents = [enrolled("ann"), enrolled("bo", plan_id: gold_id), enrolled("cy", plan_id: plus)]
    for parent in parents { _ = parent.enroll(adoption_of("Kit")) }
    _ = verify(parents[0].report_as_admin("termination", "2027-03-10"))
    _ = verify(parents[1].report_as_admin("termination", "2027-03-20"))
    kit = hire("kit", "2027-04-01", born_on: kits_birthday)
    _ = kit.choose(basic_id, kit.hire_event_id)

    expect covering_a_child(parents, "2027-03-10") == ["ann"]
    expect covering_a_child(parents, "2027-03-11") == ["bo"]
    expect covering_a_child(parents, "2027-03-21") == ["cy"]
    expect covering_a_child(parents, "2027-04-01").is_empty()
    expect kit.tier_on("2027-04-01") == "employee_only"
    expect spans(parents[2].get("/coverage"), "members.1.periods", "plan_id")
      == ["2027-03-21 2027-03-31 {plus}"]
  })
}

test "a divorce ends coverage only in the family that records it, and a stepchild stays" {
  with_plans("2027-01-07", last_run: "2027-01", () => {
    (gus, hal) = (enrolled("gus", "2026-12-18"), hire("hal", "2026-12-18"))
    gus_spouse = gus.enroll(marriage_to("Hal")).int_at("member_id")
    hals_spouse = hal.take_in(marriage_to("Gus")).int_at("member_id")
    _ = gus.enroll(adoption_of("Kit", "2015-01-01", born_on: "2015-01-01"))

    expect outcome(verify(hal.report_leaving("divorce", "2026-12-28", hals_spouse))) == "200"
    expect gus.endings(1) == [no_end] and gus.owed() == 58_065

    divorce = verify(gus.report_leaving("divorce", "2026-12-28", gus_spouse))
    expect gus.endings(1) == [ended_by_event("2026-12-28", "divorce", divorce)]
    expect gus.endings(2) == [ended_by("2040-12-31", "age_limit")] and gus.owed() == 36_129
  })
}

test "coverage and charges follow a key that's corrected or removed" {
  with_plans(() => {
    (ann, bo) = (enrolled("ann"), enrolled("bo", plan_id: gold_id))
    (anns, bos) = (ann.enroll(adoption_of("Kit")), bo.enroll(adoption_of("K1T")))
    expect covering_a_child([ann, bo]) == ["ann", "bo"]
    _ = run_payroll("2027-02")

    _ = verify(bos, "KIT")
    expect covering_a_child([ann, bo]) == ["ann"] and bo.totals() == [10_000, 20_000, 0, -10_000]

    // A rejection removes the key, so verifying again needs one.
    _ = reject(anns)
    expect covering_a_child([ann, bo]) == ["bo"] and bo.totals() == [20_000, 20_000, 0, 0]
    expect verify(anns).status() == 400 and covering_a_child([ann, bo]) == ["bo"]
    _ = verify(anns, "KIT")
    expect covering_a_child([ann, bo]) == ["ann"]

    // They turn out to be twins.
    _ = verify(anns, "KAT")
    expect covering_a_child([ann, bo]) == ["ann", "bo"]
    expect send_sql(["update member set person_key = null"]).contains("verified_member_has_key")
  })
}

test "an employee's own key can be corrected, but not to another employee's" {
  with_plans(() => {
    (ann, bo) = (enrolled("ann"), enrolled("bo", plan_id: gold_id))
    _ = ann.enroll(marriage_to("Robert"))
    expect ann.tier_on("2027-03-01") == "employee_and_spouse"

    bos_hire = "/events/{bo.hire_event_id}/verify"
    expect admin().post(bos_hire, `{"person_key":"ROBERT"}`).status() == 200
    expect ann.tier_on("2027-03-01") == "employee_only"
    expect outcome(admin().post(bos_hire, `{"person_key":"ANN"}`)) == "409 already_employed"
    expect ann.tier_on("2027-03-01") == "employee_only"
  })
}

test "when one key is given to two strangers at once, only one gets it" {
  with_server(() => {
    births = [("ann", "2027-02-01"), ("bo", "2027-02-02")].map(
      ((name, on)) => hire(name).report_joining(birth_of("Kit", on))
    )
    outcomes = tasks.map_index(2, i => outcome(verify(births[i], "KIT")))
    expect outcomes.sorted() == ["200", "409 other_person"]
  })
}
