// Whom a waiver drops.
import server/scenarios { day, move_clock }
import ./helpers/admin { add_window, outcome, verify }
import ./helpers/setup { basic_id, gold_id, skip_to, with_plans }
import ./helpers/staff { ended_by_change, enrolled, hire, marriage_to }

with scenarios

test "a waiver drops a spouse who is added afterwards for an earlier day" {
  with_plans("2027-01-07", last_run: "2027-01", () => {
    mo = enrolled("mo", "2026-12-13")
    marriage = mo.take_in(marriage_to("Al", "2026-12-16"))
    gain = verify(mo.report("gained_other_coverage", "2026-12-20")).int_at("id")
    loss = verify(mo.report("lost_other_coverage", "2026-12-28")).int_at("id")
    waived = mo.waive(gain)
    expect outcome(mo.add(marriage.int_at("member_id"), marriage.int_at("id"))) == "201"
    _ = mo.choose(basic_id, loss)

    expect mo.plans_of() == ["2026-12-13 2026-12-19 {basic_id}", "2026-12-28 null {basic_id}"]
    expect mo.plans_of(1) == ["2026-12-16 2026-12-19 {basic_id}"] and mo.owed() == 15_484
    expect mo.endings(1) == [ended_by_change("2026-12-19", "waive", waived)]

    _ = mo.add(marriage.int_at("member_id"), loss)
    expect mo.plans_of(1) == ["2026-12-16 2026-12-19 {basic_id}", "2026-12-28 null {basic_id}"]
    expect mo.owed() == 32_419
  })
}

test "a waiver for next year drops a spouse who is added before then, unless it's undone" {
  with_plans("2027-01-07", () => {
    _ = add_window("2027-01-01", "2027-01-06", "2027-02-01")
    ann = hire("ann", "2026-12-18")
    move_clock(day * -1)
    _ = ann.choose(basic_id, ann.hire_event_id)
    waived = ann.waive(none)

    move_clock(day)
    marriage = ann.enroll(marriage_to("Al", "2027-01-07"))
    for member in 0..2 {
      expect ann.endings(member) == [ended_by_change("2027-01-31", "waive", waived)]
    }

    is_undone = each(false, true)
    if is_undone { _ = ann.choose(gold_id, marriage.int_at("id")) }
    skip_to("2027-11-10")
    expect outcome(ann.choose(gold_id, none)) == "201"
    if is_undone {
      expect ann.plans_of() == ["2026-12-18 2027-01-06 {basic_id}", "2027-01-07 null {gold_id}"]
      expect ann.plans_of(1) == ["2027-01-07 null {gold_id}"]
    } else {
      expect ann.plans_of() == ["2026-12-18 2027-01-31 {basic_id}", "2028-01-01 null {gold_id}"]
      expect ann.plans_of(1) == ["2027-01-07 2027-01-31 {basic_id}"]
    }
  })
}

test "a waiver for a later day drops a spouse who is added in the window, until it's undone" {
  with_plans("2027-01-07", window: ["2027-01-01", "2027-01-15", "2027-02-01"], () => {
    pat = enrolled("pat", "2026-12-18")
    spouse = pat.take_in(marriage_to("Al")).int_at("member_id")
    waived = pat.waive(verify(pat.report_as_admin("hire", "2027-03-01")).int_at("id"))
    _ = pat.add(spouse, none)
    expect pat.plans_of(1) == ["2027-02-01 2027-02-28 {basic_id}"]
    expect pat.endings(1) == [ended_by_change("2027-02-28", "waive", waived)]

    _ = pat.choose(gold_id, pat.hire_event_id)
    expect pat.plans_of() == ["2026-12-18 null {gold_id}"]
    expect pat.plans_of(1) == ["2027-02-01 null {gold_id}"]
  })
}
