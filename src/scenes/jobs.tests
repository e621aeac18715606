// Rehires and terminations.
import server/scenarios
import ./helpers/admin { correct_event, lines_of, outcome, reject, run_payroll, verify }
import ./helpers/setup { basic_id, gold_id, skip_to, with_plans }
import ./helpers/staff { Employee, enrolled, hire, spans }

with scenarios

// ## A rehire

test "a rehired employee can choose a plan before the rehire is verified" {
  with_plans(() => {
    ann = hire("ann", "2020-01-01")
    _ = verify(ann.report_as_admin("termination", "2025-12-31"))
    rehire = ann.report_as_admin("hire", "2027-03-01")
    expect outcome(ann.choose(basic_id, rehire.int_at("id"))) == "201"
    expect ann.tier_on("2027-03-01") == "none"

    // It doesn't reach back before the rehire, and a rehire that's rejected is no help.
    (before, since) = (
      ann.report("lost_other_coverage", "2027-02-28"),
      ann.report("lost_other_coverage", "2027-03-01"),
    )
    expect outcome(ann.choose(basic_id, before.int_at("id"))) == "409 not_employed"
    _ = reject(rehire)
    expect outcome(ann.choose(basic_id, since.int_at("id"))) == "409 not_employed"

    skip_to("2027-04-01")
    _ = verify(rehire)
    expect ann.tier_on("2027-03-01") == "employee_only"
  })
}

// ## A hire and a termination on one day

test "a same-day rehire leaves coverage unbroken, whichever is reported first" {
  with_plans("2027-01-01", () => {
    jo = enrolled("jo", "2027-01-01")

    skip_to("2027-06-10")
    for kind in each(["termination", "hire"], ["hire", "termination"]) {
      _ = verify(jo.report_as_admin(kind, "2027-06-10"))
    }

    expect spans(jo.get("/coverage"), "periods", "plan_id") == ["2027-01-01 null {basic_id}"]
    expect run_payroll("2027-06").int_at("deducted_cents") == 10_000
  })
}

test "a same-day rehire permits changes while it's pending, and is charged once it's verified" {
  with_plans("2027-01-01", () => {
    jo = enrolled("jo", "2027-01-01")

    skip_to("2027-06-11")
    _ = verify(jo.report_as_admin("termination", "2027-06-10"))
    rehire = jo.report_as_admin("hire", "2027-06-10")
    loss = jo.report("lost_other_coverage", "2027-06-11")
    expect outcome(jo.choose(gold_id, loss.int_at("id"))) == "201"
    expect run_payroll("2027-06").int_at("deducted_cents") == 3_333

    _ = verify(rehire)
    skip_to("2027-07-01")
    _ = run_payroll("2027-07")
    expect lines_of("2027-07") == ["2027-06 adjustment 6667", "2027-07 deduction 10000"]
  })
}

test "a first hire with a same-day termination is a job of one day" {
  with_plans("2027-06-10", () => {
    lee = enrolled("lee", "2027-06-10")
    _ = verify(lee.report_as_admin("termination", "2027-06-10"))
    expect lee.plans_of() == ["2027-06-10 2027-06-10 {basic_id}"]
    expect run_payroll("2027-06").int_at("deducted_cents") == 333
  })
}

// ## A termination and its job

data Rehired { rae: Employee, rehire: Int, last_termination: Int }

// Rae worked from 2015 to 2018, and on Basic from December 14 through 31.
fn rehire_rae() -> Rehired {
  rae = hire("rae", "2015-01-01")
  _ = verify(rae.report_as_admin("termination", "2018-01-01"))
  rehire = verify(rae.report_as_admin("hire", "2026-12-14")).int_at("id")
  _ = rae.choose(basic_id, rehire)
  last_termination = verify(rae.report_as_admin("termination", "2026-12-31")).int_at("id")
  expect rae.owed() == 5806
  Rehired { rae, rehire, last_termination }
}

test "a termination can't be reported or corrected to fall between two jobs" {
  with_plans("2027-01-07", last_run: "2027-01", () => {
    Rehired { rae, rehire, last_termination } = rehire_rae()
    refusals = [
      correct_event(last_termination, "2025-12-31"),
      correct_event(last_termination, "2016-12-31"),  // The one of 2018 would have no job to end.
      correct_event(rehire, "2027-01-04"),
      rae.report_as_admin("termination", "2025-12-31"),
    ]

    for refusal in refusals { expect outcome(refusal) == "409 not_joined" }
    expect rae.owed() == 5806 and rae.entries() == []
    expect outcome(correct_event(last_termination, "2026-12-14")) == "200" and rae.owed() == 323
  })
}

test "a termination may cut a job short, or end one whose hire is pending" {
  with_plans("2027-01-07", last_run: "2027-01", () => {
    rae = rehire_rae().rae
    expect outcome(verify(rae.report_as_admin("termination", "2026-12-20"))) == "200"
    expect rae.owed() == 2258
    expect outcome(rae.report_as_admin("termination", "2027-03-31")) == "409 not_joined"

    rehire = rae.report_as_admin("hire", "2027-02-01")
    termination = rae.report_as_admin("termination", "2027-03-31")
    expect outcome(verify(termination)) == "200" and outcome(reject(rehire)) == "200"

    // It has no job to end now, so it can't be verified again.
    expect outcome(reject(termination)) == "200"
    expect outcome(verify(termination)) == "409 not_joined"
  })
}
