// Payroll runs, and the statements that follow from them.
import error
import json
import sql
import tasks
import server/db
import server/scenarios { set_peer, wait }
import server/test_db
import ./helpers/admin {
  add_plan, add_window, admin, correct_event, correct_member, keyed, lines_of, outcome,
  prices_in_dollars, reject, run_payroll, sign_in, verify,
}
import ./helpers/setup { basic_id, gold_id, send_sql, skip_to, with_plans }
import ./helpers/staff { Employee, adoption_of, birth_of, enrolled, hire, marriage_to }

with scenarios

fn total_charged() -> Text {
  test_db.rows("select coalesce(sum(cents), 0) from payroll_line")[0][0] else panic("it has a sum")
}

// ## Runs

test "a birth that's verified late is charged once, by the next run" {
  with_plans(() => {
    ann = enrolled("ann")
    birth = ann.report_joining(birth_of("Kit", "2027-02-15"))
    _ = ann.add(birth.int_at("member_id"), birth.int_at("id"))
    expect run_payroll("2027-02").int_at("deducted_cents") == 10_000
    _ = run_payroll("2027-03")
    _ = verify(birth, "KIT")

    skip_to("2027-05-01")
    april = run_payroll("2027-04")
    expect april.int_at("deducted_cents") == 20_000 and april.int_at("adjusted_cents") == 15_000
    expect lines_of("2027-04")
      == ["2027-02 adjustment 5000", "2027-03 adjustment 10000", "2027-04 deduction 20000"]
    expect lines_of("2027-02") == ["2027-02 deduction 10000"]

    _ = run_payroll("2027-05")
    expect lines_of("2027-05") == ["2027-05 deduction 20000"]
    expect admin().get("/payroll-runs").int_at("items.size") == 4
  })
}

test "a backdated termination and a corrected price are refunded" {
  with_plans(() => {
    ann = enrolled("ann")
    _ = run_payroll("2027-03")
    expect lines_of("2027-03") == ["2027-02 adjustment 10000", "2027-03 deduction 10000"]

    _ = verify(ann.report_as_admin("termination", "2027-02-21"))
    _ = admin().put("/plans/{basic_id}/prices/2027-01", json.encode(prices_in_dollars(80, 0, 0, 0)))
    skip_to("2027-04-01")
    _ = run_payroll("2027-04")
    expect lines_of("2027-04") == ["2027-02 adjustment -4000", "2027-03 adjustment -10000"]
  })
}

test "payroll runs once for a month, in order, and not ahead of time" {
  with_plans(() => {
    ann = enrolled("ann")
    expect ann.client.post("/payroll-runs", `{"month":"2027-03"}`).status() == 403
    expect outcome(run_payroll("2027-04")) == "409 month_not_begun"
    expect admin().get("/payroll-runs/2027-03/lines").status() == 404
    expect run_payroll("2027-03").status() == 201
    for month in ["2027-03", "2027-02"] { expect outcome(run_payroll(month)) == "409 already_run" }
  })
}

test "of two runs for a month that are started at once, one is saved" {
  with_plans(() => {
    _ = enrolled("ann")
    outcomes = tasks.map_index(2, _ => outcome(run_payroll("2027-03")))
    expect outcomes.sorted() == ["201", "409 already_run"]
    expect total_charged() == "20000"
  })
}

// Both would charge for February, since neither sees the other's lines.
test "of two runs for different months that are started at once, the second to finish is refused" {
  with_plans(() => {
    _ = enrolled("ann")
    months = each(["2027-02", "2027-03"], ["2027-03", "2027-02"])
    outcomes = tasks.map_index(2, i => "{months[i]} {outcome(run_payroll(months[i]))}").sorted()
    if outcomes[0] == "2027-02 201" {
      expect outcomes[1] == "2027-03 409 overtaken" and run_payroll("2027-03").status() == 201
    } else {
      expect outcomes == ["2027-02 409 already_run", "2027-03 201"]
    }

    expect total_charged() == "20000"
  })
}

test "a run that's interrupted charges everyone or nobody, and a retry doesn't charge twice" {
  set_time_limit(5m)
  with_plans(() => {
    _ = [enrolled("ann"), enrolled("bo", plan_id: gold_id)]
    _ = simulate(() => run_payroll("2027-03"))

    wait(10s)  // A run carries on after its client is cut off.
    has_run = total_charged() != "0"
    if has_run { expect total_charged() == "40000" }
    expect outcome(run_payroll("2027-03")) == if has_run { "409 already_run" } else { "201" }
    expect total_charged() == "40000"
  })
}

test "the database refuses to change or delete a payroll line" {
  with_plans(() => {
    _ = enrolled("ann")
    _ = run_payroll("2027-03")
    with db.Pool = db.new_pool(), db.Db = test_db.of_scene() {
      expect db.execute("update payroll_line set cents = 1") fails error.Error { .. }
      expect db.execute("delete from payroll_line") fails error.Error { .. }
    }

    expect total_charged() == "20000"
  })
}

// April has a deduction of 700 and an adjustment of -200.
fn save_april(deducted: Int, adjusted: Int) -> Text {
  send_sql([
    "insert into payroll_run values ('2027-04', '2027-04-01', {deducted}, {adjusted})",
    "insert into payroll_line values (2, '2027-04', '2027-04', 'medical', 'deduction', 700)",
    "insert into payroll_line values (2, '2027-04', '2027-03', 'medical', 'adjustment', -200)",
  ])
}

test "the database keeps a run's totals equal to its lines" {
  with_plans(() => {
    _ = run_payroll("2027-02")
    _ = enrolled("ann")
    _ = run_payroll("2027-03")
    for (deducted, adjusted) in [(701, -200), (700, -201), (500, 0)] {
      expect save_april(deducted, adjusted).contains("payroll_run_adds_up")
    }

    expect save_april(700, -200) == "saved"

    // A line can't be added later, even with a total to match.
    late_line: sql.Statement =
      "insert into payroll_line values (2, '2027-02', '2027-02', 'dental', 'deduction', 5)"
    new_total: sql.Statement = "update payroll_run set deducted_cents = 5 where month = '2027-02'"
    expect send_sql([late_line]).contains("payroll_run_adds_up")
    expect send_sql([late_line, new_total]).contains("payroll_run_is_final")
    expect send_sql(["delete from payroll_run where month = '2027-02'"])
      .contains("payroll_run_is_kept")
    expect total_charged() == "20500"
  })
}

// ## While a run is working

// Runs payroll for March, and has `meanwhile` happen after about that many of its database calls.
// Returns its outcome, and whether it was still working then.
fn run_interrupted(calls: Int, key: Str? = none, meanwhile: fn()) -> (Text, Bool) {
  set_peer("sql", :slow(1s), optional: true)
  (interrupted_at, (answer, ended_at)) = tasks.all(
    () => {
      wait(1s * calls)
      set_peer("sql", :slow(4s), optional: true)  // The run's next call is held up for longer.
      wait(1.5s)
      set_peer("sql", :ok)
      now = Clock.now()
      meanwhile()
      expect Clock.now() - now < 2s  // or else the run has gone on without it
      now
    },
    () => (outcome(run_payroll("2027-03", key)), Clock.now()),
  )

  (answer, interrupted_at < ended_at)
}

test "a run isn't stopped by a plan that's added and chosen as it begins" {
  with_plans(() => {
    ann = enrolled("ann")
    answer = run_interrupted(1, () => {
      expect ann.choose(add_plan("New").int_at("id"), ann.hire_event_id).status() == 201
    })

    expect answer == ("201", true) and total_charged() == "20000"
  })
}

// A sequence isn't rolled back, so it counts each time that saving a run begins.
fn count_tries() {
  expect send_sql(["alter table payroll_run add tries bigserial"]) == "saved"
}

fn tries() -> Text {
  test_db.rows("select max(tries) from payroll_run")[0][0] else "0"
}

// A large run takes seconds to save, and is given up on if it keeps having to start again.
test "handing out a token doesn't make a run start again" {
  set_time_limit(2m)
  with_plans(() => {
    count_tries()
    ann = enrolled("ann")
    (answer, _) = run_interrupted(each(0..=50), () => _ = sign_in("ann", ann.id))
    expect answer == "201" and tries() == "1"
  })
}

test "another write's idempotency key doesn't make a run start again" {
  set_time_limit(2m)
  with_plans(() => {
    count_tries()
    _ = enrolled("ann")
    (answer, _) = run_interrupted(each(0..=70), "march", () => {
      expect keyed(admin(), "hal").post("/admins", `{"name":"Hal"}`).status() == 201
    })

    expect answer == "201" and tries() == "1"
    expect outcome(run_payroll("2027-03", "march")) == "409 already_run"
    expect total_charged() == "20000"
  })
}

// This calls every route that writes, but for payroll's own, and some with an idempotency key.
fn make_all_kinds_of_news(ann: Employee, bo: Employee) {
  plan = add_plan("New").int_at("id")
  prices = json.encode(prices_in_dollars(50, 0, 70, 0))
  cy = hire("cy", "2027-02-01")
  _ = [
    ann.enroll(adoption_of("Kit")),
    cy.choose(plan, cy.hire_event_id),
    cy.enroll(adoption_of("Kit")),
  ]
  replies = [
    ann.choose(plan, ann.hire_event_id),
    admin().put("/plans/{plan}/prices/2027-03", prices),
    verify(bo.report_as_admin("termination", "2027-02-28")),
    reject(ann.report("gained_other_coverage", "2027-03-01")),
    correct_event(bo.hire_event_id, "2027-02-02"),
    correct_event(bo.hire_event_id, "2027-02-01"),
    correct_member(ann.member_id, "Anne", "1980-05-06"),
    admin().post("/accounts/{bo.id}/token", ""),
    keyed(admin(), "hal").post("/admins", `{"name":"Hal"}`),
    ann.with_key("loss").report("lost_other_coverage", "2027-03-01"),
    admin().delete("/windows/{add_window("2028-11-01", "2028-11-15", "2029-01-01").int_at("id")}"),
  ]

  expect replies.all(reply => reply.status() < 300)
}

test "whatever is saved at any point of a run, it's saved at once, and the next settles the rest" {
  set_time_limit(5m)
  with_plans(() => {
    count_tries()
    (ann, bo) = (enrolled("ann"), enrolled("bo", plan_id: gold_id))
    (calls, key): (Int, Text?) = (each(0..=60), if each(false, true) { "march" } else { none })
    (answer, was_working) = run_interrupted(calls, key, () => make_all_kinds_of_news(ann, bo))
    expect answer == "201" and tries() == "1"
    expect calls < 60 or not was_working  // so every point has been tried

    // For February, March and April, Ann owes $200 + $70 + $70, Bo $100, and Cy $100 + $50 + $50.
    skip_to("2027-04-01")
    _ = run_payroll("2027-04")
    expect test_db.rows(
      "select sum(cents) from payroll_line group by employee_id order by employee_id"
    ).map(row => row[0] else "") == ["34000", "10000", "20000"]
  })
}

// ## Statements

test "a divorce that's reported too late for a change is still refunded" {
  with_plans(() => {
    ann = enrolled("ann")
    cy = ann.enroll(marriage_to("Cy"))
    expect ann.get("/statement").json_at("through") == "null"

    skip_to("2027-05-01")
    for month in ["2027-02", "2027-03", "2027-04"] { _ = run_payroll(month) }
    divorce = ann.report_leaving("divorce", "2027-03-10", cy.int_at("member_id"))
    expect outcome(ann.drop(cy.int_at("member_id"), divorce.int_at("id"))) == "409 not_timely"
    expect ann.totals() == [75_000, 75_000, 0, 0]

    // March is (25,000 × 10 + 10,000 × 21) / 31, which is 14,838.71.
    _ = verify(divorce)
    expect ann.totals() == [49_839, 75_000, 0, -25_161]
    expect ann.get("/statement").json_at("pending_adjustments.0")
      == `{"month":"2027-03","kind":"medical","cents":-10161}`

    _ = run_payroll("2027-05")
    expect ann.totals() == [59_839, 85_000, -25_161, 0]

    // It turns out to have been a mistake.
    _ = reject(divorce)
    expect ann.totals() == [100_000, 85_000, -25_161, 40_161]
    skip_to("2027-06-01")
    _ = run_payroll("2027-06")
    expect ann.totals() == [125_000, 110_000, 15_000, 0]
  })
}
