// These tests run the real server, in the scenes that scenes/helpers sets.
import error
import json
import sql
import tasks
import server/access_test { Customer }
import server/db { Schema }
import server/scenarios { Reply, checkpoint, set_peer, wait }
import server/test_db
import server/two_worlds
import ./scenes/helpers/admin {
  add_employee, add_plan, add_window, admin, correct_event, correct_member, keyed, lines_of,
  outcome, prices_in_dollars, reject, run_payroll, sign_in, verify,
}
import ./scenes/helpers/setup {
  admin_setting, basic_id, gold_id, in_march, send_sql, skip_to, with_plans, with_server,
}
import ./scenes/helpers/staff {
  Employee, Joining, adoption_of, birth_of, covering_a_child, ended_by, enrolled, hire,
  kits_birthday, marriage_to, spans,
}

with scenarios

// ## Payroll

test "a birth that's verified late is charged once, by the next run" {
  with_plans(() => {
    ann = enrolled("ann")
    birth = ann.report_joining(birth_of("Kit", "2027-02-15"))
    _ = ann.add(birth.int_at("member_id"), birth.int_at("id"))
    expect run_payroll("2027-02").int_at("deducted_cents") == 10_000
    _ = run_payroll("2027-03")
    _ = verify(birth, "KIT")

    skip_to("2027-05-01")
    april = run_payroll("2027-04")
    expect april.int_at("deducted_cents") == 20_000 and april.int_at("adjusted_cents") == 15_000
    expect lines_of("2027-04")
      == ["2027-02 adjustment 5000", "2027-03 adjustment 10000", "2027-04 deduction 20000"]
    expect lines_of("2027-02") == ["2027-02 deduction 10000"]

    _ = run_payroll("2027-05")
    expect lines_of("2027-05") == ["2027-05 deduction 20000"]
    expect admin().get("/payroll-runs").int_at("items.size") == 4
  })
}

test "a backdated termination and a corrected price are refunded" {
  with_plans(() => {
    ann = enrolled("ann")
    _ = run_payroll("2027-03")
    expect lines_of("2027-03") == ["2027-02 adjustment 10000", "2027-03 deduction 10000"]

    _ = verify(ann.report_as_admin("termination", "2027-02-21"))
    _ = admin().put("/plans/{basic_id}/prices/2027-01", json.encode(prices_in_dollars(80, 0, 0, 0)))
    skip_to("2027-04-01")
    _ = run_payroll("2027-04")
    expect lines_of("2027-04") == ["2027-02 adjustment -4000", "2027-03 adjustment -10000"]
  })
}

test "payroll runs once for a month, in order, and not ahead of time" {
  with_plans(() => {
    ann = enrolled("ann")
    expect ann.client.post("/payroll-runs", `{"month":"2027-03"}`).status() == 403
    expect outcome(run_payroll("2027-04")) == "409 month_not_begun"
    expect admin().get("/payroll-runs/2027-03/lines").status() == 404
    expect run_payroll("2027-03").status() == 201
    for month in ["2027-03", "2027-02"] { expect outcome(run_payroll(month)) == "409 already_run" }
  })
}

fn total_charged() -> Text {
  test_db.rows("select coalesce(sum(cents), 0) from payroll_line")[0][0] else panic("it has a sum")
}

test "of two runs for a month that are started at once, one is saved" {
  with_plans(() => {
    _ = enrolled("ann")
    outcomes = tasks.map_index(2, _ => outcome(run_payroll("2027-03")))
    expect outcomes.sorted() == ["201", "409 already_run"]
    expect total_charged() == "20000"
  })
}

// Both would charge for February, since neither sees the other's lines.
test "of two runs for different months that are started at once, the second to finish is refused" {
  with_plans(() => {
    _ = enrolled("ann")
    months = each(["2027-02", "2027-03"], ["2027-03", "2027-02"])
    outcomes = tasks.map_index(2, i => "{months[i]} {outcome(run_payroll(months[i]))}").sorted()
    if outcomes[0] == "2027-02 201" {
      expect outcomes[1] == "2027-03 409 overtaken" and run_payroll("2027-03").status() == 201
    } else {
      expect outcomes == ["2027-02 409 already_run", "2027-03 201"]
    }

    expect total_charged() == "20000"
  })
}

test "a run that's interrupted charges everyone or nobody, and a retry doesn't charge twice" {
  set_time_limit(5m)
  with_plans(() => {
    _ = [enrolled("ann"), enrolled("bo", plan_id: gold_id)]
    _ = simulate(() => run_payroll("2027-03"))

    wait(10s)  // A run carries on after its client is cut off.
    has_run = total_charged() != "0"
    if has_run { expect total_charged() == "40000" }
    expect outcome(run_payroll("2027-03")) == if has_run { "409 already_run" } else { "201" }
    expect total_charged() == "40000"
  })
}

test "the database refuses to change or delete a payroll line" {
  with_plans(() => {
    _ = enrolled("ann")
    _ = run_payroll("2027-03")
    with db.Pool = db.new_pool(), db.Db = test_db.of_scene() {
      expect db.execute("update payroll_line set cents = 1") fails error.Error { .. }
      expect db.execute("delete from payroll_line") fails error.Error { .. }
    }

    expect total_charged() == "20000"
  })
}

// April has a deduction of 700 and an adjustment of -200.
fn save_april(deducted: Int, adjusted: Int) -> Text {
  send_sql([
    "insert into payroll_run values ('2027-04', '2027-04-01', {deducted}, {adjusted})",
    "insert into payroll_line values (2, '2027-04', '2027-04', 'medical', 'deduction', 700)",
    "insert into payroll_line values (2, '2027-04', '2027-03', 'medical', 'adjustment', -200)",
  ])
}

test "the database keeps a run's totals equal to its lines" {
  with_plans(() => {
    _ = run_payroll("2027-02")
    _ = enrolled("ann")
    _ = run_payroll("2027-03")
    for (deducted, adjusted) in [(701, -200), (700, -201), (500, 0)] {
      expect save_april(deducted, adjusted).contains("payroll_run_adds_up")
    }

    expect save_april(700, -200) == "saved"

    // A line can't be added later, even with a total to match.
    late_line: sql.Statement =
      "insert into payroll_line values (2, '2027-02', '2027-02', 'dental', 'deduction', 5)"
    new_total: sql.Statement = "update payroll_run set deducted_cents = 5 where month = '2027-02'"
    expect send_sql([late_line]).contains("payroll_run_adds_up")
    expect send_sql([late_line, new_total]).contains("payroll_run_is_final")
    expect send_sql(["delete from payroll_run where month = '2027-02'"])
      .contains("payroll_run_is_kept")
    expect total_charged() == "20500"
  })
}

// ## Statements

test "a divorce that's reported too late for a change is still refunded" {
  with_plans(() => {
    ann = enrolled("ann")
    cy = ann.enroll(marriage_to("Cy"))
    expect ann.get("/statement").json_at("through") == "null"

    skip_to("2027-05-01")
    for month in ["2027-02", "2027-03", "2027-04"] { _ = run_payroll(month) }
    divorce = ann.report_leaving("divorce", "2027-03-10", cy.int_at("member_id"))
    expect outcome(ann.drop(cy.int_at("member_id"), divorce.int_at("id"))) == "409 not_timely"
    expect ann.totals() == [75_000, 75_000, 0, 0]

    // March is (25,000 × 10 + 10,000 × 21) / 31, which is 14,838.71.
    _ = verify(divorce)
    expect ann.totals() == [49_839, 75_000, 0, -25_161]
    expect ann.get("/statement").json_at("pending_adjustments.0")
      == `{"month":"2027-03","kind":"medical","cents":-10161}`

    _ = run_payroll("2027-05")
    expect ann.totals() == [59_839, 85_000, -25_161, 0]

    // It turns out to have been a mistake.
    _ = reject(divorce)
    expect ann.totals() == [100_000, 85_000, -25_161, 40_161]
    skip_to("2027-06-01")
    _ = run_payroll("2027-06")
    expect ann.totals() == [125_000, 110_000, 15_000, 0]
  })
}

// ## While payroll runs

// Runs payroll for March, and has `meanwhile` happen after about that many of its database calls.
// Returns its outcome, and whether it was still working then.
fn run_interrupted(calls: Int, key: Str? = none, meanwhile: fn()) -> (Text, Bool) {
  set_peer("sql", :slow(1s), optional: true)
  (interrupted_at, (answer, ended_at)) = tasks.all(
    () => {
      wait(1s * calls)
      set_peer("sql", :slow(4s), optional: true)  // The run's next call is held up for longer.
      wait(1.5s)
      set_peer("sql", :ok)
      now = Clock.now()
      meanwhile()
      expect Clock.now() - now < 2s  // or else the run has gone on without it
      now
    },
    () => (outcome(run_payroll("2027-03", key)), Clock.now()),
  )

  (answer, interrupted_at < ended_at)
}

test "a run isn't stopped by a plan that's added and chosen as it begins" {
  with_plans(() => {
    ann = enrolled("ann")
    answer = run_interrupted(1, () => {
      expect ann.choose(add_plan("New").int_at("id"), ann.hire_event_id).status() == 201
    })

    expect answer == ("201", true) and total_charged() == "20000"
  })
}

// A sequence isn't rolled back, so it counts each time that saving a run begins.
fn count_tries() {
  expect send_sql(["alter table payroll_run add tries bigserial"]) == "saved"
}

fn tries() -> Text {
  test_db.rows("select max(tries) from payroll_run")[0][0] else "0"
}

// A large run takes seconds to save, and is given up on if it keeps having to start again.
test "handing out a token doesn't make a run start again" {
  set_time_limit(2m)
  with_plans(() => {
    count_tries()
    ann = enrolled("ann")
    (answer, _) = run_interrupted(each(0..=50), () => _ = sign_in("ann", ann.id))
    expect answer == "201" and tries() == "1"
  })
}

test "another write's idempotency key doesn't make a run start again" {
  set_time_limit(2m)
  with_plans(() => {
    count_tries()
    _ = enrolled("ann")
    (answer, _) = run_interrupted(each(0..=70), "march", () => {
      expect keyed(admin(), "hal").post("/admins", `{"name":"Hal"}`).status() == 201
    })

    expect answer == "201" and tries() == "1"
    expect outcome(run_payroll("2027-03", "march")) == "409 already_run"
    expect total_charged() == "20000"
  })
}

// This calls every route that writes, but for payroll's own, and some with an idempotency key.
fn make_all_kinds_of_news(ann: Employee, bo: Employee) {
  plan = add_plan("New").int_at("id")
  prices = json.encode(prices_in_dollars(50, 0, 70, 0))
  cy = hire("cy", "2027-02-01")
  _ = [
    ann.enroll(adoption_of("Kit")),
    cy.choose(plan, cy.hire_event_id),
    cy.enroll(adoption_of("Kit")),
  ]
  replies = [
    ann.choose(plan, ann.hire_event_id),
    admin().put("/plans/{plan}/prices/2027-03", prices),
    verify(bo.report_as_admin("termination", "2027-02-28")),
    reject(ann.report("gained_other_coverage", "2027-03-01")),
    correct_event(bo.hire_event_id, "2027-02-02"),
    correct_event(bo.hire_event_id, "2027-02-01"),
    correct_member(ann.member_id, "Anne", "1980-05-06"),
    admin().post("/accounts/{bo.id}/token", ""),
    keyed(admin(), "hal").post("/admins", `{"name":"Hal"}`),
    Employee { ..ann, client: keyed(ann.client, "loss") }.report(
      "lost_other_coverage",
      "2027-03-01",
    ),
    admin().delete("/windows/{add_window("2028-11-01", "2028-11-15", "2029-01-01").int_at("id")}"),
  ]

  expect replies.all(reply => reply.status() < 300)
}

test "whatever is saved at any point of a run, it's saved at once, and the next settles the rest" {
  set_time_limit(5m)
  with_plans(() => {
    count_tries()
    (ann, bo) = (enrolled("ann"), enrolled("bo", plan_id: gold_id))
    (calls, key): (Int, Text?) = (each(0..=60), if each(false, true) { "march" } else { none })
    (answer, was_working) = run_interrupted(calls, key, () => make_all_kinds_of_news(ann, bo))
    expect answer == "201" and tries() == "1"
    expect calls < 60 or not was_working  // so every point has been tried

    // For February, March and April, Ann owes $200 + $70 + $70, Bo $100, and Cy $100 + $50 + $50.
    skip_to("2027-04-01")
    _ = run_payroll("2027-04")
    expect test_db.rows(
      "select sum(cents) from payroll_line group by employee_id order by employee_id"
    ).map(row => row[0] else "") == ["34000", "10000", "20000"]
  })
}

// ## Correcting a name

const nothing_lapsed: Str = `{"lapsed":[],"restored":[]}`

test "a corrected name leaves an entry, whose reason and author only administrators see" {
  with_server(() => {
    (ann, bo) = (hire("ann"), hire("bo"))
    hal = sign_in("hal", admin().post("/admins", `{"name":"Hal"}`).int_at("id"))
    for _ in 0..2 {
      expect hal.post("/members/1/correct", `{"name":"Anne","reason":"Passport"}`).body
        == nothing_lapsed
    }

    expect ann.get("").text_at("members.0.name") == "Anne"
    entry =
      `{"id":1,"member_id":1,"field":"name","from":"ann","to":"Anne","corrected_on":"2027-03-01"`
    expect ann.get("/corrections").json_at("items") == "[{entry}}]"
    expect ann.by_admin().get("/corrections").json_at("items.0")
      == entry + `,"reason":"Passport","by":4}`
    expect bo.entries() == [] and bo.client.get("{ann.path}/corrections").status() == 404

    // Only her own name is the one in the list of employees.
    kit = ann.report_joining(birth_of("Kit", "2027-03-01")).int_at("member_id")
    expect correct_member(kit, name: "Kitt").status() == 200
    expect admin().get("/employees").json_at("items")
      == `[{"id":2,"name":"Anne"},{"id":3,"name":"bo"}]`
  })
}

test "a family's entries come in pages, oldest first" {
  with_server(() => {
    ann = hire("ann")
    for name in ["C", "A", "B"] { _ = correct_member(ann.member_id, name: name) }

    expect ann.entries() == ["name ann C", "name C A", "name A B"]
    first = ann.get("/corrections?limit=2")
    rest = ann.get("/corrections?after={first.text_at("next")}")
    expect first.int_at("items.size") == 2 and rest.int_at("items.size") == 1
    expect rest.text_at("items.0.to") == "B"
  })
}

test "a correction needs an administrator, a value and a reason of 1 to 200 characters" {
  with_server(() => {
    ann = hire("ann")
    (rows, field, value) = each(
      ("members", "name", "Anne"),
      ("members", "born_on", "1980-05-06"),
      ("events", "occurred_on", "2027-03-02"),
    )

    (path, body) = ("/{rows}/1/correct", json.object().put(field, value))
    longest = body.put("reason", "é".repeat(200)).finish()
    expect ann.client.post(path, longest).status() == 403
    expect admin().post("/{rows}/99/correct", longest).status() == 404
    expect admin().post(path, `{"reason":"Typo"}`).status() == 400
    expect admin().post(path, longest.replace(value, "")).status() == 400
    expect admin().post(path, body.finish()).status() == 400
    for size in [0, 201] {
      expect admin().post(path, body.put("reason", "x".repeat(size)).finish()).status() == 400
    }

    expect ann.entries() == [] and admin().post(path, longest).status() == 200
  })
}

test "the database keeps every entry, and refuses a new name that has none of its own" {
  with_server(() => {
    ann = hire("ann")
    expect send_sql(["update member set name = 'Anne'"]).contains("new_name_has_entry")
    for name in ["Anne", "ann"] { _ = correct_member(ann.member_id, name: name) }

    expect send_sql(["update member set name = 'Anne'"]).contains("new_name_has_entry")
    expect send_sql(["update correction set reason = 'None'"]).contains("correction_is_final")
    expect send_sql(["delete from correction"]).contains("correction_is_kept")
  })
}

// ## Correcting a birth date

test "a birth date is corrected in every family, and a name only in one" {
  with_plans("2027-01-01", () => {
    (gus, ivy) = (enrolled("gus", "2027-01-01"), enrolled("ivy", "2027-01-01"))
    (his, hers) =
      (gus.enroll(birth_of("Kit", "2001-06-10")), ivy.enroll(birth_of("Kit", "2001-06-10")))

    skip_to("2027-06-20")
    expect gus.plans_of(1) == ["2027-01-01 2027-06-09 {basic_id}"]

    expect correct_member(hers.int_at("member_id"), "Kitt", "2001-09-10").body == nothing_lapsed
    for (parent, name) in [(gus, "Kit"), (ivy, "Kitt")] {
      family = parent.get("")
      expect family.text_at("members.1.name") == name
      expect family.text_at("members.1.born_on") == "2001-09-10"
      expect family.text_at("events.1.occurred_on") == "2001-09-10"
    }

    expect gus.plans_of(1) == ["2027-01-01 2027-09-09 {basic_id}"]
    expect spans(ivy.get("/coverage"), "periods", "tier") == ["2027-01-01 null employee_only"]
    expect gus.entries() == ["occurred_on 2001-06-10 2001-09-10", "born_on 2001-06-10 2001-09-10"]
    expect ivy.entries() == gus.entries() + ["name Kit Kitt"]

    listed = gus.get("/corrections")
    expect listed.int_at("items.0.event_id") == his.int_at("id")
    expect listed.int_at("items.1.member_id") == his.int_at("member_id")
    expect not listed.body.contains(`"reason"`) and not listed.body.contains(`"by"`)
    expect gus.client.get("{ivy.path}/corrections").status() == 404
  })
}

test "a birth date lapses and restores changes in every family, which are listed by id" {
  with_plans(() => {
    parents = [enrolled("ann"), enrolled("bo", plan_id: gold_id)]
    births = parents.map(parent => parent.take_in(birth_of("Kit", "2027-02-01")))
    for at in [1, 0, 1] {
      _ = parents[at].add(births[at].int_at("member_id"), births[at].int_at("id"))
    }

    kit = births[0].int_at("member_id")
    expect correct_member(kit, born_on: "2026-12-30").body == `{"lapsed":[3,4,5],"restored":[]}`
    expect covering_a_child(parents) == []
    expect correct_member(kit, born_on: "2026-12-29").body == nothing_lapsed
    expect correct_member(kit, born_on: "2026-12-31").body == `{"lapsed":[],"restored":[3,4,5]}`
    expect covering_a_child(parents) == ["ann"]
  })
}

test "a birth date that doesn't fit one family is refused in all, by the first fault in any" {
  with_plans(() => {
    (ann, bo) = (enrolled("ann"), enrolled("bo", plan_id: gold_id))
    kit = ann.take_in(birth_of("Kit", kits_birthday)).int_at("member_id")
    _ = [ann.report_leaving("death", "2027-01-20", kit), bo.enroll(adoption_of("Kit"))]
    before = ann.all_shown() + bo.all_shown()
    expect outcome(correct_member(kit, "Kitt", "2027-01-21")) == "409 not_joined"
    expect outcome(correct_member(kit, "Kitt", "2027-02-02")) == "400 wrong_birth_date"
    expect outcome(correct_member(kit, "Kitt", "2027-03-02")) == "400 in_the_future"
    expect ann.all_shown() + bo.all_shown() == before

    // An adoption keeps its own date.
    expect outcome(correct_member(kit, born_on: "2027-01-20")) == "200"
    expect bo.entries() == ["born_on {kits_birthday} 2027-01-20"]
  })
}

test "a member with no key has their birth date corrected by itself" {
  with_server(() => {
    ann = hire("ann")
    twins = ["Kit", "Kat"].map(name => ann.report_joining(birth_of(name, "2027-02-01")))
    _ = correct_member(twins[0].int_at("member_id"), born_on: "2027-02-02")
    expect ann.entries() == ["occurred_on 2027-02-01 2027-02-02", "born_on 2027-02-01 2027-02-02"]
    expect ann.get("").text_at("members.2.born_on") == "2027-02-01"
  })
}

test "the database refuses a new date that has no entry of its own, and a second birth date" {
  with_server(() => {
    kit = hire("ann").take_in(birth_of("Kit", "2027-02-01"))
    for on in ["2027-02-02", "2027-02-01"] {
      expect correct_member(kit.int_at("member_id"), born_on: on).status() == 200
    }

    expect send_sql(["update event set occurred_on = '2027-02-02' where id = 2"])
      .contains("status_or_has_entry")
    expect send_sql(["update member set born_on = '2027-02-02' where id = 2"])
      .contains("new_birth_date_has_entry")
    expect send_sql(["update member set person_key = 'KIT'"]).contains("person_has_one_birth_date")
  })
}

// ## Correcting an event

test "a birth that's corrected after its deadline keeps the baby covered" {
  with_plans("2027-01-01", () => {
    ann = enrolled("ann", "2027-01-01")

    skip_to("2027-03-20")
    birth = ann.enroll(birth_of("Kit", "2027-03-11"))
    expect run_payroll("2027-03").int_at("deducted_cents") == 16_774

    skip_to("2027-05-20")
    for _ in 0..2 {
      expect correct_event(birth.int_at("id"), "2027-03-10").body == nothing_lapsed
      expect ann.entries() == ["occurred_on 2027-03-11 2027-03-10", "born_on 2027-03-11 2027-03-10"]
    }

    expect ann.get("").json_at("events.1") == birth.body.replace("2027-03-11", "2027-03-10")
    expect ann.get("").text_at("members.1.born_on") == "2027-03-10"
    expect ann.plans_of(1) == ["2027-03-10 2053-03-09 {basic_id}"]
    expect ann.pending_adjustments() == ["2027-03 medical 323"]

    _ = run_payroll("2027-04")
    expect lines_of("2027-04") == ["2027-03 adjustment 323", "2027-04 deduction 20000"]
  })
}

test "a change follows a corrected hire, lapses once it's late, and counts again once it isn't" {
  with_plans("2027-04-25", () => {
    bo = hire("bo", "2027-04-01")
    chosen = bo.choose(basic_id, bo.hire_event_id)
    expect run_payroll("2027-04").int_at("deducted_cents") == 10_000

    skip_to("2027-06-10")
    expect correct_event(bo.hire_event_id, "2027-04-08").body == nothing_lapsed
    expect bo.plans_of() == ["2027-04-08 null {basic_id}"]
      and bo.pending_adjustments() == ["2027-04 medical -2333"]

    expect correct_event(bo.hire_event_id, "2027-03-26").body == nothing_lapsed
    expect bo.plans_of() == ["2027-03-26 null {basic_id}"]
      and bo.pending_adjustments() == ["2027-03 medical 1935"]

    expect correct_event(bo.hire_event_id, "2027-03-25").body == `{"lapsed":[1],"restored":[]}`
    expect bo.get("/changes").json_at("changes.0.lapsed") == "true"
    expect bo.plans_of() == [] and bo.pending_adjustments() == ["2027-04 medical -10000"]

    expect correct_event(bo.hire_event_id, "2027-04-01").body == `{"lapsed":[],"restored":[1]}`
    expect bo.get("/changes").json_at("changes.0") == chosen.body
    expect bo.plans_of() == ["2027-04-01 null {basic_id}"] and bo.pending_adjustments() == []
    expect bo.entries().size == 4
  })
}

test "the deadline for a new change goes by the corrected date" {
  with_plans("2027-01-01", () => {
    cy = enrolled("cy", "2027-01-01")

    skip_to("2027-06-05")
    marriage = cy.take_in(marriage_to("Al", "2027-05-01"))
    (id, spouse) = (marriage.int_at("id"), marriage.int_at("member_id"))
    expect outcome(cy.add(spouse, id)) == "409 not_timely"

    _ = correct_event(id, "2027-05-10")
    expect outcome(cy.add(spouse, id)) == "201"
    expect cy.plans_of(1) == ["2027-05-10 null {basic_id}"]
  })
}

test "whether a change gives way to the window's goes by the corrected date" {
  with_plans("2027-11-10", () => {
    fay = hire("fay", "2020-01-01")
    _ = fay.waive(none)

    skip_to("2027-11-12")
    loss = verify(fay.report("lost_other_coverage", "2027-11-11")).int_at("id")
    _ = fay.choose(basic_id, loss)
    expect fay.plans_of() == ["2027-11-11 null {basic_id}"]

    _ = correct_event(loss, "2027-11-09")
    expect fay.plans_of() == ["2027-11-09 2027-12-31 {basic_id}"]
  })
}

test "a correction that's refused changes nothing, and adds no entry" {
  with_plans("2027-01-01", () => {
    ed = enrolled("ed", "2027-01-01")

    skip_to("2027-06-01")
    first = ed.take_in(marriage_to("Al", "2020-01-01"))
    divorce = verify(ed.report_leaving("divorce", "2027-03-01", first.int_at("member_id")))
    second = ed.take_in(marriage_to("Bea", "2027-04-01"))
    before = ed.all_shown()

    expect outcome(correct_event(divorce.int_at("id"), "2027-04-01")) == "409 two_spouses"
    expect outcome(correct_event(divorce.int_at("id"), "2019-12-31")) == "409 not_joined"
    expect outcome(correct_event(first.int_at("id"), "2027-03-02")) == "409 not_joined"
    expect outcome(correct_event(second.int_at("id"), "2027-06-02")) == "400 in_the_future"
    expect outcome(correct_member(second.int_at("member_id"), "Bee", "2027-04-02"))
      == "400 wrong_birth_date"
    expect ed.all_shown() == before and ed.entries() == []
  })
}

test "a correction can't list one person twice in a family" {
  with_plans(() => {
    ann = enrolled("ann")
    marriage = ann.take_in(Joining { ..marriage_to("Kit", "2026-06-01"), born_on: kits_birthday })
    _ = verify(ann.report_leaving("divorce", "2027-01-31", marriage.int_at("member_id")))
    expect outcome(correct_event(ann.enroll(adoption_of("Kit")).int_at("id"), "2027-01-31"))
      == "409 listed_twice"
  })
}

test "a corrected death adjusts the charges of the family that takes the survivor" {
  with_plans("2027-01-01", () => {
    (hal, jo) = (enrolled("hal", "2027-01-01"), enrolled("jo", "2027-01-01"))
    for parent in [hal, jo] { _ = parent.enroll(birth_of("Lee", "2020-02-02")) }

    skip_to("2027-06-25")
    _ = run_payroll("2027-06")
    expect lines_of("2027-06").filter(line => line.starts_with("2027-06"))
      == ["2027-06 deduction 20000", "2027-06 deduction 10000"]

    death = verify(hal.by_admin().report_leaving("death", "2027-06-10", hal.member_id))
    expect correct_event(death.int_at("id"), "2027-06-20").body == nothing_lapsed
    expect hal.plans_of() == ["2027-01-01 2027-06-20 {basic_id}"]
    expect jo.plans_of(1) == ["2027-06-21 2046-02-01 {basic_id}"]
    expect hal.pending_adjustments() == ["2027-06 medical -6667"]
      and jo.pending_adjustments() == ["2027-06 medical 3333"]
    expect jo.entries() == []
  })
}

test "a change that was made before its event's corrected date still counts" {
  with_plans("2027-01-01", () => {
    di = enrolled("di", "2027-01-01")

    skip_to("2027-07-01")
    marriage = di.enroll(marriage_to("Al", "2027-07-01"))

    skip_to("2027-08-10")
    expect correct_event(marriage.int_at("id"), "2027-07-04").body == nothing_lapsed
    listed = di.get("/changes")
    expect listed.text_at("changes.1.made_on") == "2027-07-01"
    expect listed.text_at("changes.1.starts_on") == "2027-07-04"
    expect listed.json_at("changes.1.lapsed") == "false"
    expect di.plans_of(1) == ["2027-07-04 null {basic_id}"]
    expect run_payroll("2027-07").int_at("deducted_cents") == 23_548
  })
}

test "an event that's pending or rejected can be corrected, and stays so" {
  with_plans(() => {
    ann = enrolled("ann")
    var loss = ann.report("lost_other_coverage", "2027-02-20")
    _ = ann.choose(basic_id, loss.int_at("id"))
    if each(false, true) { loss = reject(loss) }

    expect correct_event(loss.int_at("id"), "2027-01-20").body == `{"lapsed":[2],"restored":[]}`
    expect ann.get("").json_at("events.1") == loss.body.replace("2027-02-20", "2027-01-20")
  })
}

test "no correction made while an event is rejected leaves a divorced spouse covered" {
  with_plans(() => {
    ann = enrolled("ann")
    marriage = ann.enroll(marriage_to("Cy"))
    divorce = verify(ann.report_leaving("divorce", "2027-02-10", marriage.int_at("member_id")))
    (doubted, key): (Reply, Text?) = if each(true, false) {
      (copy marriage, "CY")
    } else {
      (copy divorce, none)
    }

    _ = reject(doubted)
    expect outcome(correct_event(marriage.int_at("id"), "2027-02-11")) == "200"
    expect outcome(verify(doubted, key)) == "409 not_joined"

    _ = correct_event(marriage.int_at("id"), "2027-02-10")
    expect outcome(verify(doubted, key)) == "200" and ann.tier_on("2027-02-11") == "employee_only"

    // A joining that's merely rejected doesn't stop a leaving from being verified.
    _ = [reject(marriage), reject(divorce)]
    expect outcome(verify(divorce)) == "200"
  })
}

test "what was saved before there were corrections can be corrected" {
  earlier_steps = database.Migrations.steps[..22]
  test_db.run(
    main,
    earlier_steps,
    settings: [admin_setting],
    inserts: [
      "insert into account values (2, 'Ann', 'employee')",
      "insert into member values (1, 2, 'employee', 'Ann', '1980-01-01', 'ANN')",
      "insert into event values (1, 2, 'hire', 1, '2020-03-01', '2020-03-01', 'verified')",
      "insert into plan values (1, 'Basic', 'medical', 1, 2, 3, 4)",
      """
        insert into benefit_change
        values (1, 2, 'choose_plan', 'medical', 1, null, 1, null, '2020-03-05', '2020-03-01')
        """,
    ],
    () => {
      expect correct_event(1, "2020-02-29").body == nothing_lapsed
      expect correct_member(1, "Anne", "1980-01-02").body == nothing_lapsed
      expect spans(admin().get("/employees/2/coverage"), "periods", "plan_id")
        == ["2020-02-29 null 1"]
    },
  )
}

// ## Corrections that race

test "when two birth dates are given at once by two families, both end with the same one" {
  with_plans(() => {
    (ann, bo) = (enrolled("ann"), enrolled("bo", plan_id: gold_id))
    kits = [ann, bo].map(parent => parent.enroll(adoption_of("Kit")).int_at("member_id"))
    dates = ["2005-05-06", "2005-05-07"]
    expect tasks.map_index(2, i => correct_member(kits[i], born_on: dates[i]).status())
      == [200, 200]

    last = ann.get("").text_at("members.1.born_on")
    first = if last == dates[0] { dates[1] } else { dates[0] }
    expect bo.get("").text_at("members.1.born_on") == last
    for parent in [ann, bo] {
      expect parent.entries() == ["born_on {kits_birthday} {first}", "born_on {first} {last}"]
    }
  })
}

test "a member who gets their key as its birth date is corrected is corrected too, or refused" {
  with_plans(() => {
    (ann, bo) = (enrolled("ann"), enrolled("bo", plan_id: gold_id))
    kit = ann.enroll(adoption_of("Kit")).int_at("member_id")
    adoption = bo.report_joining(adoption_of("Kit"))
    (verified, corrected) = tasks.all(
      () => outcome(verify(adoption, "KIT")),
      () => outcome(correct_member(kit, born_on: "2005-05-06")),
    )

    expect corrected == "200"
    born_on = bo.get("").text_at("members.1.born_on")
    expect verified == if born_on == "2005-05-06" { "200" } else { "409 other_person" }
  })
}

test "a change that's made as a correction makes it late is refused, or listed as lapsed" {
  with_plans(() => {
    ann = hire("ann")
    (chosen, corrected) = tasks.all(
      () => outcome(ann.choose(basic_id, ann.hire_event_id)),
      () => correct_event(ann.hire_event_id, "2027-01-01").json_at("lapsed"),
    )

    expect chosen == if corrected == "[1]" { "201" } else { "409 not_timely" }
    expect ann.plans_of() == []
  })
}

test "of two corrections at once that together would overlap two marriages, one is refused" {
  with_server(() => {
    ann = hire("ann")
    first = ann.take_in(marriage_to("Cy"))
    events = [
      verify(ann.report_leaving("divorce", "2020-01-01", first.int_at("member_id"))),
      ann.take_in(marriage_to("Di", "2022-01-01")),
    ]

    outcomes = tasks.map_index(2, i => outcome(correct_event(events[i].int_at("id"), "2021-01-01")))
    expect outcomes.sorted() == ["200", "409 two_spouses"] and ann.entries().size == 1
  })
}

// ## Access

fn set_up_employee(name: Str) -> Customer {
  employee = hire(name, "2027-02-01")
  birth = employee.report_joining(birth_of("{name} junior", "2027-02-15"))
  _ = verify(birth, "{name.upper_ascii()}JR")
  _ = employee.choose(basic_id, employee.hire_event_id)
  _ = employee.add(birth.int_at("member_id"), birth.int_at("id"))
  _ = employee.choose(basic_id, none)
  _ = employee.drop(birth.int_at("member_id"), none)
  for kind in ["medical", "dental", "vision"] { _ = employee.waive(none, kind) }

  for kind in ["gained", "lost"] { _ = employee.report("{kind}_other_coverage", "2027-02-20") }
  _ = employee.report_as_admin("termination", "2027-12-31")
  marriage = employee.report_joining(marriage_to("{name}'s spouse"))
  for kind in ["divorce", "death"] {
    _ = employee.report_leaving(kind, "2027-02-20", marriage.int_at("member_id"))
  }

  _ = employee.get("/coverage/2027-03-01")
  _ = correct_member(birth.int_at("member_id"), name: "{name} the second")

  Customer {
    people: [employee.client],
    staff: [admin()],
    staff_only: [
      "/admins",
      "/accounts/*",
      "/employees",
      "/events/*",
      "/members/*",
      "/payroll-runs/*",
      "POST /plans",
      "PUT /plans/*",
      "POST DELETE /windows/*",
    ],
  }
}

// This finds each route by itself, and fails if one employee can see or change another's data.
test "each route keeps employees apart" {
  set_time_limit(10m)
  access_test.run(
    scene => with_plans(window: in_march, last_run: "2027-02", scene),
    set_up_employee,
    [
      :shared("GET /plans"),
      :shared("GET /windows"),
      :shared_input("POST /employees/:employee_id/changes", "plan_id"),
    ],
  )
}

// The test above runs no payroll once it has employees, so their statements are empty.
test "a statement has only its own employee's lines" {
  with_plans(() => {
    (ann, bo) = (enrolled("ann"), hire("bo"))
    _ = run_payroll("2027-03")
    expect ann.get("/statement").int_at("lines.size") == 2
    expect bo.get("/statement").int_at("lines.size") == 0
    expect bo.client.get("{ann.path}/statement").status() == 404
  })
}

// ## What can't be learned
// Each of the two_worlds tests plays a scene twice, with one thing different, and compares all that
// the outsiders are sent.

fn play(scene: fn()) { with_plans(scene) }

test "no reply depends on the text of a key" {
  set_time_limit(10m)

  // An administrator can tell that a key which they give is taken.
  two_worlds.run(play, except: ["POST /employees", "POST /events/:id/verify"], worlds => {
    (ann, bo) = (enrolled("ann"), enrolled("bo", plan_id: gold_id))
    hal = sign_in("hal", admin().post("/admins", `{"name":"Hal"}`).int_at("id"))
    adoptions = [ann.enroll(adoption_of("Kit")), bo.enroll(adoption_of("Kit"))]
    stranger = ann.report_joining(birth_of("Lee", "2027-02-01"))

    // The keys differ in length and in order.
    _ = worlds.secretly_either(
      owner: admin(),
      outsiders: [ann.client, bo.client, hal],
      () => give_keys(ann, "A1", adoptions, "Z999999"),
      () => give_keys(ann, "Y888888", adoptions, "B2"),
    )

    // That's how the two worlds are told apart, and the rejection makes them alike again.
    _ = [verify(stranger, "A1"), reject(stranger), run_payroll("2027-03")]
    worlds.also_get([
      "{ann.path}/coverage/2027-03-01",
      "{bo.path}/coverage/2027-03-01",
      "/payroll-runs/2027-03/lines",
      "/events?status=verified",
    ])
  })
}

fn give_keys(employee: Employee, own_key: Str, adoptions: [Reply], childs_key: Str) -> Reply {
  for adoption in adoptions { expect verify(adoption, childs_key).status() == 200 }
  admin().post(
    "/events/{employee.hire_event_id}/verify",
    json.object().put("person_key", own_key).finish(),
  )
}

test "a key isn't in a refusal or in the log" {
  with_server(() => {
    since = checkpoint()
    key = "K7734X"
    expect add_employee("Ann", "2027-03-01", key).status() == 201
    bo = hire("bo")
    refusals = [
      add_employee("Cy", "2027-03-01", key),
      add_employee("Cy", "2027-03-01", "{key}-"),
      admin()
        .post("/events/{bo.hire_event_id}/verify", json.object().put("person_key", key).finish()),
      verify(bo.report_joining(birth_of("Kit", "2027-03-01")), key),
    ]

    expect refusals.map(reply => reply.status()) == [409, 400, 409, 409]
    expect not refusals.any(reply => reply.contains(key)) and not since.was_logged(key)
  })
}

// Ann's price has to show that another plan covers Kit, and so on which days it does.
test "a shared child shows when the first family covers them, even ahead of time" {
  with_plans(() => {
    (ann, bo) = (enrolled("ann"), enrolled("bo", plan_id: gold_id))
    _ = [bo.enroll(adoption_of("Kit")), ann.enroll(adoption_of("Kit"))]
    _ = verify(bo.report_as_admin("termination", "2027-06-30"))
    expect spans(ann.get("/coverage"), "periods", "tier") == [
      "2027-02-01 2027-06-30 employee_only",
      "2027-07-01 2031-05-04 employee_and_children",
      "2031-05-05 null employee_only",
    ]
  })
}

// Bo changes his plan and his other members, and then Kit leaves it, in either of two ways. Both
// add as many rows, since ids are counters that all families share.
fn Employee.change_and_let_go(
  self,
  plan_id: Int,
  spouse: Int,
  kit: Int,
  is_dropped: Bool,
) -> Reply {
  hired = @hire_event_id
  _ = @choose(plan_id, hired)
  _ = if is_dropped { @add(spouse, hired) } else { @waive(hired, "dental") }

  elsewhere = verify(@report("gained_other_coverage", "2027-02-20")).int_at("id")
  if is_dropped { @drop(kit, elsewhere) } else { @waive(elsewhere) }
}

test "a shared child shows nothing more about the first family" {
  set_time_limit(10m)
  two_worlds.run(play, worlds => {
    (ann, bo) = (enrolled("ann"), enrolled("bo", plan_id: gold_id))
    kit = bo.enroll(adoption_of("Kit")).int_at("member_id")
    _ = ann.enroll(adoption_of("Kit"))
    spouse = bo.take_in(marriage_to("Di")).int_at("member_id")
    _ = worlds.secretly_either(
      owner: bo.client,
      outsiders: [ann.client],
      () => bo.change_and_let_go(basic_id, spouse, kit, true),
      () => bo.change_and_let_go(gold_id, spouse, kit, false),
    )

    _ = run_payroll("2027-03")
    worlds.also_get(["2027-02-19", "2027-02-20"].map(date => "{ann.path}/coverage/{date}"))
  })
}

test "the family that comes first can't tell whether another covers their child" {
  set_time_limit(10m)
  two_worlds.run(play, worlds => {
    (ann, bo) = (enrolled("ann"), enrolled("bo", plan_id: gold_id))
    _ = ann.enroll(adoption_of("Kit"))
    kit = bo.enroll(adoption_of("Kit")).int_at("member_id")
    _ = worlds.secretly_either(
      owner: bo.client,
      outsiders: [ann.client],
      () => bo.add(kit, bo.hire_event_id),
      () => bo.drop(kit, bo.hire_event_id),
    )

    _ = run_payroll("2027-03")
    worlds.also_get(["{ann.path}/coverage/2027-03-01"])
  })
}

// Either Kit's death is verified, or the event by which Bo adds Kit on the next day.
test "a period's end doesn't show whether the first family took a child or reported their death" {
  set_time_limit(10m)
  two_worlds.run(play, worlds => {
    (ann, bo) = (enrolled("ann"), enrolled("bo", plan_id: gold_id))
    adoption = bo.take_in(adoption_of("Kit"))
    kit = adoption.int_at("member_id")
    _ = ann.enroll(adoption_of("Kit"))
    death = bo.report_leaving("death", "2027-02-19", kit)
    loss = bo.report("lost_other_coverage", "2027-02-20")
    _ = bo.add(kit, loss.int_at("id"))
    _ = worlds.secretly_either(
      owner: admin(),
      outsiders: [ann.client],
      () => verify(death),
      () => verify(loss),
    )

    _ = run_payroll("2027-03")
    expect ann.endings(1) == [ended_by("2027-02-19", "other")]
    worlds.also_get(["{ann.path}/coverage/2027-03-01"])
  })
}

test "a correction shows another family the birth date, and not its route, its reason or a name" {
  set_time_limit(10m)
  two_worlds.run(play, worlds => {
    (ann, bo) = (enrolled("ann"), enrolled("bo", plan_id: gold_id))
    birth = ann.take_in(birth_of("Kit", kits_birthday))
    _ = bo.enroll(adoption_of("Kit"))
    by_event = `{"occurred_on":"2005-05-06","reason":"Ann's papers"}`
    _ = worlds.secretly_either(
      owner: admin(),
      outsiders: [bo.client],
      () => admin().post("/events/{birth.int_at("id")}/correct", by_event),
      () => correct_member(birth.int_at("member_id"), "Kitt", "2005-05-06"),
    )

    _ = run_payroll("2027-03")
    worlds.also_get(["{bo.path}/corrections", "{bo.path}/coverage/2027-03-01"])
  })
}
