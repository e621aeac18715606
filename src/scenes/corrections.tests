// Correcting a name or a date.
import json
import tasks
import server/db { Schema }
import server/scenarios { Reply }
import server/test_db
import ../database
import ../main
import ./helpers/admin {
  admin, correct_event, correct_member, lines_of, outcome, reject, run_payroll, sign_in, verify,
}
import ./helpers/setup {
  admin_setting, basic_id, gold_id, send_sql, skip_to, with_plans, with_server,
}
import ./helpers/staff {
  Joining, adoption_of, birth_of, covering_a_child, enrolled, hire, kits_birthday, marriage_to,
  spans,
}

with scenarios

const nothing_lapsed: Str = `{"lapsed":[],"restored":[]}`

// ## A name

test "a corrected name leaves an entry, whose reason and author only administrators see" {
  with_server(() => {
    (ann, bo) = (hire("ann"), hire("bo"))
    hal = sign_in("hal", admin().post("/admins", `{"name":"Hal"}`).int_at("id"))
    for _ in 0..2 {
      expect hal.post("/members/1/correct", `{"name":"Anne","reason":"Passport"}`).body
        == nothing_lapsed
    }

    expect ann.get("").text_at("members.0.name") == "Anne"
    entry =
      `{"id":1,"member_id":1,"field":"name","from":"ann","to":"Anne","corrected_on":"2027-03-01"`
    expect ann.get("/corrections").json_at("items") == "[{entry}}]"
    expect ann.by_admin().get("/corrections").json_at("items.0")
      == entry + `,"reason":"Passport","by":4}`
    expect bo.entries() == [] and bo.client.get("{ann.path}/corrections").status() == 404

    // Only her own name is the one in the list of employees.
    kit = ann.report_joining(birth_of("Kit", "2027-03-01")).int_at("member_id")
    expect correct_member(kit, name: "Kitt").status() == 200
    expect admin().get("/employees").json_at("items")
      == `[{"id":2,"name":"Anne"},{"id":3,"name":"bo"}]`
  })
}

test "a family's entries come in pages, oldest first" {
  with_server(() => {
    ann = hire("ann")
    for name in ["C", "A", "B"] { _ = correct_member(ann.member_id, name: name) }

    expect ann.entries() == ["name ann C", "name C A", "name A B"]
    first = ann.get("/corrections?limit=2")
    rest = ann.get("/corrections?after={first.text_at("next")}")
    expect first.int_at("items.size") == 2 and rest.int_at("items.size") == 1
    expect rest.text_at("items.0.to") == "B"
  })
}

test "a correction needs an administrator, a value and a reason of 1 to 200 characters" {
  with_server(() => {
    ann = hire("ann")
    (rows, field, value) = each(
      ("members", "name", "Anne"),
      ("members", "born_on", "1980-05-06"),
      ("events", "occurred_on", "2027-03-02"),
    )

    (path, body) = ("/{rows}/1/correct", json.object().put(field, value))
    longest = body.put("reason", "é".repeat(200)).finish()
    expect ann.client.post(path, longest).status() == 403
    expect admin().post("/{rows}/99/correct", longest).status() == 404
    expect admin().post(path, `{"reason":"Typo"}`).status() == 400
    expect admin().post(path, longest.replace(value, "")).status() == 400
    expect admin().post(path, body.finish()).status() == 400
    for size in [0, 201] {
      expect admin().post(path, body.put("reason", "x".repeat(size)).finish()).status() == 400
    }

    expect ann.entries() == [] and admin().post(path, longest).status() == 200
  })
}

test "the database keeps every entry, and refuses a new name that has none of its own" {
  with_server(() => {
    ann = hire("ann")
    expect send_sql(["update member set name = 'Anne'"]).contains("new_name_has_entry")
    for name in ["Anne", "ann"] { _ = correct_member(ann.member_id, name: name) }

    expect send_sql(["update member set name = 'Anne'"]).contains("new_name_has_entry")
    expect send_sql(["update correction set reason = 'None'"]).contains("correction_is_final")
    expect send_sql(["delete from correction"]).contains("correction_is_kept")
  })
}

// ## A birth date

test "a birth date is corrected in every family, and a name only in one" {
  with_plans("2027-01-01", () => {
    (gus, ivy) = (enrolled("gus", "2027-01-01"), enrolled("ivy", "2027-01-01"))
    (his, hers) =
      (gus.enroll(birth_of("Kit", "2001-06-10")), ivy.enroll(birth_of("Kit", "2001-06-10")))

    skip_to("2027-06-20")
    expect gus.plans_of(1) == ["2027-01-01 2027-06-09 {basic_id}"]

    expect correct_member(hers.int_at("member_id"), "Kitt", "2001-09-10").body == nothing_lapsed
    for (parent, name) in [(gus, "Kit"), (ivy, "Kitt")] {
      family = parent.get("")
      expect family.text_at("members.1.name") == name
      expect family.text_at("members.1.born_on") == "2001-09-10"
      expect family.text_at("events.1.occurred_on") == "2001-09-10"
    }

    expect gus.plans_of(1) == ["2027-01-01 2027-09-09 {basic_id}"]
    expect spans(ivy.get("/coverage"), "periods", "tier") == ["2027-01-01 null employee_only"]
    expect gus.entries() == ["occurred_on 2001-06-10 2001-09-10", "born_on 2001-06-10 2001-09-10"]
    expect ivy.entries() == gus.entries() + ["name Kit Kitt"]

    listed = gus.get("/corrections")
    expect listed.int_at("items.0.event_id") == his.int_at("id")
    expect listed.int_at("items.1.member_id") == his.int_at("member_id")
    expect not listed.body.contains(`"reason"`) and not listed.body.contains(`"by"`)
    expect gus.client.get("{ivy.path}/corrections").status() == 404
  })
}

test "a birth date lapses and restores changes in every family, which are listed by id" {
  with_plans(() => {
    parents = [enrolled("ann"), enrolled("bo", plan_id: gold_id)]
    births = parents.map(parent => parent.take_in(birth_of("Kit", "2027-02-01")))
    for at in [1, 0, 1] {
      _ = parents[at].add(births[at].int_at("member_id"), births[at].int_at("id"))
    }

    kit = births[0].int_at("member_id")
    expect correct_member(kit, born_on: "2026-12-30").body == `{"lapsed":[3,4,5],"restored":[]}`
    expect covering_a_child(parents) == []
    expect correct_member(kit, born_on: "2026-12-29").body == nothing_lapsed
    expect correct_member(kit, born_on: "2026-12-31").body == `{"lapsed":[],"restored":[3,4,5]}`
    expect covering_a_child(parents) == ["ann"]
  })
}

test "a birth date lapses and restores another family's plan, though the baby isn't on it" {
  with_plans("2027-01-07", last_run: "2027-01", () => {
    (ida, jo) = (hire("ida", "2020-01-01"), hire("jo", "2020-01-01"))
    births = [ida, jo].map(parent => parent.take_in(birth_of("Kit", "2026-11-08")).int_at("id"))
    expect jo.choose(basic_id, births[1]).int_at("id") == 1 and jo.owed() == 27_667

    expect correct_event(births[0], "2026-11-07").body == `{"lapsed":[1],"restored":[]}`
    expect jo.owed() == 0

    expect correct_event(births[0], "2026-11-08").body == `{"lapsed":[],"restored":[1]}`
    expect jo.owed() == 27_667
  })
}

test "a birth date that doesn't fit one family is refused in all, by the first fault in any" {
  with_plans(() => {
    (ann, bo) = (enrolled("ann"), enrolled("bo", plan_id: gold_id))
    kit = ann.take_in(birth_of("Kit", kits_birthday)).int_at("member_id")
    _ = [ann.report_leaving("death", "2027-01-20", kit), bo.enroll(adoption_of("Kit"))]
    before = ann.all_shown() + bo.all_shown()
    expect outcome(correct_member(kit, "Kitt", "2027-01-21")) == "409 not_joined"
    expect outcome(correct_member(kit, "Kitt", "2027-02-02")) == "400 wrong_birth_date"
    expect outcome(correct_member(kit, "Kitt", "2027-03-02")) == "400 in_the_future"
    expect ann.all_shown() + bo.all_shown() == before

    // An adoption keeps its own date.
    expect outcome(correct_member(kit, born_on: "2027-01-20")) == "200"
    expect bo.entries() == ["born_on {kits_birthday} 2027-01-20"]
  })
}

test "a member with no key has their birth date corrected by itself" {
  with_server(() => {
    ann = hire("ann")
    twins = ["Kit", "Kat"].map(name => ann.report_joining(birth_of(name, "2027-02-01")))
    _ = correct_member(twins[0].int_at("member_id"), born_on: "2027-02-02")
    expect ann.entries() == ["occurred_on 2027-02-01 2027-02-02", "born_on 2027-02-01 2027-02-02"]
    expect ann.get("").text_at("members.2.born_on") == "2027-02-01"
  })
}

test "the database refuses a new date that has no entry of its own, and a second birth date" {
  with_server(() => {
    kit = hire("ann").take_in(birth_of("Kit", "2027-02-01"))
    for on in ["2027-02-02", "2027-02-01"] {
      expect correct_member(kit.int_at("member_id"), born_on: on).status() == 200
    }

    expect send_sql(["update event set occurred_on = '2027-02-02' where id = 2"])
      .contains("status_or_has_entry")
    expect send_sql(["update member set born_on = '2027-02-02' where id = 2"])
      .contains("new_birth_date_has_entry")
    expect send_sql(["update member set person_key = 'KIT'"]).contains("person_has_one_birth_date")
  })
}

// ## An event

test "a birth that's corrected after its deadline keeps the baby covered" {
  with_plans("2027-01-01", () => {
    ann = enrolled("ann", "2027-01-01")

    skip_to("2027-03-20")
    birth = ann.enroll(birth_of("Kit", "2027-03-11"))
    expect run_payroll("2027-03").int_at("deducted_cents") == 16_774

    skip_to("2027-05-20")
    for _ in 0..2 {
      expect correct_event(birth.int_at("id"), "2027-03-10").body == nothing_lapsed
      expect ann.entries() == ["occurred_on 2027-03-11 2027-03-10", "born_on 2027-03-11 2027-03-10"]
    }

    expect ann.get("").json_at("events.1") == birth.body.replace("2027-03-11", "2027-03-10")
    expect ann.get("").text_at("members.1.born_on") == "2027-03-10"
    expect ann.plans_of(1) == ["2027-03-10 2053-03-09 {basic_id}"]
    expect ann.pending_adjustments() == ["2027-03 medical 323"]

    _ = run_payroll("2027-04")
    expect lines_of("2027-04") == ["2027-03 adjustment 323", "2027-04 deduction 20000"]
  })
}

test "a change follows a corrected hire, lapses once it's late, and counts again once it isn't" {
  with_plans("2027-04-25", () => {
    bo = hire("bo", "2027-04-01")
    chosen = bo.choose(basic_id, bo.hire_event_id)
    expect run_payroll("2027-04").int_at("deducted_cents") == 10_000

    skip_to("2027-06-10")
    expect correct_event(bo.hire_event_id, "2027-04-08").body == nothing_lapsed
    expect bo.plans_of() == ["2027-04-08 null {basic_id}"]
      and bo.pending_adjustments() == ["2027-04 medical -2333"]

    expect correct_event(bo.hire_event_id, "2027-03-26").body == nothing_lapsed
    expect bo.plans_of() == ["2027-03-26 null {basic_id}"]
      and bo.pending_adjustments() == ["2027-03 medical 1935"]

    expect correct_event(bo.hire_event_id, "2027-03-25").body == `{"lapsed":[1],"restored":[]}`
    expect bo.get("/changes").json_at("changes.0.lapsed") == "true"
    expect bo.plans_of() == [] and bo.pending_adjustments() == ["2027-04 medical -10000"]

    expect correct_event(bo.hire_event_id, "2027-04-01").body == `{"lapsed":[],"restored":[1]}`
    expect bo.get("/changes").json_at("changes.0") == chosen.body
    expect bo.plans_of() == ["2027-04-01 null {basic_id}"] and bo.pending_adjustments() == []
    expect bo.entries().size == 4
  })
}

test "the deadline for a new change goes by the corrected date" {
  with_plans("2027-01-01", () => {
    cy = enrolled("cy", "2027-01-01")

    skip_to("2027-06-05")
    marriage = cy.take_in(marriage_to("Al", "2027-05-01"))
    (id, spouse) = (marriage.int_at("id"), marriage.int_at("member_id"))
    expect outcome(cy.add(spouse, id)) == "409 not_timely"

    _ = correct_event(id, "2027-05-10")
    expect outcome(cy.add(spouse, id)) == "201"
    expect cy.plans_of(1) == ["2027-05-10 null {basic_id}"]
  })
}

test "whether a change gives way to the window's goes by the corrected date" {
  with_plans("2027-11-10", () => {
    fay = hire("fay", "2020-01-01")
    _ = fay.waive(none)

    skip_to("2027-11-12")
    loss = verify(fay.report("lost_other_coverage", "2027-11-11")).int_at("id")
    _ = fay.choose(basic_id, loss)
    expect fay.plans_of() == ["2027-11-11 null {basic_id}"]

    _ = correct_event(loss, "2027-11-09")
    expect fay.plans_of() == ["2027-11-09 2027-12-31 {basic_id}"]
  })
}

test "a correction that's refused changes nothing, and adds no entry" {
  with_plans("2027-01-01", () => {
    ed = enrolled("ed", "2027-01-01")

    skip_to("2027-06-01")
    first = ed.take_in(marriage_to("Al", "2020-01-01"))
    divorce = verify(ed.report_leaving("divorce", "2027-03-01", first.int_at("member_id")))
    second = ed.take_in(marriage_to("Bea", "2027-04-01"))
    before = ed.all_shown()

    expect outcome(correct_event(divorce.int_at("id"), "2027-04-01")) == "409 two_spouses"
    expect outcome(correct_event(divorce.int_at("id"), "2019-12-31")) == "409 not_joined"
    expect outcome(correct_event(first.int_at("id"), "2027-03-02")) == "409 not_joined"
    expect outcome(correct_event(second.int_at("id"), "2027-06-02")) == "400 in_the_future"
    expect outcome(correct_member(second.int_at("member_id"), "Bee", "2027-04-02"))
      == "400 wrong_birth_date"
    expect ed.all_shown() == before and ed.entries() == []
  })
}

test "a correction can't list one person twice in a family" {
  with_plans(() => {
    ann = enrolled("ann")
    marriage = ann.take_in(Joining { ..marriage_to("Kit", "2026-06-01"), born_on: kits_birthday })
    _ = verify(ann.report_leaving("divorce", "2027-01-31", marriage.int_at("member_id")))
    expect outcome(correct_event(ann.enroll(adoption_of("Kit")).int_at("id"), "2027-01-31"))
      == "409 listed_twice"
  })
}

test "a corrected death adjusts the charges of the family that takes the survivor" {
  with_plans("2027-01-01", () => {
    (hal, jo) = (enrolled("hal", "2027-01-01"), enrolled("jo", "2027-01-01"))
    for parent in [hal, jo] { _ = parent.enroll(birth_of("Lee", "2020-02-02")) }

    skip_to("2027-06-25")
    _ = run_payroll("2027-06")
    expect lines_of("2027-06").filter(line => line.starts_with("2027-06"))
      == ["2027-06 deduction 20000", "2027-06 deduction 10000"]

    death = verify(hal.by_admin().report_leaving("death", "2027-06-10", hal.member_id))
    expect correct_event(death.int_at("id"), "2027-06-20").body == nothing_lapsed
    expect hal.plans_of() == ["2027-01-01 2027-06-20 {basic_id}"]
    expect jo.plans_of(1) == ["2027-06-21 2046-02-01 {basic_id}"]
    expect hal.pending_adjustments() == ["2027-06 medical -6667"]
      and jo.pending_adjustments() == ["2027-06 medical 3333"]
    expect jo.entries() == []
  })
}

test "a change that was made before its event's corrected date still counts" {
  with_plans("2027-01-01", () => {
    di = enrolled("di", "2027-01-01")

    skip_to("2027-07-01")
    marriage = di.enroll(marriage_to("Al", "2027-07-01"))

    skip_to("2027-08-10")
    expect correct_event(marriage.int_at("id"), "2027-07-04").body == nothing_lapsed
    listed = di.get("/changes")
    expect listed.text_at("changes.1.made_on") == "2027-07-01"
    expect listed.text_at("changes.1.starts_on") == "2027-07-04"
    expect listed.json_at("changes.1.lapsed") == "false"
    expect di.plans_of(1) == ["2027-07-04 null {basic_id}"]
    expect run_payroll("2027-07").int_at("deducted_cents") == 23_548
  })
}

test "an event that's pending or rejected can be corrected, and stays so" {
  with_plans(() => {
    ann = enrolled("ann")
    var loss = ann.report("lost_other_coverage", "2027-02-20")
    _ = ann.choose(basic_id, loss.int_at("id"))
    if each(false, true) { loss = reject(loss) }

    expect correct_event(loss.int_at("id"), "2027-01-20").body == `{"lapsed":[2],"restored":[]}`
    expect ann.get("").json_at("events.1") == loss.body.replace("2027-02-20", "2027-01-20")
  })
}

test "no correction made while an event is rejected leaves a divorced spouse covered" {
  with_plans(() => {
    ann = enrolled("ann")
    marriage = ann.enroll(marriage_to("Cy"))
    divorce = verify(ann.report_leaving("divorce", "2027-02-10", marriage.int_at("member_id")))
    (doubted, key): (Reply, Text?) = if each(true, false) {
      (copy marriage, "CY")
    } else {
      (copy divorce, none)
    }

    _ = reject(doubted)
    expect outcome(correct_event(marriage.int_at("id"), "2027-02-11")) == "200"
    expect outcome(verify(doubted, key)) == "409 not_joined"

    _ = correct_event(marriage.int_at("id"), "2027-02-10")
    expect outcome(verify(doubted, key)) == "200" and ann.tier_on("2027-02-11") == "employee_only"

    // A joining that's merely rejected doesn't stop a leaving from being verified.
    _ = [reject(marriage), reject(divorce)]
    expect outcome(verify(divorce)) == "200"
  })
}

test "what was saved before there were corrections can be corrected" {
  earlier_steps = database.Migrations.steps[..22]
  test_db.run(
    main.main,
    earlier_steps,
    settings: [admin_setting],
    inserts: [
      "insert into account values (2, 'Ann', 'employee')",
      "insert into member values (1, 2, 'employee', 'Ann', '1980-01-01', 'ANN')",
      "insert into event values (1, 2, 'hire', 1, '2020-03-01', '2020-03-01', 'verified')",
      "insert into plan values (1, 'Basic', 'medical', 1, 2, 3, 4)",
      """
        insert into benefit_change
        values (1, 2, 'choose_plan', 'medical', 1, null, 1, null, '2020-03-05', '2020-03-01')
        """,
    ],
    () => {
      expect correct_event(1, "2020-02-29").body == nothing_lapsed
      expect correct_member(1, "Anne", "1980-01-02").body == nothing_lapsed
      expect spans(admin().get("/employees/2/coverage"), "periods", "plan_id")
        == ["2020-02-29 null 1"]
    },
  )
}

// ## Corrections that race

test "when two birth dates are given at once by two families, both end with the same one" {
  with_plans(() => {
    (ann, bo) = (enrolled("ann"), enrolled("bo", plan_id: gold_id))
    kits = [ann, bo].map(parent => parent.enroll(adoption_of("Kit")).int_at("member_id"))
    dates = ["2005-05-06", "2005-05-07"]
    expect tasks.map_index(2, i => correct_member(kits[i], born_on: dates[i]).status())
      == [200, 200]

    last = ann.get("").text_at("members.1.born_on")
    first = if last == dates[0] { dates[1] } else { dates[0] }
    expect bo.get("").text_at("members.1.born_on") == last
    for parent in [ann, bo] {
      expect parent.entries() == ["born_on {kits_birthday} {first}", "born_on {first} {last}"]
    }
  })
}

test "a member who gets their key as its birth date is corrected is corrected too, or refused" {
  with_plans(() => {
    (ann, bo) = (enrolled("ann"), enrolled("bo", plan_id: gold_id))
    kit = ann.enroll(adoption_of("Kit")).int_at("member_id")
    adoption = bo.report_joining(adoption_of("Kit"))
    (verified, corrected) = tasks.all(
      () => outcome(verify(adoption, "KIT")),
      () => outcome(correct_member(kit, born_on: "2005-05-06")),
    )

    expect corrected == "200"
    born_on = bo.get("").text_at("members.1.born_on")
    expect verified == if born_on == "2005-05-06" { "200" } else { "409 other_person" }
  })
}

test "a change that's made as a correction makes it late is refused, or listed as lapsed" {
  with_plans(() => {
    ann = hire("ann")
    (chosen, corrected) = tasks.all(
      () => outcome(ann.choose(basic_id, ann.hire_event_id)),
      () => correct_event(ann.hire_event_id, "2027-01-01").json_at("lapsed"),
    )

    expect chosen == if corrected == "[1]" { "201" } else { "409 not_timely" }
    expect ann.plans_of() == []
  })
}

test "of two corrections at once that together would overlap two marriages, one is refused" {
  with_server(() => {
    ann = hire("ann")
    first = ann.take_in(marriage_to("Cy"))
    events = [
      verify(ann.report_leaving("divorce", "2020-01-01", first.int_at("member_id"))),
      ann.take_in(marriage_to("Di", "2022-01-01")),
    ]

    outcomes = tasks.map_index(2, i => outcome(correct_event(events[i].int_at("id"), "2021-01-01")))
    expect outcomes.sorted() == ["200", "409 two_spouses"] and ann.entries().size == 1
  })
}
