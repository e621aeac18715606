// A death, which counts in every family that lists the person.
import tasks
import server/scenarios { Reply }
import ../rules/permission { Action }
import ./helpers/admin {
  add_employee, admin, correct_event, correct_member, lines_of, outcome, reject, run_payroll,
  verify,
}
import ./helpers/setup { basic_id, gold_id, send_sql, skip_to, with_plans }
import ./helpers/staff {
  Employee, adoption_of, birth_of, covering_a_child, enrolled, hire, marriage_to, spans,
}

with scenarios

// ## An employee's death

// `hals_spouse` is Gus's id as a member of Hal's family.
pub data Bereaved { gus: Employee, hal: Employee, ivy: Employee, hals_spouse: Int }

// Hal has enrolled Gus, and Gus and then Ivy have enrolled Kit, so Hal and Ivy share nobody.
// Payroll has run for June, and it's June 20.
pub fn with_gus(scene: fn(Bereaved)) {
  with_plans("2027-01-01", () => {
    [gus, hal, ivy] =
      ["gus", "hal", "ivy"].map(name => enrolled(name, "2027-01-01")) else panic("there are three")
    hals_spouse = hal.enroll(marriage_to("Gus")).int_at("member_id")
    for parent in [gus, ivy] { _ = parent.enroll(birth_of("Kit", "2020-02-02")) }

    skip_to("2027-06-20")
    _ = run_payroll("2027-06")
    expect lines_of("2027-06").filter(line => line.starts_with("2027-06"))
      == ["2027-06 deduction 20000", "2027-06 deduction 10000", "2027-06 deduction 10000"]
    scene(Bereaved { gus, hal, ivy, hals_spouse })
  })
}

pub fn Bereaved.report_death(self, is_by_hal: Bool) -> Reply {
  if is_by_hal {
    @hal.report_leaving("death", "2027-06-10", @hals_spouse)
  } else {
    @gus.by_admin().report_leaving("death", "2027-06-10", @gus.member_id)
  }
}

fn Bereaved.histories(self) -> List<Text> {
  [@gus, @hal, @ivy].map(employee => employee.get("/coverage").body)
}

test "an employee's death ends their plan and moves their child, whichever family reports it" {
  with_gus(all => {
    before = all.histories()
    death = all.report_death(each(true, false))
    expect outcome(death) == "201" and all.histories() == before

    _ = verify(death)
    for member in 0..2 {
      expect all.gus.plans_of(member) == ["2027-01-01 2027-06-10 {basic_id}"]
    }

    expect all.ivy.plans_of(1) == ["2027-06-11 2046-02-01 {basic_id}"]
    expect spans(all.hal.get("/coverage"), "periods", "tier") == ["2027-01-01 null employee_only"]
    expect all.gus.pending_adjustments() == ["2027-06 medical -13333"]
    expect all.hal.pending_adjustments() == []
    expect all.ivy.pending_adjustments() == ["2027-06 medical 6667"]

    skip_to("2027-11-10")
    expect outcome(all.gus.by_admin().choose(gold_id, none)) == "409 not_employed"

    _ = reject(death)
    expect all.histories() == before
    for employee in [all.gus, all.hal, all.ivy] { expect employee.pending_adjustments() == [] }
    expect outcome(all.gus.choose(gold_id, none)) == "201"
  })
}

test "no hire on the day of an employee's death, or after it, resumes anything" {
  with_gus(all => {
    _ = verify(all.report_death(each(true, false)))
    ended = all.histories()
    _ = verify(all.gus.report_as_admin("hire", "2027-06-10"))
    rehire = all.gus.report_as_admin("hire", "2027-06-11")
    expect outcome(all.gus.choose(gold_id, rehire.int_at("id"))) == "409 not_employed"
    expect verify(rehire).status() == 200 and all.histories() == ended

    // He was still employed on the day itself.
    loss = all.gus.by_admin().report("lost_other_coverage", "2027-06-10")
    expect outcome(all.gus.by_admin().choose(gold_id, loss.int_at("id"))) == "201"

    skip_to("2027-07-01")
    _ = run_payroll("2027-07")
    expect lines_of("2027-07") == [
      "2027-06 adjustment -13333",
      "2027-07 deduction 10000",
      "2027-06 adjustment 6667",
      "2027-07 deduction 20000",
    ]
  })
}

test "another family's report of a death counts only while its marriage is verified" {
  with_plans("2027-01-07", last_run: "2027-01", () => {
    (ed, flo) = (enrolled("ed", "2026-12-18"), hire("flo", "2026-12-18"))
    marriage = flo.take_in(marriage_to("Ed"))
    _ = verify(flo.report_leaving("death", "2027-01-05", marriage.int_at("member_id")))
    expect ed.owed() == 6129

    expect outcome(reject(marriage)) == "200"
    expect ed.plans_of() == ["2026-12-18 null {basic_id}"] and ed.owed() == 14_516
    expect outcome(verify(marriage, "ED")) == "200" and ed.owed() == 6129
  })
}

test "only an administrator reports an employee's death, by the rules for any death" {
  with_plans(() => {
    ann = enrolled("ann")
    (office, id) = (ann.by_admin(), ann.member_id)
    expect outcome(ann.report_leaving("death", "2027-03-01", id)) == "403"
    expect outcome(office.report_leaving("death", "2027-03-02", id)) == "400 in_the_future"
    expect outcome(office.report_leaving("death", "2027-01-31", id)) == "409 not_joined"

    death = office.report_leaving("death", "2027-03-01", id)
    expect death.text_at("status") == "pending"
    for action in Action.all {
      expect outcome(office.change_any(action, id, death.int_at("id"))) == "409 not_permitted"
    }
  })
}

// ## A spouse's or a child's death

test "a child's death doesn't pass them to the other parent's plan" {
  with_plans(() => {
    (ann, bo) = (enrolled("ann"), enrolled("bo", plan_id: gold_id))
    kit = ann.enroll(adoption_of("Kit")).int_at("member_id")
    _ = bo.enroll(adoption_of("Kit"))
    death = ann.report_leaving("death", "2027-02-14", kit)
    expect covering_a_child([ann, bo], "2027-02-15") == ["ann"]
    _ = verify(death)
    expect covering_a_child([ann, bo], "2027-02-14") == ["ann"]
    expect covering_a_child([ann, bo], "2027-02-15") == []

    _ = run_payroll("2027-02")
    expect lines_of("2027-02") == ["2027-02 deduction 15000", "2027-02 deduction 10000"]
    _ = reject(death)
    expect covering_a_child([ann, bo], "2027-02-15") == ["ann"]
  })
}

test "a spouse's death ends their coverage even if it names their earlier marriage" {
  with_plans(() => {
    ann = enrolled("ann")
    first = ann.take_in(marriage_to("Cy"))
    _ = verify(ann.report_leaving("divorce", "2015-06-01", first.int_at("member_id")))
    _ = ann.enroll(marriage_to("Cy", "2020-06-01"))

    _ = verify(ann.report_leaving("death", "2027-02-14", first.int_at("member_id")))
    expect ann.tier_on("2027-02-14") == "employee_and_spouse"
    expect ann.tier_on("2027-02-15") == "employee_only"
  })
}

test "a child can't be added after their death, whichever family reported it" {
  with_plans("2027-01-07", () => {
    parents = ["ida", "jo"].map(name => enrolled(name, "2026-12-18"))
    births = parents.map(parent => { parent.take_in(birth_of("Kit", "2015-01-01")) })

    death = verify(parents[0].report_leaving("death", "2020-01-01", births[0].int_at("member_id")))
    for at, parent in parents {
      added = parent.add(births[at].int_at("member_id"), parent.hire_event_id)
      expect outcome(added) == "409 not_eligible"
    }

    _ = correct_event(death.int_at("id"), "2026-12-18")
    jo = copy parents[1]
    expect outcome(jo.add(births[1].int_at("member_id"), jo.hire_event_id)) == "201"
    expect jo.plans_of(1) == ["2026-12-18 2026-12-18 {basic_id}"]
  })
}

test "a death that names an earlier marriage ends the later one too" {
  with_plans("2027-01-07", () => {
    kim = enrolled("kim", "2026-12-18")
    first = kim.take_in(marriage_to("Sam"))
    _ = verify(kim.report_leaving("divorce", "2012-06-01", first.int_at("member_id")))
    second = kim.take_in(marriage_to("Sam", "2014-06-01"))
    death = verify(kim.report_leaving("death", "2020-01-01", first.int_at("member_id")))

    expect outcome(kim.add(second.int_at("member_id"), kim.hire_event_id)) == "409 not_eligible"
    expect outcome(kim.take_in(marriage_to("Al", "2020-01-01"))) == "409 two_spouses"
    expect outcome(kim.take_in(marriage_to("Al", "2027-01-07"))) == "200"
    expect outcome(reject(death)) == "409 two_spouses"
  })
}

test "a death ends a marriage only in the family that records it" {
  with_plans("2027-01-07", () => {
    (gus, hal) = (hire("gus", "2015-01-01"), hire("hal", "2015-01-01"))
    marriage = hal.take_in(marriage_to("Gus"))
    _ = verify(gus.by_admin().report_leaving("death", "2020-01-01", gus.member_id))
    expect outcome(hal.take_in(marriage_to("Al", "2027-01-07"))) == "409 two_spouses"

    _ = verify(hal.report_leaving("death", "2020-01-01", marriage.int_at("member_id")))
    expect outcome(hal.take_in(marriage_to("Al", "2027-01-07"))) == "200"
  })
}

// ## A death before a joining

// Whether that's refused for a date, and sends the administrator to this employee's family alone.
fn Employee.is_blamed_by(self, reply: Reply) -> Bool {
  outcome(reply) == "409 not_joined"
    and reply.text_at("error").words().filter_map(word => word.trim_suffix(".").to_int()) == [@id]
}

test "no correction puts another family's report of a death before a hire" {
  with_plans("2027-01-07", last_run: "2027-01", () => {
    (gus, hal) = (enrolled("gus", "2026-12-18"), hire("hal", "2020-01-01"))
    marriage = hal.take_in(marriage_to("Gus"))
    death =
      verify(hal.report_leaving("death", "2027-01-05", marriage.int_at("member_id"))).int_at("id")
    expect gus.is_blamed_by(correct_event(death, "2026-01-05"))
    expect hal.is_blamed_by(correct_event(gus.hire_event_id, "2027-01-06"))
    expect gus.owed() == 6129 and gus.entries() + hal.entries() == []
    expect outcome(correct_event(death, "2026-12-18")) == "200" and gus.owed() == 323
  })
}

test "a death before another family's hire can be reported, and not verified" {
  with_plans("2027-01-07", last_run: "2027-01", () => {
    (gus, hal) = (enrolled("gus", "2026-12-18"), hire("hal", "2020-01-01"))
    marriage = hal.take_in(marriage_to("Gus"))
    death = hal.report_leaving("death", "2026-01-05", marriage.int_at("member_id"))
    expect outcome(death) == "201" and gus.is_blamed_by(verify(death))
    expect hal.get("").text_at("events.2.status") == "pending" and gus.owed() == 14_516
  })
}

test "a death before a first day is verified only once the hire is corrected, even if it's rejected" {
  with_plans("2027-01-07", () => {
    (lee, max) = (hire("lee", "2027-02-01"), hire("max", "2026-12-18"))
    spouse = max.take_in(marriage_to("Lee")).int_at("member_id")
    death = max.report_leaving("death", "2027-01-05", spouse)
    expect lee.is_blamed_by(verify(death))

    expect outcome(admin().post("/events/{lee.hire_event_id}/reject", "")) == "200"
    expect lee.is_blamed_by(verify(death))

    expect outcome(correct_event(lee.hire_event_id, "2027-01-05")) == "200"
    expect outcome(verify(death)) == "200"
  })
}

test "nobody is hired, joins or is given a key after that person's verified death" {
  with_plans("2027-01-07", () => {
    (hal, ivy) = (hire("hal", "2020-01-01"), hire("ivy", "2026-12-18"))
    marriage = hal.take_in(marriage_to("Gus"))
    _ = verify(hal.report_leaving("death", "2026-01-05", marriage.int_at("member_id")))
    expect hal.is_blamed_by(add_employee("Gus", "2026-01-06", "GUS"))
    expect hal.is_blamed_by(ivy.take_in(marriage_to("Gus", "2026-01-06")))
    expect hal.is_blamed_by(hal.take_in(marriage_to("Gus", "2026-01-06")))
    ivys_hire = "/events/{ivy.hire_event_id}/verify"
    expect hal.is_blamed_by(admin().post(ivys_hire, `{"person_key":"GUS"}`))

    // Nor can the death be moved to someone who joined later.
    expect ivy.is_blamed_by(verify(marriage, "IVY"))
    expect admin().get("/employees").int_at("items.size") == 2
    expect outcome(add_employee("Gus", "2026-01-05", "GUS")) == "201"
  })
}

test "a birth date isn't corrected to after the death that another family reported" {
  with_plans("2027-01-07", () => {
    (ida, jo) = (hire("ida"), hire("jo"))
    births = [ida, jo].map(parent => parent.take_in(birth_of("Kit", "2015-01-01")))
    _ = verify(ida.report_leaving("death", "2020-01-01", births[0].int_at("member_id")))
    expect ida.is_blamed_by(correct_event(births[1].int_at("id"), "2020-01-02"))
    expect jo.is_blamed_by(correct_member(births[0].int_at("member_id"), born_on: "2020-01-02"))
  })
}

test "a death that's on record before a hire stops only what moves or verifies one of them" {
  with_plans("2027-01-07", last_run: "2027-01", () => {
    (gus, hal, ivy) = (enrolled("gus", "2026-12-18"), hire("hal"), hire("ivy"))
    marriage = hal.take_in(marriage_to("Gus"))
    death = hal.report_leaving("death", "2026-01-05", marriage.int_at("member_id"))
    id = death.int_at("id")
    expect send_sql(["update event set status = 'verified' where id = {id}"]) == "saved"

    expect gus.is_blamed_by(verify(death)) and gus.is_blamed_by(correct_event(id, "2026-01-06"))
    expect hal.is_blamed_by(admin().post("/events/{gus.hire_event_id}/verify", "\{}"))
    expect hal.is_blamed_by(correct_event(gus.hire_event_id, "2026-12-17"))

    others = [
      correct_event(id, "2026-01-05"),
      correct_event(marriage.int_at("id"), "2011-06-01"),
      correct_member(gus.member_id, born_on: "1980-05-06"),
      correct_member(gus.member_id, born_on: "1980-05-05"),
      verify(marriage, "GUS"),
      verify(gus.report("lost_other_coverage", "2027-01-01")),
      verify(gus.report_as_admin("termination", "2027-01-31")),
      ivy.take_in(marriage_to("Gus", "2026-01-05")),
      correct_event(id, "2027-01-05"),
    ]

    for reply in others { expect outcome(reply) == "200" }
    expect gus.owed() == 6129
  })
}

test "when a death is verified as that person is hired for a later day, one is refused" {
  with_plans("2027-01-07", () => {
    hal = hire("hal")
    marriage = hal.take_in(marriage_to("Gus"))
    death = hal.report_leaving("death", "2026-01-05", marriage.int_at("member_id"))
    outcomes = tasks.all(
      () => outcome(verify(death)),
      () => outcome(add_employee("Gus", "2026-12-18", "GUS")),
    )

    expect outcomes is ("200", "409 not_joined") | ("409 not_joined", "201")
  })
}
