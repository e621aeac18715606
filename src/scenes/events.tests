// Reporting an event, and verifying or rejecting it.
import json
import tasks
import server/scenarios
import ./helpers/admin { add_employee, admin, outcome, reject, verify }
import ./helpers/setup { with_plans, with_server }
import ./helpers/staff { Joining, adoption_of, birth_of, event, hire, marriage_to }

with scenarios

// ## Reporting

test "a reported event is pending, and lists whoever joins by it" {
  with_server(() => {
    ann = hire("ann")
    birth = ann.report_joining(birth_of("Kit", "2027-03-01"))
    expect birth.status() == 201 and birth.text_at("status") == "pending"
    expect birth.text_at("reported_on") == "2027-03-01"

    family = ann.get("")
    expect family.int_at("members.1.id") == birth.int_at("member_id")
    expect family.text_at("members.1.relation") == "child"
    expect ann.report("lost_other_coverage", "2027-02-01").int_at("member_id") == ann.member_id
  })
}

test "a report that can't be true is refused" {
  with_server(() => {
    (ann, bo) = (hire("ann"), hire("bo"))
    kit = ann.report_joining(birth_of("Kit", "2027-02-01")).int_at("member_id")

    expect outcome(ann.report("lost_other_coverage", "2027-03-02")) == "400 in_the_future"
    expect outcome(ann.report_joining(Joining {
      ..birth_of("Lee", "2027-02-01"),
      born_on: "2020-01-01",
    })) == "400 wrong_birth_date"

    expect outcome(ann.report_joining(adoption_of("Lee", "2020-01-01", "2020-01-02")))
      == "400 wrong_birth_date"
    expect outcome(ann.report_leaving("divorce", "2027-03-01", kit)) == "400 wrong_member"
    expect outcome(ann.report_leaving("divorce", "2027-03-01", ann.member_id)) == "400 wrong_member"
    expect outcome(ann.report_leaving("death", "2027-01-31", kit)) == "409 not_joined"
    expect bo.report_leaving("death", "2027-03-01", kit).status() == 404
    expect ann.report("marriage", "2027-03-01").status() == 400
    expect ann.report("divorce", "2027-03-01").status() == 400
    expect ann.report_leaving("lost_other_coverage", "2027-03-01", kit).status() == 400
    expect ann.get("").int_at("members.size") == 2 and ann.get("").int_at("events.size") == 2
  })
}

test "a report can't give both a new member and one who is listed" {
  with_plans("2027-01-07", () => {
    ann = hire("ann", "2026-12-18")
    spouse = ann.take_in(marriage_to("Cy")).int_at("member_id")
    before = ann.get("").body

    newcomer = json.object().put("name", "Di").put("born_on", "1982-01-01")
    body = event(each("marriage", "divorce"), "2027-01-07").object("new_member", newcomer)
    expect ann.client.post("{ann.path}/events", body.put("member_id", spouse).finish()).status()
      == 400
    expect ann.get("").body == before
  })
}

test "only an administrator reports a hire or a termination, which may lie ahead" {
  with_server(() => {
    ann = hire("ann")
    expect ann.report("hire", "2027-03-01").status() == 403
    expect ann.report("termination", "2027-03-01").status() == 403
    expect ann.report_as_admin("termination", "2027-06-30").status() == 201
    expect outcome(ann.report_as_admin("termination", "2027-02-28")) == "409 not_joined"
  })
}

// The clock starts at 09:00 UTC, which is the evening before in Honolulu.
test "today is the day in the employer's time zone" {
  with_server(["TIME_ZONE=Pacific/Honolulu"], () => {
    ann = hire("ann")
    expect outcome(ann.report("lost_other_coverage", "2027-03-01")) == "400 in_the_future"
    expect ann.report("lost_other_coverage", "2027-02-28").text_at("reported_on") == "2027-02-28"
  })
}

// ## Deciding

test "only an administrator decides an event, and can change their mind" {
  with_server(() => {
    ann = hire("ann")
    birth = ann.report_joining(birth_of("Kit", "2027-03-01"))
    id = birth.int_at("id")
    expect admin().get("/events").int_at("items.0.event.id") == id
    expect ann.client.post("/events/{id}/verify", `{"person_key":"KIT"}`).status() == 403
    expect ann.client.post("/events/{id}/reject", "").status() == 403

    expect verify(birth).status() == 400
    expect outcome(verify(birth, "ANN")) == "409 other_person"
    expect verify(birth, "KIT").text_at("status") == "verified"
    expect outcome(add_employee("Bo", "2027-03-01", "KIT")) == "409 other_person"
    expect admin().get("/events").int_at("items.size") == 0

    expect reject(birth).text_at("status") == "rejected"
    expect ann.get("").text_at("events.1.status") == "rejected"
    expect admin().get("/events?status=rejected").int_at("items.0.employee_id") == ann.id
    expect add_employee("Bo", "2027-03-01", "KIT").status() == 201
  })
}

test "an event by which nobody joins isn't verified with a key" {
  with_plans("2027-01-07", () => {
    ann = hire("ann", "2026-12-18")
    expect verify(ann.report("lost_other_coverage", "2027-01-07"), "ANN").status() == 400
    expect ann.get("").text_at("events.1.status") == "pending"
  })
}

test "no decision leaves an employee with two spouses on one day" {
  with_server(() => {
    ann = hire("ann")
    first = ann.report_joining(marriage_to("Cy"))
    second = ann.report_joining(marriage_to("Di", "2020-06-01"))
    expect verify(first, "CY").status() == 200
    expect outcome(verify(second, "DI")) == "409 two_spouses"

    // Cy is still her spouse on the day of their divorce.
    _ = verify(ann.report_leaving("divorce", "2020-06-01", first.int_at("member_id")))
    expect outcome(verify(second, "DI")) == "409 two_spouses"
    divorce = ann.report_leaving("divorce", "2020-05-31", first.int_at("member_id"))
    expect verify(divorce).status() == 200 and verify(second, "DI").status() == 200
    expect outcome(reject(divorce)) == "409 two_spouses"
  })
}

test "when a birth was reported twice and both are verified at once, only one counts" {
  with_server(() => {
    ann = hire("ann")
    births = [0, 1].map(_ => ann.report_joining(birth_of("Kit", "2027-03-01")))
    outcomes = tasks.map_index(2, i => outcome(verify(births[i], "KIT")))
    expect outcomes.sorted() == ["200", "409 listed_twice"]
  })
}
