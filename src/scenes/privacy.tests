// What one employee can reach or learn of another's family.
import json
import server/access_test { Customer }
import server/scenarios { Reply, checkpoint }
import server/two_worlds
import ./helpers/admin { add_employee, admin, correct_member, reject, run_payroll, sign_in, verify }
import ./helpers/setup { basic_id, gold_id, in_march, with_plans, with_server }
import ./helpers/staff {
  Employee, adoption_of, birth_of, ended_by, enrolled, hire, kits_birthday, marriage_to, spans,
}

with scenarios

// ## Access

fn set_up_employee(name: Str) -> Customer {
  employee = hire(name, "2027-02-01")
  birth = employee.report_joining(birth_of("{name} junior", "2027-02-15"))
  _ = verify(birth, "{name.upper_ascii()}JR")
  _ = employee.choose(basic_id, employee.hire_event_id)
  _ = employee.add(birth.int_at("member_id"), birth.int_at("id"))
  _ = employee.choose(basic_id, none)
  _ = employee.drop(birth.int_at("member_id"), none)
  for kind in ["medical", "dental", "vision"] { _ = employee.waive(none, kind) }

  for kind in ["gained", "lost"] { _ = employee.report("{kind}_other_coverage", "2027-02-20") }
  _ = employee.report_as_admin("termination", "2027-12-31")
  marriage = employee.report_joining(marriage_to("{name}'s spouse"))
  for kind in ["divorce", "death"] {
    _ = employee.report_leaving(kind, "2027-02-20", marriage.int_at("member_id"))
  }

  _ = employee.get("/coverage/2027-03-01")
  _ = correct_member(birth.int_at("member_id"), name: "{name} the second")

  Customer {
    people: [employee.client],
    staff: [admin()],
    staff_only: [
      "/admins",
      "/accounts/*",
      "/employees",
      "/events/*",
      "/members/*",
      "/payroll-runs/*",
      "POST /plans",
      "PUT /plans/*",
      "POST DELETE /windows/*",
    ],
  }
}

// This finds each route by itself, and fails if one employee can see or change another's data.
test "each route keeps employees apart" {
  set_time_limit(10m)
  access_test.run(
    scene => with_plans(window: in_march, last_run: "2027-02", scene),
    set_up_employee,
    [
      :shared("GET /plans"),
      :shared("GET /windows"),
      :shared_input("POST /employees/:employee_id/changes", "plan_id"),
    ],
  )
}

// The test above runs no payroll once it has employees, so their statements are empty.
test "a statement has only its own employee's lines" {
  with_plans(() => {
    (ann, bo) = (enrolled("ann"), hire("bo"))
    _ = run_payroll("2027-03")
    expect ann.get("/statement").int_at("lines.size") == 2
    expect bo.get("/statement").int_at("lines.size") == 0
    expect bo.client.get("{ann.path}/statement").status() == 404
  })
}

// ## What can't be learned
// Each of the two_worlds tests plays a scene twice, with one thing different, and compares all that
// the outsiders are sent.

fn play(scene: fn()) { with_plans(scene) }

test "no reply depends on the text of a key" {
  set_time_limit(10m)

  // An administrator can tell that a key which they give is taken.
  two_worlds.run(play, except: ["POST /employees", "POST /events/:id/verify"], worlds => {
    (ann, bo) = (enrolled("ann"), enrolled("bo", plan_id: gold_id))
    hal = sign_in("hal", admin().post("/admins", `{"name":"Hal"}`).int_at("id"))
    adoptions = [ann.enroll(adoption_of("Kit")), bo.enroll(adoption_of("Kit"))]
    stranger = ann.report_joining(birth_of("Lee", "2027-02-01"))

    // The keys differ in length and in order.
    _ = worlds.secretly_either(
      owner: admin(),
      outsiders: [ann.client, bo.client, hal],
      () => give_keys(ann, "A1", adoptions, "Z999999"),
      () => give_keys(ann, "Y888888", adoptions, "B2"),
    )

    // That's how the two worlds are told apart, and the rejection makes them alike again.
    _ = [verify(stranger, "A1"), reject(stranger), run_payroll("2027-03")]
    worlds.also_get([
      "{ann.path}/coverage/2027-03-01",
      "{bo.path}/coverage/2027-03-01",
      "/payroll-runs/2027-03/lines",
      "/events?status=verified",
    ])
  })
}

fn give_keys(employee: Employee, own_key: Str, adoptions: [Reply], childs_key: Str) -> Reply {
  for adoption in adoptions { expect verify(adoption, childs_key).status() == 200 }
  admin().post(
    "/events/{employee.hire_event_id}/verify",
    json.object().put("person_key", own_key).finish(),
  )
}

test "a key isn't in a refusal or in the log" {
  with_server(() => {
    since = checkpoint()
    key = "K7734X"
    expect add_employee("Ann", "2027-03-01", key).status() == 201
    bo = hire("bo")
    refusals = [
      add_employee("Cy", "2027-03-01", key),
      add_employee("Cy", "2027-03-01", "{key}-"),
      admin()
        .post("/events/{bo.hire_event_id}/verify", json.object().put("person_key", key).finish()),
      verify(bo.report_joining(birth_of("Kit", "2027-03-01")), key),
    ]

    expect refusals.map(reply => reply.status()) == [409, 400, 409, 409]
    expect not refusals.any(reply => reply.contains(key)) and not since.was_logged(key)
  })
}

// Ann's price has to show that another plan covers Kit, and so on which days it does.
test "a shared child shows when the first family covers them, even ahead of time" {
  with_plans(() => {
    (ann, bo) = (enrolled("ann"), enrolled("bo", plan_id: gold_id))
    _ = [bo.enroll(adoption_of("Kit")), ann.enroll(adoption_of("Kit"))]
    _ = verify(bo.report_as_admin("termination", "2027-06-30"))
    expect spans(ann.get("/coverage"), "periods", "tier") == [
      "2027-02-01 2027-06-30 employee_only",
      "2027-07-01 2031-05-04 employee_and_children",
      "2031-05-05 null employee_only",
    ]
  })
}

// Bo changes his plan and his other members, and then Kit leaves it, in either of two ways. Both
// add as many rows, since ids are counters that all families share.
fn Employee.change_and_let_go(
  self,
  plan_id: Int,
  spouse: Int,
  kit: Int,
  is_dropped: Bool,
) -> Reply {
  hired = @hire_event_id
  _ = @choose(plan_id, hired)
  _ = if is_dropped { @add(spouse, hired) } else { @waive(hired, "dental") }

  elsewhere = verify(@report("gained_other_coverage", "2027-02-20")).int_at("id")
  if is_dropped { @drop(kit, elsewhere) } else { @waive(elsewhere) }
}

test "a shared child shows nothing more about the first family" {
  set_time_limit(10m)
  two_worlds.run(play, worlds => {
    (ann, bo) = (enrolled("ann"), enrolled("bo", plan_id: gold_id))
    kit = bo.enroll(adoption_of("Kit")).int_at("member_id")
    _ = ann.enroll(adoption_of("Kit"))
    spouse = bo.take_in(marriage_to("Di")).int_at("member_id")
    _ = worlds.secretly_either(
      owner: bo.client,
      outsiders: [ann.client],
      () => bo.change_and_let_go(basic_id, spouse, kit, true),
      () => bo.change_and_let_go(gold_id, spouse, kit, false),
    )

    _ = run_payroll("2027-03")
    worlds.also_get(["2027-02-19", "2027-02-20"].map(date => "{ann.path}/coverage/{date}"))
  })
}

test "the family that comes first can't tell whether another covers their child" {
  set_time_limit(10m)
  two_worlds.run(play, worlds => {
    (ann, bo) = (enrolled("ann"), enrolled("bo", plan_id: gold_id))
    _ = ann.enroll(adoption_of("Kit"))
    kit = bo.enroll(adoption_of("Kit")).int_at("member_id")
    _ = worlds.secretly_either(
      owner: bo.client,
      outsiders: [ann.client],
      () => bo.add(kit, bo.hire_event_id),
      () => bo.drop(kit, bo.hire_event_id),
    )

    _ = run_payroll("2027-03")
    worlds.also_get(["{ann.path}/coverage/2027-03-01"])
  })
}

// Either Kit's death is verified, or the event by which Bo adds Kit on the next day.
test "a period's end doesn't show whether the first family took a child or reported their death" {
  set_time_limit(10m)
  two_worlds.run(play, worlds => {
    (ann, bo) = (enrolled("ann"), enrolled("bo", plan_id: gold_id))
    adoption = bo.take_in(adoption_of("Kit"))
    kit = adoption.int_at("member_id")
    _ = ann.enroll(adoption_of("Kit"))
    death = bo.report_leaving("death", "2027-02-19", kit)
    loss = bo.report("lost_other_coverage", "2027-02-20")
    _ = bo.add(kit, loss.int_at("id"))
    _ = worlds.secretly_either(
      owner: admin(),
      outsiders: [ann.client],
      () => verify(death),
      () => verify(loss),
    )

    _ = run_payroll("2027-03")
    expect ann.endings(1) == [ended_by("2027-02-19", "other")]
    worlds.also_get(["{ann.path}/coverage/2027-03-01"])
  })
}

test "a correction shows another family the birth date, and not its route, its reason or a name" {
  set_time_limit(10m)
  two_worlds.run(play, worlds => {
    (ann, bo) = (enrolled("ann"), enrolled("bo", plan_id: gold_id))
    birth = ann.take_in(birth_of("Kit", kits_birthday))
    _ = bo.enroll(adoption_of("Kit"))
    by_event = `{"occurred_on":"2005-05-06","reason":"Ann's papers"}`
    _ = worlds.secretly_either(
      owner: admin(),
      outsiders: [bo.client],
      () => admin().post("/events/{birth.int_at("id")}/correct", by_event),
      () => correct_member(birth.int_at("member_id"), "Kitt", "2005-05-06"),
    )

    _ = run_payroll("2027-03")
    worlds.also_get(["{bo.path}/corrections", "{bo.path}/coverage/2027-03-01"])
  })
}
