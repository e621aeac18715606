// Adding an employee.
import tasks
import server/scenarios
import ./helpers/admin { add_employee, admin, outcome }
import ./helpers/setup { with_server }
import ./helpers/staff { hire }

with scenarios

test "a new employee is a family of one, which only they and administrators see" {
  with_server(() => {
    (ann, bo) = (hire("ann"), hire("bo"))
    family = ann.get("")
    expect family.text_at("members.0.relation") == "employee" and not family.contains("ANN")
    expect family.text_at("events.0.kind") == "hire"
    expect family.text_at("events.0.status") == "verified"

    expect admin().get(ann.path).body == family.body
    expect bo.client.get(ann.path).status() == 404
    expect admin().get("/employees/1").status() == 404
    expect admin().get("/employees").int_at("items.size") == 2
    expect ann.client.get("/employees").status() == 403
  })
}

test "one person can't be two employees" {
  with_server(() => {
    _ = hire("ann")
    expect outcome(add_employee("Ann B.", "2027-03-01", "ANN")) == "409 already_employed"
    expect add_employee("Ann B.", "2027-03-01", "ann").status() == 400
    expect add_employee("Bo", "1970-03-01", "BO").status() == 400
    expect admin().get("/employees").int_at("items.size") == 1
  })
}

test "when one person is hired twice at once, one of the hires is refused" {
  with_server(() => {
    outcomes = tasks.map_index(2, _ => outcome(add_employee("Ann", "2027-03-01", "ANN")))
    expect outcomes.sorted() == ["201", "409 already_employed"]
  })
}
