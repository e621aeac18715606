// An employee in a scene: how they get there, what they send and what they're shown.
import json
import time
import server/scenarios { Reply, TestClient }
import ../../rules/family { EventKind }
import ../../rules/permission { Action }
import ./admin { add_employee, admin, adults_birthday, keyed, sign_in, verify }
import ./setup { basic_id }

// ## Hiring

pub data Employee {
  client: TestClient,
  path: Text,
  id: Int,
  member_id: Int,
  hire_event_id: Int,
  hired_on: Text,
}

// Their key is their name in capitals.
pub fn hire(name: Str, hired_on: Str = "2027-03-01", born_on: Str = adults_birthday) -> Employee {
  added = add_employee(name, hired_on, name.upper_ascii(), born_on)
  id = added.int_at("id")
  Employee {
    client: sign_in(name, id),
    path: "/employees/{id}",
    id,
    member_id: added.int_at("member_id"),
    hire_event_id: added.int_at("hire_event_id"),
    hired_on,
  }
}

// They choose that plan by their hire, so today has to be within 30 days of it.
pub fn enrolled(name: Str, hired_on: Str = "2027-02-01", plan_id: Int = basic_id) -> Employee {
  employee = hire(name, hired_on)
  expect employee.choose(plan_id, employee.hire_event_id).status() == 201
  employee
}

// An administrator then makes their requests.
pub fn Employee.by_admin(self) -> Employee { Employee { ..self, client: admin() } }

// Their requests then have that idempotency key.
pub fn Employee.with_key(self, key: Str) -> Employee {
  Employee { ..self, client: keyed(@client, key) }
}

// ## Events

pub fn event(kind: Str, occurred_on: Str) -> json.Writer {
  json.object().put("kind", kind).put("occurred_on", occurred_on)
}

pub fn Employee.report(self, kind: Str, occurred_on: Str) -> Reply {
  @client.post("{@path}/events", event(kind, occurred_on).finish())
}

pub fn Employee.report_leaving(self, kind: Str, occurred_on: Str, member_id: Int) -> Reply {
  @client.post("{@path}/events", event(kind, occurred_on).put("member_id", member_id).finish())
}

pub fn Employee.report_as_admin(self, kind: Str, occurred_on: Str) -> Reply {
  admin().post("{@path}/events", event(kind, occurred_on).finish())
}

// `leaver` is the member whom a divorce or a death is about.
pub fn Employee.report_any(self, kind: EventKind, on: Str, leaver: Int) -> Reply {
  match kind {
    :marriage | :birth | :adoption =>
      @report_joining(Joining { kind: kind.name, on: on, name: "Kit", born_on: on })
    :divorce | :death => @report_leaving(kind.name, on, leaver)
    else => @report(kind.name, on)
  }
}

// ## A spouse or a child

// An event by which a spouse or a child joins a family.
pub data Joining { kind: Text, on: Text, name: Text, born_on: Text }

pub const kits_birthday: Str = "2005-05-05"

pub fn marriage_to(name: Str, on: Str = "2010-06-01") -> Joining {
  Joining { kind: "marriage", on, name, born_on: adults_birthday }
}

pub fn birth_of(name: Str, on: Str) -> Joining { Joining { kind: "birth", on, name, born_on: on } }

pub fn adoption_of(name: Str, on: Str = "2027-02-01", born_on: Str = kits_birthday) -> Joining {
  Joining { kind: "adoption", on, name, born_on }
}

pub fn Employee.report_joining(self, joining: Joining) -> Reply {
  newcomer = json.object().put("name", joining.name).put("born_on", joining.born_on)
  body = event(joining.kind, joining.on).object("new_member", newcomer)
  @client.post("{@path}/events", body.finish())
}

// Reports that and verifies it, with their name in capitals as their key. Returns the second reply.
pub fn Employee.take_in(self, joining: Joining) -> Reply {
  verify(@report_joining(joining), joining.name.upper_ascii())
}

// Takes them in, and adds them to the medical plan by that event, or by the hire if that came
// later. Returns the event.
pub fn Employee.enroll(self, joining: Joining) -> Reply {
  joined = @take_in(joining)
  event_id = if joining.on < @hired_on { @hire_event_id } else { joined.int_at("id") }
  expect @add(joined.int_at("member_id"), event_id).status() == 201
  joined
}

// ## Changes

pub fn Employee.change(
  self,
  action: Str,
  take body: json.Writer,
  event_id: Int?,
  kind: Str,
) -> Reply {
  body = body.put("action", action).put("kind", kind)
  if event_id is some(id) { body = body.put("event_id", id) }
  @client.post("{@path}/changes", body.finish())
}

pub fn Employee.choose(self, plan_id: Int, event_id: Int?, kind: Str = "medical") -> Reply {
  @change("choose_plan", json.object().put("plan_id", plan_id), event_id, kind)
}

pub fn Employee.waive(self, event_id: Int?, kind: Str = "medical") -> Reply {
  @change("waive", json.object(), event_id, kind)
}

pub fn Employee.add(self, member_id: Int, event_id: Int?, kind: Str = "medical") -> Reply {
  @change("add_member", json.object().put("member_id", member_id), event_id, kind)
}

pub fn Employee.drop(self, member_id: Int, event_id: Int?) -> Reply {
  @change("drop_member", json.object().put("member_id", member_id), event_id, "medical")
}

// It's to Basic, or to that member.
pub fn Employee.change_any(self, action: Action, member_id: Int, event_id: Int?) -> Reply {
  match action {
    :choose_plan => @choose(basic_id, event_id)
    :waive => @waive(event_id)
    :add_member => @add(member_id, event_id)
    :drop_member => @drop(member_id, event_id)
  }
}

// ## What they're shown

pub fn Employee.get(self, rest: Str) -> Reply { @client.get("{@path}{rest}") }

pub fn Employee.all_shown(self) -> List<Text> {
  ["", "/changes", "/coverage", "/statement", "/corrections"].map(rest => @get(rest).body)
}

pub fn Employee.entries(self) -> List<Text> {
  page = @get("/corrections")
  List.filled_by(page.int_at("items.size"), at => {
    ["field", "from", "to"].map(name => page.text_at("items.{at}.{name}")).join(" ")
  })
}

// ## Their coverage

pub fn Employee.tier_on(self, date: Str) -> Text {
  found = @get("/coverage/{date}")
  if found.int_at("plans.size") == 0 { "none" } else { found.text_at("plans.0.tier") }
}

pub fn covering_a_child(employees: [Employee], date: Str = "2027-03-01") -> List<Text> {
  employees
    .filter(employee => employee.tier_on(date) == "employee_and_children")
    .map(employee => employee.client.name)
}

pub fn spans(reply: Reply, list: Str, field: Str) -> List<Text> {
  List.filled_by(reply.int_at("{list}.size"), at => {
    ["from", "through", field]
      .map(name => reply.json_at("{list}.{at}.{name}").replace(`"`, ""))
      .join(" ")
  })
}

// `member` is a position in the family, where the employee is first.
pub fn Employee.plans_of(self, member: Int = 0) -> List<Text> {
  spans(@get("/coverage"), "members.{member}.periods", "plan_id")
}

// ## Why their periods end

// Returns the last day of each of that member's periods, and its `ended_by` as it was sent.
pub fn Employee.endings(self, member: Int = 0) -> List<Text> {
  (reply, list) = (@get("/coverage"), "members.{member}.periods")
  List.filled_by(reply.int_at("{list}.size"), at => {
    "{reply.json_at("{list}.{at}.through").replace(`"`, "")} {reply.json_at("{list}.{at}.ended_by")}"
  })
}

pub const no_end: Text = "null null"

pub fn ended_by(through: Str, reason: Str) -> Text {
  "{through} {json.object().put("reason", reason).finish()}"
}

pub fn ended_by_event(through: Str, reason: Str, reported: Reply) -> Text {
  "{through} {json.object().put("reason", reason).put("event_id", reported.int_at("id")).finish()}"
}

pub fn ended_by_change(through: Str, reason: Str, made: Reply) -> Text {
  "{through} {json.object().put("reason", reason).put("change_id", made.int_at("id")).finish()}"
}

// ## Their statement

pub fn Employee.owed(self) -> Int { @get("/statement").int_at("owed_cents") }

// What's owed, and then what's deducted, adjusted and pending.
pub fn Employee.totals(self) -> List<Int> {
  statement = @get("/statement")
  ["owed", "deducted", "adjusted", "pending"].map(name => statement.int_at("{name}_cents"))
}

pub data Amount is json.Json { month: time.YearMonth, kind: Text, cents: Int }

pub fn Employee.pending_adjustments(self) -> List<Text> {
  json.decode_strict<List<Amount>>(@get("/statement").json_at("pending_adjustments"))
    .map(amount => "{amount.month} {amount.kind} {amount.cents}")
}
