// The requests that an administrator sends.
import json
import server/scenarios { Reply, TestClient, as_user }
import ../../rules/ledger { Line }
import ../../rules/prices { Prices }
import ./setup { admin_token }

// ## Clients

pub fn with_token(name: Str, token: Str) -> TestClient {
  as_user(name).with_header("authorization", "Bearer {token}")
}

pub fn admin() -> TestClient { with_token("admin", admin_token) }

pub fn sign_in(name: Str, account_id: Int) -> TestClient {
  with_token(name, admin().post("/accounts/{account_id}/token", "").text_at("token"))
}

pub fn keyed(client: TestClient, key: Str) -> TestClient {
  client.with_header("idempotency-key", key)
}

// Returns the status, followed by the code if there is one.
pub fn outcome(reply: Reply) -> Text {
  if not reply.body.contains(`"code"`) { return "{reply.status()}" }
  "{reply.status()} {reply.text_at("code")}"
}

// ## Plans and windows

pub fn prices_in_dollars(alone: u16, with_spouse: u16, with_children: u16, family: u16) -> Prices {
  Prices {
    employee_only: Int(alone) * 100,
    employee_and_spouse: Int(with_spouse) * 100,
    employee_and_children: Int(with_children) * 100,
    family: Int(family) * 100,
  }
}

pub fn add_plan(name: Str, kind: Str = "medical") -> Reply {
  monthly_cents = prices_in_dollars(100, 250, 200, 400)
  body = json.object().put("name", name).put("kind", kind).put("monthly_cents", monthly_cents)
  admin().post("/plans", body.finish())
}

pub fn add_window(opens_on: Str, closes_on: Str, coverage_starts_on: Str) -> Reply {
  body = json.object().put("opens_on", opens_on).put("closes_on", closes_on)
  admin().post("/windows", body.put("coverage_starts_on", coverage_starts_on).finish())
}

// ## Employees and their events

pub const adults_birthday: Str = "1980-05-05"

pub fn add_employee(
  name: Str,
  hired_on: Str,
  person_key: Str,
  born_on: Str = adults_birthday,
) -> Reply {
  body = json.object().put("name", name).put("born_on", born_on).put("hired_on", hired_on)
  admin().post("/employees", body.put("person_key", person_key).finish())
}

pub fn verify(reported: Reply, person_key: Str? = none) -> Reply {
  body = if person_key is some(key) { json.object().put("person_key", key) } else { json.object() }
  admin().post("/events/{reported.int_at("id")}/verify", body.finish())
}

pub fn reject(reported: Reply) -> Reply {
  admin().post("/events/{reported.int_at("id")}/reject", "")
}

pub fn correct_event(id: Int, occurred_on: Str) -> Reply {
  body = json.object().put("occurred_on", occurred_on).put("reason", "Typo")
  admin().post("/events/{id}/correct", body.finish())
}

pub fn correct_member(id: Int, name: Str? = none, born_on: Str? = none) -> Reply {
  var body = json.object().put("reason", "Typo")
  if name is some(given) { body = body.put("name", given) }
  if born_on is some(given) { body = body.put("born_on", given) }
  admin().post("/members/{id}/correct", body.finish())
}

// ## Payroll

pub fn run_payroll(month: Str, key: Str? = none) -> Reply {
  client = if key is some(text) { keyed(admin(), text) } else { admin() }
  client.with_timeout(10m).post("/payroll-runs", json.object().put("month", month).finish())
}

pub fn lines_of(run: Str) -> List<Text> {
  page = admin().get("/payroll-runs/{run}/lines")
  json.decode<List<Line>>(page.json_at("items"))
    .map(line => "{line.month} {line.type.name} {line.cents}")
}
