// The plans, prices and windows that the employer offers.
import json
import server/scenarios
import ./helpers/admin { add_plan, add_window, admin, outcome, prices_in_dollars, run_payroll }
import ./helpers/setup { basic_id, with_plans, with_server }
import ./helpers/staff { enrolled }

with scenarios

test "a plan is listed with its price changes" {
  with_server(() => {
    id = add_plan("Basic").int_at("id")
    expect outcome(add_plan("Basic")) == "409 name_taken"
    expect add_plan("Basic", "dental").status() == 201

    for family in [u16(440), 450] {
      body = json.encode(prices_in_dollars(110, 260, 210, family))
      expect admin().put("/plans/{id}/prices/2028-01", body).status() == 204
      expect admin().put("/plans/99/prices/2028-01", body).status() == 404
      expect admin().put("/plans/{id}/prices/2028-01", body.replace("11000", "-1")).status() == 400
    }

    listed = admin().get("/plans")
    expect listed.int_at("plans.0.monthly_cents.family") == 40_000
    expect listed.int_at("plans.0.price_changes.size") == 1
    expect listed.text_at("plans.0.price_changes.0.from_month") == "2028-01"
    expect listed.int_at("plans.0.price_changes.0.monthly_cents.family") == 45_000
    expect listed.int_at("plans.1.price_changes.size") == 0
  })
}

test "a price with a mistyped year doesn't reprice the past" {
  with_plans(() => {
    ann = enrolled("ann")
    _ = run_payroll("2027-03")
    reply =
      admin().put("/plans/{basic_id}/prices/0228-01", json.encode(prices_in_dollars(110, 0, 0, 0)))
    expect ann.totals() == [20_000, 10_000, 10_000, 0] and reply.status() == 404
  })
}

// ## Windows

test "there's one window for each year, and no two overlap" {
  with_server(() => {
    id = add_window("2027-11-01", "2027-11-15", "2028-01-01").int_at("id")
    expect outcome(add_window("2028-05-01", "2028-05-15", "2028-07-01")) == "409 window_clash"
    expect outcome(add_window("2027-11-15", "2028-11-15", "2029-01-01")) == "409 window_clash"
    expect add_window("2028-11-15", "2028-11-01", "2029-01-01").status() == 400
    expect add_window("2028-11-01", "2029-01-01", "2029-01-01").status() == 400
    expect add_window("2028-11-01", "2028-11-15", "9029-01-01").status() == 400
    expect add_window("2028-11-01", "2028-11-15", "2029-01-01").status() == 201

    expect admin().delete("/windows/{id}").status() == 204
    expect admin().delete("/windows/{id}").status() == 404
    expect admin().get("/windows").int_at("windows.size") == 1
  })
}
