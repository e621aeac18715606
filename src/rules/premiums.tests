import ./elections
import ./family { Family }
import ./prices { PriceChange, Prices }
import ./samples { add, choose, event, member, waive }

fn in_2027(month: time.Month) -> YearMonth { YearMonth { year: 2027, month } }
fn medical(month: time.Month) -> Item { Item { month: in_2027(month), kind: :medical } }

fn plan(id: Int, alone: Price, with_children: Price) -> Plan {
  monthly_cents = Prices {
    employee_only: alone,
    employee_and_spouse: 0,
    employee_and_children: with_children,
    family: 0,
  }

  Plan { id, name: "Plan {id}", kind: :medical, monthly_cents, price_changes: [] }
}

fn parent(changes: [elections.Change]) -> Household {
  own = Family {
    members: [member(1, :employee), member(2, :child, "2020-01-01")],
    events: [event(:hire, "2020-01-01", 1), event(:birth, "2020-01-01", 2)],
    changes,
  }

  Household { own }
}

test "a whole month costs just its price, whatever its length" (price: Price, month: time.Month) {
  household = parent([choose(10, "2027-01-01")])
  expect premium(household, [plan(10, price, 0)], :medical, in_2027(month)) == price
  expect premium(household, [plan(10, price, 0)], :dental, in_2027(month)) == 0
}

test "a month is priced by the day, and rounded once" {
  // (10,000 × 9 + 20,000 × 22) / 31 is 17,096.77.
  household = parent([choose(10, "2027-01-01"), add(2, "2027-03-10")])
  expect premium(household, [plan(10, 10_000, 20_000)], :medical, in_2027(3)) == 17_097

  // Each half would round up by itself.
  switched = parent([choose(10, "2027-01-01"), choose(11, "2027-04-16")])
  expect premium(switched, [plan(10, 101, 0), plan(11, 103, 0)], :medical, in_2027(4)) == 102
  expect premium(parent([choose(10, "2027-04-16")]), [plan(10, 101, 0)], :medical, in_2027(4)) == 51
}

test "every month that had coverage is owed, at that month's price" {
  var raised = plan(10, 3_100, 0)
  raised.price_changes.push(PriceChange {
    from_month: in_2027(3),
    monthly_cents: plan(10, 6_000, 0).monthly_cents,
  })

  household = parent([choose(10, "2027-06-01"), choose(10, "2027-01-31"), waive("2027-04-02")])

  expect owed(household, [raised], in_2027(12)) == Map.of_pairs([
    (medical(1), 100),
    (medical(2), 3_100),
    (medical(3), 6_000),
    (medical(4), 200),
  ])
  expect owed(household, [raised], in_2027(1)) == Map.of_pairs([(medical(1), 100)])
  expect owed(household, [raised], YearMonth { year: 2026, month: 12 }).is_empty()
  expect owed(parent([]), [raised], in_2027(12)).is_empty()
}

test "what was charged and isn't owed is refunded" {
  premiums = Map.of_pairs([(medical(1), 100), (medical(2), 300), (medical(4), 50)])
  charged = Map.of_pairs([(medical(1), 100), (medical(2), 100), (medical(3), 100)])
  expect still_due(premiums, charged)
    == Map.of_pairs([(medical(2), 200), (medical(3), -100), (medical(4), 50)])
}
