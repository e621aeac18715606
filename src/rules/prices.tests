fn flat(price: Price) -> Prices {
  Prices {
    employee_only: price,
    employee_and_spouse: price,
    employee_and_children: price,
    family: price,
  }
}

test "a month has the latest prices that have begun, in whatever order they're listed" {
  plan = Plan {
    id: 1,
    name: "Basic",
    kind: :medical,
    monthly_cents: flat(100),
    price_changes: [
      PriceChange { from_month: YearMonth { year: 2029, month: 7 }, monthly_cents: flat(300) },
      PriceChange { from_month: YearMonth { year: 2028, month: 1 }, monthly_cents: flat(200) },
    ],
  }

  expect plan.prices_in(YearMonth { year: 2027, month: 12 }) == flat(100)
  expect plan.prices_in(YearMonth { year: 2028, month: 1 }) == flat(200)
  expect plan.prices_in(YearMonth { year: 2029, month: 6 }) == flat(200)
  expect plan.prices_in(YearMonth { year: 2029, month: 7 }) == flat(300)
}
