// What an employee owes, and what payroll still has to take or give back.
import sql { Row }
import time { YearMonth }
import ./cover { Cover, Household }
import ./days { Day }
import ./history
import ./prices { Plan, PlanKind, Price }

// What a whole month of this cover would cost.
fn price_of(current: Cover?, plans: [Plan], month: YearMonth) -> Price {
  found = current else return 0
  plan = plans.first_where(plan => plan.id == found.plan_id) else panic("a plan is never deleted")
  plan.prices_in(month).of(found.tier)
}

// Each day costs its share of the month's price for that day's plan and tier. The total is rounded
// once, to the nearest cent, and half a cent goes up.
pub fn premium(household: Household, plans: [Plan], kind: PlanKind, month: YearMonth) -> Int {
  spec start = month.first_day().day_number()
  spec length = time.days_in_month(month.year, month.month)
  spec exact = range_list(start, start + length)
    .sum(day => price_of(household.cover_on(kind, day), plans, month))
  claim -length < 2 * (result * length - exact) <= length

  first = month.first_day().day_number()
  day_count = time.days_in_month(month.year, month.month)
  var total = 0, day: Day = first
  while day < first + day_count {
    invariant first <= day <= first + day_count and total >= 0
    invariant total
      == range_list(first, day).sum(d => price_of(household.cover_on(kind, d), plans, month))

    next = history.steady_until(household, kind, day, first + day_count)
    price = price_of(household.cover_on(kind, day), plans, month)
    proof sum_bounds(
      range_list(day, next),
      d => price_of(household.cover_on(kind, d), plans, month),
      price,
      price,
    )
    total += price * (next - day)
    day = next
  }

  (2 * total + day_count) / (2 * day_count)
}

// What an amount of money is for.
pub data Item is Row { month: YearMonth, kind: PlanKind }

// In cents. An item that isn't listed is zero.
pub type Amounts = Map<Item, Int>

// Returns the premium of every month up to and including `last`, by what's known today.
pub fn owed(household: Household, plans: [Plan], last: YearMonth) -> Amounts {
  var amounts = Amounts()

  // Nothing is covered before the earliest change.
  earliest = household.own.changes.min_by(change => change.starts_on) else return amounts
  for month in earliest.starts_on.year_month().through(last) {
    for kind in PlanKind.all {
      cents = premium(household, plans, kind, month)
      if cents != 0 { amounts[Item { month, kind }] = cents }
    }
  }

  amounts
}

// Returns what has to be added to the amounts that were charged, so that they equal those that are
// owed. A refund is negative.
pub fn still_due(premiums: Amounts, charged: Amounts) -> Amounts {
  claim every item: Item {
    (charged.get(item) else 0) + (result.get(item) else 0) == (premiums.get(item) else 0)
  }

  claim every _, cents in result { cents != 0 }

  var due = Amounts()
  for item, cents in premiums {
    invariant every other: Item {
      (due.get(other) else 0)
        == if premiums.has(other) and not _rest.has(other) {
          premiums[other] - (charged.get(other) else 0)
        } else {
          0
        }
    }

    difference = cents - (charged.get(item) else 0)
    if difference != 0 { due[item] = difference }
  }

  for item, cents in charged {
    invariant every other: Item {
      (due.get(other) else 0)
        == if premiums.has(other) or not _rest.has(other) {
          (premiums.get(other) else 0) - (charged.get(other) else 0)
        } else {
          0
        }
    }

    if cents != 0 and not premiums.has(item) { due[item] = -cents }
  }

  due
}
