// What an employee owes, and what payroll still has to take or give back.
import sql { Row }
import time { YearMonth }
import ./cover { Cover, Household }
import ./days { Day }
import ./history
import ./prices { Plan, PlanKind, Price }

// What a whole month of this cover would cost.
fn price_of(current: Cover?, plans: [Plan], month: YearMonth) -> Price {
  claim if current is none { result == 0 }

  // This names the four prices itself, so that a slip in `Prices.of` can't change both.
  claim if current is some(found) {
    any plan in plans {
      plan.id == found.plan_id
        and result == match found.tier {
          :employee_only => plan.prices_in(month).employee_only
          :employee_and_spouse => plan.prices_in(month).employee_and_spouse
          :employee_and_children => plan.prices_in(month).employee_and_children
          :family => plan.prices_in(month).family
        }
    }
  }

  found = current else return 0
  plan = plans.first_where(plan => plan.id == found.plan_id) else panic("a plan is never deleted")
  plan.prices_in(month).of(found.tier)
}

// Each day costs its share of the month's price for that day's plan and tier. The total is rounded
// once, to the nearest cent, and half a cent goes up.
pub fn premium(household: Household, plans: [Plan], kind: PlanKind, month: YearMonth) -> Int {
  spec start = month.first_day().day_number()
  spec length = time.days_in_month(month.year, month.month)
  spec exact = range_list(start, start + length)
    .sum(day => price_of(household.cover_on(kind, day), plans, month))
  claim -length < 2 * (result * length - exact) <= length

  first = month.first_day().day_number()
  day_count = time.days_in_month(month.year, month.month)
  var total = 0, day: Day = first
  while day < first + day_count {
    invariant first <= day <= first + day_count and total >= 0
    invariant total
      == range_list(first, day).sum(d => price_of(household.cover_on(kind, d), plans, month))

    next = history.steady_until(household, kind, day, first + day_count)
    price = price_of(household.cover_on(kind, day), plans, month)
    proof sum_bounds(
      range_list(day, next),
      d => price_of(household.cover_on(kind, d), plans, month),
      price,
      price,
    )
    total += price * (next - day)
    day = next
  }

  (2 * total + day_count) / (2 * day_count)
}

// What an amount of money is for.
pub data Item is Row { month: YearMonth, kind: PlanKind }

// In cents. An item that isn't listed is zero.
pub type Amounts = Map<Item, Int>

// Returns the premium of every month up to and including `last`, by what's known today.
pub fn owed(household: Household, plans: [Plan], last: YearMonth) -> Amounts {
  // No month or kind is left out, however long ago it was, and nothing is owed ahead of time.
  claim every item: Item {
    (result.get(item) else 0)
      == if item.month.months_until(last) >= 0 {
        premium(household, plans, item.kind, item.month)
      } else {
        0
      }
  }

  earliest = household.own.changes.min_by(change => change.starts_on)
  first = if earliest is some(change) { change.starts_on.year_month() } else { last }
  proof nothing_is_owed_before(household, plans, first)

  months = first.through(last)
  prove months.size == max(0, first.months_until(last) + 1)
  prove every at, month in months { first.months_until(month) == at }

  var amounts = Amounts()
  for at, month in months {
    invariant every item: Item {
      (amounts.get(item) else 0)
        == if 0 <= first.months_until(item.month) < at {
          premium(household, plans, item.kind, item.month)
        } else {
          0
        }
    }

    for kinds_done, kind in PlanKind.all {
      invariant every item: Item {
        is_done = 0 <= first.months_until(item.month) < at
          or (item.month == month and Int(item.kind) < kinds_done)
        (amounts.get(item) else 0)
          == if is_done { premium(household, plans, item.kind, item.month) } else { 0 }
      }

      cents = premium(household, plans, kind, month)
      if cents != 0 { amounts[Item { month, kind }] = cents }
    }
  }

  amounts
}

// Nothing is covered before the earliest change.
proof fn nothing_is_owed_before(household: Household, plans: [Plan], first: YearMonth) {
  require every change in household.own.changes {
    first.months_until(change.starts_on.year_month()) >= 0
  }

  claim every item: Item {
    if first.months_until(item.month) < 0 { premium(household, plans, item.kind, item.month) == 0 }
  } by {
    spec start = item.month.first_day().day_number()
    spec end = start + time.days_in_month(item.month.year, item.month.month)
    prove every change in household.own.changes { end <= change.first_day() } by {
      time.epoch_day_is_monotonic(item.month.last_day(), change.starts_on)
    }

    sum_bounds(
      range_list(start, end),
      day => price_of(household.cover_on(item.kind, day), plans, item.month),
      0,
      0,
    )
  }
}

// Returns what has to be added to the amounts that were charged, so that they equal those that are
// owed. A refund is negative.
pub fn still_due(premiums: Amounts, charged: Amounts) -> Amounts {
  claim every item: Item {
    (charged.get(item) else 0) + (result.get(item) else 0) == (premiums.get(item) else 0)
  }

  claim every _, cents in result { cents != 0 }
  claim result.values().sum() == premiums.values().sum() - charged.values().sum()

  var due = copy premiums
  for item, cents in charged {
    invariant every other: Item {
      (due.get(other) else 0)
        == (premiums.get(other) else 0)
          - (if _rest.has(other) { 0 } else { charged.get(other) else 0 })
    }

    invariant due.values().sum()
      == premiums.values().sum()
        - charged.values().sum()
        + _rest.entry_list().sum(entry => entry.value)

    due.get_or_insert(item, 0) -= cents
  }

  prove due.values().sum() == premiums.values().sum() - charged.values().sum()
  proof filter_sum(due.entry_list(), entry => entry.value != 0, entry => entry.value)
  due.retain((_, cents) => cents != 0)
  due
}
