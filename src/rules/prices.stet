// What a plan costs for a month, by who is on it.
import json { Json }
import sql { Row }
import time { YearMonth }

pub type PlanKind = medical | dental | vision
pub PlanKind is Json, Row

pub type Tier = employee_only | employee_and_spouse | employee_and_children | family
pub Tier is Json

pub table tier_for(has_spouse: Bool, has_children: Bool) -> Tier {
  false | false => :employee_only
  true  | false => :employee_and_spouse
  false | true  => :employee_and_children
  true  | true  => :family
}

// The employee's share of a whole month's premium, in cents.
pub type Price = Int where 0 <= it <= 100_000_000

pub data Prices is Json, Row {
  employee_only: Price,
  employee_and_spouse: Price,
  employee_and_children: Price,
  family: Price,
}

pub fn Prices.of(self, tier: Tier) -> Price {
  match tier {
    :employee_only => @employee_only
    :employee_and_spouse => @employee_and_spouse
    :employee_and_children => @employee_and_children
    :family => @family
  }
}

pub data PriceChange is Json, Row { from_month: YearMonth, monthly_cents: Prices }

pub data Plan is Json {
  id: Int,
  name: Text,
  kind: PlanKind,
  monthly_cents: Prices,  // These apply until the first change.
  price_changes: List<PriceChange>,
}

spec fn is_no_later(a: YearMonth, b: YearMonth) -> Bool {
  a.year < b.year or (a.year == b.year and a.month <= b.month)
}

pub fn Plan.prices_in(self, month: YearMonth) -> Prices {
  // The first prices hold until a change begins, and from then on the latest that has begun.
  claim if every change in @price_changes { not is_no_later(change.from_month, month) } {
    result == @monthly_cents
  } else {
    any change in @price_changes {
      is_no_later(change.from_month, month)
        and result == change.monthly_cents
        and every other in @price_changes {
          if is_no_later(other.from_month, month) {
            is_no_later(other.from_month, change.from_month)
          }
        }
    }
  }

  begun = @price_changes.filter(change => change.from_month.months_until(month) >= 0)
  latest = begun.min_by(change => change.from_month.months_until(month)) else return @monthly_cents
  latest.monthly_cents
}
