// An employee's statement sets what payroll has taken beside what they owe.
import json { Json }
import time { YearMonth }
import server/db { Tx }
import server/http
import server/verbs { Verbs }
import ./access { Insider }
import ./families
import ./payroll
import ./plans
import ./rules/ledger { Line }
import ./rules/premiums { Amounts, Item }
import ./rules/prices { PlanKind }

pub fn add_routes(edit router: http.Router<Text>) {
  router.read("GET /employees/:employee_id/statement", show_statement)
}

data Pending is Json { month: YearMonth, kind: PlanKind, cents: Int }

// It covers the months up to the latest run. What's owed is the sum of the other three totals.
data Statement {
  through: YearMonth? = none,
  owed_cents: Int = 0,
  deducted_cents: Int = 0,
  adjusted_cents: Int = 0,
  pending_cents: Int = 0,
  lines: List<Line> = [],
  pending_adjustments: List<Pending> = [],  // The next run will make these.
}

Statement is Json { writes_null = true }

// A very large family takes a while, so this gives up its connection and lets other requests run.
fn show_statement(insider: Insider, request: http.Request) -> Statement {
  (last_run, lines, household, offered) = db.snapshot(
    tx => (
      payroll.last_run(edit tx),
      tx.all<Line>("select * from {access.lines(insider.reach())} order by run, month, kind"),
      families.load_household(edit tx, insider),
      plans.load_all(edit tx),
    )
  )

  through = last_run else return Statement {}
  request.compute(() => statement(through, premiums.owed(household, offered, through), lines))
}

fn statement(through: YearMonth, owed: Amounts, lines: [Line]) -> Statement {
  var charged = Amounts()
  for line in lines {
    charged.get_or_insert(Item { month: line.month, kind: line.kind }, 0) += line.cents
  }

  pending = premiums.still_due(owed, charged)
    .map((item, cents) => Pending { month: item.month, kind: item.kind, cents })
    .sorted_by(due => (due.month.first_day(), due.kind.name))

  Statement {
    through,
    owed_cents: owed.values().sum(),
    deducted_cents: ledger.total(lines, :deduction),
    adjusted_cents: ledger.total(lines, :adjustment),
    pending_cents: pending.sum(due => due.cents),
    lines,
    pending_adjustments: pending,
  }
}
