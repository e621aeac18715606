// Monthly payroll runs. A run deducts its own month's premiums, and adjusts any earlier month for
// which what was charged is no longer what's owed.
import error
import json { Json }
import sql { Row }
import time { Date, YearMonth }
import server/db { Page, Tx }
import server/http { Created }
import server/verbs { Verbs }
import ./access { Admin }
import ./calendar
import ./employees { Paging }
import ./families
import ./plans
import ./rules/premiums { Amounts, Item }
import ./rules/prices { Plan, PlanKind }

pub fn add_routes(edit router: http.Router<Text>) {
  router.read("GET /payroll-runs", list_runs)
  router.query("GET /payroll-runs/:month/lines", list_lines)

  // A run looks at every month of every employee.
  router.with(http.Options { time_limit: 10m, cpu: 60s }, group => {
    group.change("POST /payroll-runs", run_payroll)
  })
}

// A run reads this many families at a time, which bounds its memory.
const batch_size = 200

pub type LineType = deduction | adjustment
pub LineType is Json, Row

// `run` is the month of the pay that it's taken from, and `month` is the one that it pays for. A
// refund is a negative adjustment.
pub data Line is Json, Row {
  employee_id: Int,
  run: YearMonth,
  month: YearMonth,
  kind: PlanKind,
  type: LineType,
  cents: Int,
}

data Run is Json, Row { month: YearMonth, ran_on: Date, deducted_cents: Int, adjusted_cents: Int }

fn list_runs(admin: Admin, paging: Paging) -> Page<Run> {
  db.page<Run>(access.runs_to_edit(admin), "month", paging.page())
}

fn list_lines(admin: Admin, edit tx: Tx, month: YearMonth, paging: Paging) -> Page<Line> {
  _ = error.found(tx.one<Run>("select * from {access.runs_to_edit(admin)} where month = {month}"))
  lines = access.all_lines(admin).where("run = {month}")
  tx.page<Line>(lines, "employee_id, month, kind", paging.page())
}

pub fn last_run(edit tx: Tx) -> YearMonth? {
  tx.one<YearMonth>("select month from {access.run_months()} order by month desc limit 1")
}

data NewRun is Json { month: YearMonth }

// It's one transaction, so everyone is charged or nobody is.
fn run_payroll(admin: Admin, edit tx: Tx, new: NewRun) -> Created<Run> {
  today = calendar.today()
  if new.month.first_day() > today {
    fail error.conflict("That month hasn't begun.", code: "month_not_begun")
  }

  if last_run(edit tx) is some(last) and last.months_until(new.month) <= 0 {
    fail error.conflict("Payroll has run for that month or a later one.", code: "already_run")
  }

  offered = plans.load_all(edit tx)
  employee_ids =
    tx.all<Int>("select id from {access.accounts(admin)} where role = 'employee' order by id")
  var run = Run { month: new.month, ran_on: today, deducted_cents: 0, adjusted_cents: 0 }
  for batch in employee_ids.chunks(batch_size) {
    lines = lines_due(admin, edit tx, batch, offered, new.month)
    _ = tx.insert_all(access.all_lines(admin), lines)
    run.deducted_cents += total(lines, :deduction)
    run.adjusted_cents += total(lines, :adjustment)
  }

  tx.insert(access.runs_to_edit(admin), run)
  Created(run)
}

pub fn total(lines: [Line], wanted: LineType) -> Int {
  lines.sum(line => if line.type == wanted { line.cents } else { 0 })
}

data Charged is Row { employee_id: Int, month: YearMonth, kind: PlanKind, cents: Int }

fn lines_due(
  admin: Admin,
  edit tx: Tx,
  employee_ids: [Int],
  offered: [Plan],
  run: YearMonth,
) -> List<Line> {
  reach = access.reach_of(admin, employee_ids)
  var charged = Map<Int, Amounts>()
  for sum in tx.all<Charged>("""
    select employee_id, month, kind, sum(cents)::bigint as cents from {access.lines(reach)}
    group by employee_id, month, kind
    """) {
    charged.get_or_insert(sum.employee_id, Amounts())[Item { month: sum.month, kind: sum.kind }] =
      sum.cents
  }

  var lines = List<Line>()
  for employee_id, household in families.load_households(edit tx, reach) {
    owed = premiums.owed(household, offered, run)
    for item, cents in premiums.still_due(owed, charged.swap_remove(employee_id) else Amounts()) {
      line_type: LineType = if item.month == run { :deduction } else { :adjustment }
      lines.push(Line {
        employee_id,
        run,
        month: item.month,
        kind: item.kind,
        type: line_type,
        cents,
      })
    }
  }

  lines
}
