// Monthly payroll runs. A run deducts its own month's premiums, and adjusts any earlier month for
// which what was charged is no longer what's owed.
import error
import json { Json }
import sql { Row }
import time { Date, YearMonth }
import server/db { Page, Tx }
import server/http { Created }
import server/verbs { Verbs }
import ./access { Admin, Reach }
import ./api { Paging }
import ./calendar
import ./families
import ./offer
import ./rules/days { NearMonth }
import ./rules/ledger { Batch, Line }
import ./rules/premiums { Amounts, Item }

pub fn add_routes(edit router: http.Router<Text>) {
  router.read("GET /payroll-runs", list_runs)
  router.query("GET /payroll-runs/:month/lines", list_lines)

  // A run looks at every month of every employee. Its month stops a repeat, so it needs no
  // idempotency key.
  router.with(http.Options { time_limit: 10m, cpu: 60s, memory: 1 << 30 }, group => {
    group.write("POST /payroll-runs", run_payroll)
  })
}

const batch_size = 200  // families that a run reads at a time
const lines_per_insert = 5_000

data Run is Json, Row { month: YearMonth, ran_on: Date, deducted_cents: Int, adjusted_cents: Int }

fn list_runs(admin: Admin, paging: Paging) -> Page<Run> {
  db.page<Run>(access.all_runs(admin), "month", paging.page())
}

fn list_lines(admin: Admin, edit tx: Tx, month: YearMonth, paging: Paging) -> Page<Line> {
  _ = error.found(tx.one<Run>("select * from {access.all_runs(admin)} where month = {month}"))
  lines = access.all_lines(admin).where("run = {month}")
  tx.page<Line>(lines, "employee_id, month, kind", paging.page())
}

// ## A run
// No part of it is serializable. While such a transaction is open, Postgres keeps the predicate
// locks of every other that commits, and soon runs out of them. Only a run adds lines, so what a
// draft takes to have been charged stays true until another run is saved. It's therefore enough
// that runs take turns to save. News that a draft misses is left to the next run.

data NewRun is Json { month: NearMonth }
data Draft { month: YearMonth, follows: YearMonth?, lines: List<Line> }

fn run_payroll(admin: Admin, request: http.Request, new: NewRun) -> Created<Run> {
  draft = draft_run(admin, request, new)
  Created(db.bulk_transaction(tx => save_run(admin, edit tx, draft)))
}

fn draft_run(admin: Admin, request: http.Request, new: NewRun) -> Draft {
  if new.month.first_day() > calendar.today() {
    fail error.conflict("That month hasn't begun.", code: "month_not_begun")
  }

  (follows, employee_ids) = db.snapshot(
    tx => (
      access.last_run(edit tx),
      tx.all<Int>("select id from {access.accounts(admin)} where role = 'employee' order by id"),
    )
  )

  check_order(follows, new.month)
  var lines = List<Line>()
  for ids in employee_ids.chunks(batch_size) {
    batch = db.snapshot(tx => load_batch(edit tx, access.reach_of(admin, ids)))
    lines.append(request.compute(() => ledger.lines_due(batch, new.month)))
  }

  Draft { month: new.month, follows, lines }
}

// It's one transaction, so everyone is charged or nobody is.
fn save_run(admin: Admin, edit tx: Tx, draft: Draft) -> Run {
  // Only a run takes this lock. The next statement sees any run that was saved during the wait.
  tx.execute("select pg_advisory_xact_lock(hashtext(current_schema() || '.payroll_run'))")
  latest = access.last_run(edit tx)
  check_order(latest, draft.month)
  if latest != draft.follows {
    fail error.conflict("Another run was saved meanwhile, so send this again.", code: "overtaken")
  }

  run = Run {
    month: draft.month,
    ran_on: calendar.today(),
    deducted_cents: ledger.total(draft.lines, :deduction),
    adjusted_cents: ledger.total(draft.lines, :adjustment),
  }

  tx.insert(access.all_runs(admin), run)
  for lines in draft.lines.chunks(lines_per_insert) {
    _ = tx.insert_all(access.all_lines(admin), lines)
  }

  run
}

fn check_order(latest: YearMonth?, month: YearMonth) {
  if latest is some(last) and last.months_until(month) <= 0 {
    fail error.conflict("Payroll has run for that month or a later one.", code: "already_run")
  }
}

data Charged is Row { employee_id: Int, item: Item, cents: Int }

fn load_batch(edit tx: Tx, reach: Reach) -> Batch {
  sums = tx.all<Charged>("""
    select employee_id, month, kind, sum(cents)::bigint as cents from {access.lines(reach)}
    group by employee_id, month, kind
    """)

  var charged = Map<Int, Amounts>()
  for sum in sums {
    charged.get_or_insert(sum.employee_id, Amounts())[sum.item] = sum.cents
  }

  households = families.load_households(edit tx, reach)
  Batch { households, charged, offered: offer.load_plans(edit tx) }
}
