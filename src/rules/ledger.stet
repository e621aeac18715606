// What payroll takes and gives back, line by line.
import json { Json }
import sql { Row }
import time { YearMonth }
import ./cover { Household }
import ./premiums { Amounts, Item }
import ./prices { Plan, PlanKind }

pub type LineType = deduction | adjustment
pub LineType is Json, Row

// `run` is the month of the pay that it's taken from, and `month` is the one that it pays for. A
// refund is a negative adjustment.
pub data Line is Json, Row {
  employee_id: Int,
  run: YearMonth,
  month: YearMonth,
  kind: PlanKind,
  type: LineType,
  cents: Int,
}

pub fn total(lines: [Line], wanted: LineType) -> Int {
  claim result == lines.filter(line => line.type == wanted).sum(line => line.cents)

  lines.sum(line => if line.type == wanted { line.cents } else { 0 })
}

// ## A run

// It's all read at one moment, so `offered` has every plan that's been chosen. The maps are by the
// employee's id.
pub data Batch { households: Map<Int, Household>, charged: Map<Int, Amounts>, offered: List<Plan> }

spec fn Batch.charged_for(self, employee_id: Int, item: Item) -> Int {
  if @charged.get(employee_id) is some(amounts) { amounts.get(item) else 0 } else { 0 }
}

spec fn taken_from(lines: [Line], employee_id: Int, item: Item) -> Int {
  lines.sum(
    line => if line.employee_id == employee_id
        and line.month == item.month
        and line.kind == item.kind {
      line.cents
    } else {
      0
    }
  )
}

pub fn lines_due(batch: Batch, run: YearMonth) -> List<Line> {
  // With these lines, everyone has paid each premium up to the run's month, and nothing else.
  claim every employee_id, household in batch.households {
    every item: Item {
      batch.charged_for(employee_id, item) + taken_from(result, employee_id, item)
        == (premiums.owed(household, batch.offered, run).get(item) else 0)
    }
  }

  claim every line in result {
    batch.households.has(line.employee_id)
      and line.run == run
      and line.cents != 0
      and (line.type is :deduction) == (line.month == run)
  }

  var lines = List<Line>()
  for employee_id, household in batch.households {
    invariant every id: Int {
      every item: Item {
        taken_from(lines, id, item)
          == if batch.households.get(id) is some(done) and not _rest.has(id) {
            (premiums.owed(done, batch.offered, run).get(item) else 0) - batch.charged_for(id, item)
          } else {
            0
          }
      }
    }

    owed = premiums.owed(household, batch.offered, run)
    due = premiums.still_due(owed, batch.charged.get(employee_id) else Amounts())
    add_lines(edit lines, employee_id, run, due)
  }

  lines
}

fn add_lines(edit lines: List<Line>, employee_id: Int, run: YearMonth, due: Amounts) {
  claim every id: Int {
    every item: Item {
      taken_from(lines, id, item)
        == taken_from(old lines, id, item)
          + (if id == employee_id { due.get(item) else 0 } else { 0 })
    }
  }

  for item, cents in due {
    invariant every id: Int {
      every other: Item {
        taken_from(lines, id, other)
          == taken_from(old lines, id, other)
            + (if id == employee_id and not _rest.has(other) { due.get(other) else 0 } else { 0 })
      }
    }

    line_type: LineType = if item.month == run { :deduction } else { :adjustment }
    lines.push(Line {
      employee_id,
      run,
      month: item.month,
      kind: item.kind,
      type: line_type,
      cents,
    })
  }
}

// ## A statement

pub data Pending is Json { month: YearMonth, kind: PlanKind, cents: Int }

// It covers the months up to the latest run. What's owed is the sum of the other three totals.
pub data Statement {
  through: YearMonth? = none,
  owed_cents: Int = 0,
  deducted_cents: Int = 0,
  adjusted_cents: Int = 0,
  pending_cents: Int = 0,
  lines: List<Line> = [],
  pending_adjustments: List<Pending> = [],  // The next run will make these.
}

pub Statement is Json { writes_null = true }

spec fn paid_for(lines: [Line], item: Item) -> Int {
  lines.sum(line => if line.month == item.month and line.kind == item.kind {
    line.cents
  } else {
    0
  })
}

spec fn pending_for(pending: [Pending], item: Item) -> Int {
  pending.sum(due => if due.month == item.month and due.kind == item.kind { due.cents } else { 0 })
}

// `lines` are all of the employee's own.
pub fn statement(
  household: Household,
  offered: [Plan],
  through: YearMonth,
  lines: [Line],
) -> Statement {
  claim result.through == through and result.lines == lines

  // Each total is the sum of what it stands for, and together they balance to the cent.
  claim result.owed_cents == premiums.owed(household, offered, through).values().sum()
  claim result.deducted_cents == total(lines, :deduction)
  claim result.adjusted_cents == total(lines, :adjustment)
  claim result.pending_cents == result.pending_adjustments.sum(due => due.cents)
  claim result.owed_cents == result.deducted_cents + result.adjusted_cents + result.pending_cents

  // So does each month and kind, and one that's settled isn't listed.
  claim every item: Item {
    paid_for(lines, item) + pending_for(result.pending_adjustments, item)
      == (premiums.owed(household, offered, through).get(item) else 0)
  }

  claim every due in result.pending_adjustments { due.cents != 0 }

  owed = premiums.owed(household, offered, through)
  pending = in_order(premiums.still_due(owed, by_item(lines)))
  Statement {
    through,
    owed_cents: owed.values().sum(),
    deducted_cents: total(lines, :deduction),
    adjusted_cents: total(lines, :adjustment),
    pending_cents: pending.sum(due => due.cents),
    lines,
    pending_adjustments: pending,
  }
}

fn by_item(lines: [Line]) -> Amounts {
  claim every item: Item { (result.get(item) else 0) == paid_for(lines, item) }
  claim result.values().sum() == total(lines, :deduction) + total(lines, :adjustment)

  var charged = Amounts()
  for at, line in lines {
    invariant every item: Item { (charged.get(item) else 0) == paid_for(lines[..at], item) }
    invariant charged.values().sum() == lines[..at].sum(done => done.cents)

    charged.get_or_insert(Item { month: line.month, kind: line.kind }, 0) += line.cents
  }

  charged
}

fn in_order(amounts: Amounts) -> List<Pending> {
  claim every item: Item { pending_for(result, item) == (amounts.get(item) else 0) }
  claim result.sum(due => due.cents) == amounts.values().sum()
  claim every due in result {
    amounts.get(Item { month: due.month, kind: due.kind }) == due.cents
  }

  amounts
    .map((item, cents) => Pending { month: item.month, kind: item.kind, cents })
    .sorted_by(due => (due.month.first_day(), due.kind.name))
}
