// What payroll takes and gives back, line by line.
import json { Json }
import sql { Row }
import time { YearMonth }
import ./cover { Household }
import ./premiums { Amounts, Item }
import ./prices { Plan, PlanKind }

pub type LineType = deduction | adjustment
pub LineType is Json, Row

// `run` is the month of the pay that it's taken from, and `month` is the one that it pays for. A
// refund is a negative adjustment.
pub data Line is Json, Row {
  employee_id: Int,
  run: YearMonth,
  month: YearMonth,
  kind: PlanKind,
  type: LineType,
  cents: Int,
}

pub fn total(lines: [Line], wanted: LineType) -> Int {
  claim result == lines.filter(line => line.type == wanted).sum(line => line.cents)

  lines.sum(line => if line.type == wanted { line.cents } else { 0 })
}

// ## A run

// Both are by the employee's id.
pub data Batch { households: Map<Int, Household>, charged: Map<Int, Amounts> }

spec fn Batch.charged_for(self, employee_id: Int, item: Item) -> Int {
  if @charged.get(employee_id) is some(amounts) { amounts.get(item) else 0 } else { 0 }
}

spec fn taken_from(lines: [Line], employee_id: Int, item: Item) -> Int {
  lines.sum(
    line => if line.employee_id == employee_id
        and line.month == item.month
        and line.kind == item.kind {
      line.cents
    } else {
      0
    }
  )
}

pub fn lines_due(batch: Batch, offered: [Plan], run: YearMonth) -> List<Line> {
  // With these lines, everyone has paid each premium up to the run's month, and nothing else.
  claim every employee_id, household in batch.households {
    every item: Item {
      batch.charged_for(employee_id, item) + taken_from(result, employee_id, item)
        == (premiums.owed(household, offered, run).get(item) else 0)
    }
  }

  claim every line in result {
    batch.households.has(line.employee_id)
      and line.run == run
      and line.cents != 0
      and (line.type is :deduction) == (line.month == run)
  }

  var lines = List<Line>()
  for employee_id, household in batch.households {
    invariant every id: Int {
      every item: Item {
        taken_from(lines, id, item)
          == if batch.households.get(id) is some(done) and not _rest.has(id) {
            (premiums.owed(done, offered, run).get(item) else 0) - batch.charged_for(id, item)
          } else {
            0
          }
      }
    }

    owed = premiums.owed(household, offered, run)
    due = premiums.still_due(owed, batch.charged.get(employee_id) else Amounts())
    add_lines(edit lines, employee_id, run, due)
  }

  lines
}

fn add_lines(edit lines: List<Line>, employee_id: Int, run: YearMonth, due: Amounts) {
  claim every id: Int {
    every item: Item {
      taken_from(lines, id, item)
        == taken_from(old lines, id, item)
          + (if id == employee_id { due.get(item) else 0 } else { 0 })
    }
  }

  for item, cents in due {
    invariant every id: Int {
      every other: Item {
        taken_from(lines, id, other)
          == taken_from(old lines, id, other)
            + (if id == employee_id and not _rest.has(other) { due.get(other) else 0 } else { 0 })
      }
    }

    line_type: LineType = if item.month == run { :deduction } else { :adjustment }
    lines.push(Line {
      employee_id,
      run,
      month: item.month,
      kind: item.kind,
      type: line_type,
      cents,
    })
  }
}
