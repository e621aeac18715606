// An employee's statement sets what payroll has taken beside what they owe.
import server/db { Tx }
import server/http
import server/verbs { Verbs }
import ./access { Insider }
import ./families
import ./offer
import ./rules/ledger { Line, Statement }

pub fn add_routes(edit router: http.Router<Text>) {
  router.read("GET /employees/:employee_id/statement", show_statement)
}

// A very large family takes a while, so this gives up its connection and lets other requests run.
fn show_statement(insider: Insider, request: http.Request) -> Statement {
  (last_run, lines, household, offered) = db.snapshot(
    tx => (
      access.last_run(edit tx),
      tx.all<Line>("select * from {access.lines(insider.reach())} order by run, month, kind"),
      families.load_household(edit tx, insider),
      offer.load_plans(edit tx),
    )
  )

  through = last_run else return Statement {}
  request.compute(() => ledger.statement(household, offered, through, lines))
}
