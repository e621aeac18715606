// How a scene begins, and how its time passes. A scene runs the real server beside an empty
// database, on a simulated network and clock. The clock starts on 2027-03-01.
import sql
import server/db { Schema }
import server/scenarios { day, kill, move_clock, start, wait }
import server/test_db
import ../../database
import ../../main
import ../../rules/samples
import ./admin { add_plan, add_window, run_payroll }

pub const admin_token: Str = "the admin's token for tests"
pub const admin_setting: Str = "ADMIN_TOKEN={admin_token}"

pub fn with_server(settings: [Str] = [], scene: fn()) {
  test_db.run(main.main, database.Migrations.steps, settings: [admin_setting] + settings, scene)
}

pub const basic_id = 1
pub const gold_id = 2
pub const dental_id = 3

// Each window's `opens_on`, `closes_on` and `coverage_starts_on`.
pub const in_march: [Str; 3] = ["2027-03-01", "2027-03-15", "2027-07-01"]
const in_november: [Str; 3] = ["2027-11-01", "2027-11-15", "2028-01-01"]

// Basic, Gold and a dental plan are on offer. A statement is empty until payroll has run, so a
// scene that reads one can begin with a `last_run`.
pub fn with_plans(
  today: Str = "2027-03-01",
  window: [Str; 3] = in_november,
  last_run: Str? = none,
  scene: fn(),
) {
  with_server(() => {
    move_clock(time_until(today))
    _ = [add_plan("Basic"), add_plan("Gold"), add_plan("Teeth", "dental")]
    _ = add_window(window[0], window[1], window[2])
    if last_run is some(month) { expect run_payroll(month).status() == 201 }
    scene()
  })
}

fn time_until(date: Str) -> Duration {
  day * (samples.day(date) - Clock.now().seconds() / day.seconds())
}

// Time passes quickest while the server is off.
pub fn skip_to(date: Str) {
  kill()
  wait(time_until(date))
  start([])
}

// Sends the statements in one transaction, as another program or a mistaken route could. Returns
// "saved", or else why not.
pub fn send_sql(statements: [sql.Statement]) -> Text {
  with db.Pool = db.new_pool(), db.Db = test_db.of_scene() {
    db.transaction(tx => {
      for statement in statements { tx.execute(statement) }
    }) catch e {
      return "{e.detail()}"
    }
  }

  "saved"
}
