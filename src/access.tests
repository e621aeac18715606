// Tries writes that no route makes today, to show that a mistaken one would be refused.
import fake_net
import server/db { Schema }
import server/test_db
import ./database
import ./rules/family { Event }
import ./rules/permission { Window }
import ./rules/samples { date, event }

with fake_net.Network = test_db.network(),
  Net = fake_net.FakeNet {},
  test_db.TestDb = test_db.new(database.Migrations.steps)

// Employee 2 has a pending event and a verified one on March 1, which is also when the coverage of
// the open window starts. So a change could be moved among them with nothing else altered.
fn add_rows(edit tx: Tx) {
  tx.execute("insert into account values (2, 'Ann', 'employee')")
  tx.execute("insert into member values (1, 2, 'employee', 'Ann', '1980-01-01', 'ANN')")
  tx.execute("insert into event values (1, 2, 'hire', 1, '2027-03-01', '2027-02-20', 'pending')")
  tx.execute("insert into event values (2, 2, 'hire', 1, '2027-03-01', '2027-02-20', 'verified')")
  tx.execute("insert into enrollment_window values (1, '2027-02-15', '2027-02-25', '2027-03-01')")
  tx.execute("insert into enrollment_window values (2, '2028-02-15', '2028-02-25', '2028-03-01')")
}

// Returns 201 if the change is saved. Otherwise the database is left empty.
fn status_of_waiver(permit: Permit, event_id: Int?, window_id: Int?) -> Int {
  test_db.connect(connection => with db.Pool = db.new_pool(), db.Db = connection {
    db.transaction(tx => {
      add_rows(edit tx)
      tx.execute("""
        insert into {new_changes(Insider { employee_id: 2, is_admin: false }, permit)}
          (employee_id, action, kind, event_id, window_id, made_on, starts_on)
        values (2, 'waive', 'medical', {event_id}, {window_id}, '2027-02-20', '2027-03-01')
        """)
    }) catch e {
      return e.status
    }

    201
  })
}

test "a change is saved only with the event that permitted it" {
  pending = Event { ..event(:hire, "2027-03-01", status: :pending), id: 1 }
  permit = permission.by_event(pending, :waive, date("2027-02-20"))
  expect status_of_waiver(permit, 2, none) == 403
  expect status_of_waiver(permit, none, 1) == 403
  expect status_of_waiver(permit, 1, none) == 201
}

test "a change is saved only with the window that permitted it" {
  window = Window {
    id: 1,
    opens_on: date("2027-02-15"),
    closes_on: date("2027-02-25"),
    coverage_starts_on: date("2027-03-01"),
  }

  permit = permission.by_window([window], :waive, date("2027-02-20"))
  expect status_of_waiver(permit, 2, none) == 403
  expect status_of_waiver(permit, none, 2) == 403
  expect status_of_waiver(permit, none, 1) == 201
}
