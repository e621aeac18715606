// The annual enrollment windows.
import error
import json { Json }
import server/db { Tx }
import server/http { Created, SignedIn }
import server/verbs { Verbs }
import ./access { Admin }
import ./api { Added }
import ./offer
import ./rules/days { NearDate }
import ./rules/permission { Window }

pub fn add_routes(edit router: http.Router<Text>) {
  router.query("GET /windows", list_windows)
  router.change("POST /windows", add_window)
  router.change("DELETE /windows/:id", delete_window)
}

data WindowList is Json { windows: List<Window> }

fn list_windows(_: SignedIn<Text>, edit tx: Tx) -> WindowList {
  WindowList { windows: offer.load_windows(edit tx) }
}

data NewWindow is Json { opens_on: NearDate, closes_on: NearDate, coverage_starts_on: NearDate }

fn add_window(admin: Admin, edit tx: Tx, new: NewWindow) -> Created<Added> {
  if not (new.opens_on <= new.closes_on < new.coverage_starts_on) {
    fail error.bad_request("A window has to open, and then close before its coverage starts.")
  }

  added = tx.execute_one<Added>("""
    insert into {access.windows_to_edit(admin)} (opens_on, closes_on, coverage_starts_on)
    values ({new.opens_on}, {new.closes_on}, {new.coverage_starts_on})
    on conflict do nothing returning id
    """)
    else fail error.conflict("Another window has those days, or that year.", code: "window_clash")

  Created(added)
}

// If a change was made in it, its foreign key refuses this with 409.
fn delete_window(admin: Admin, edit tx: Tx, id: Int) {
  tx.must_change("delete from {access.windows_to_edit(admin)} where id = {id}")
}
