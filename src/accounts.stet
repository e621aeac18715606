// Administrators add other administrators, and hand out everyone's tokens.
import error
import json { Json }
import server/auth
import server/db { Tx }
import server/http { Created }
import server/row
import server/verbs { Verbs }
import ./access { Admin }
import ./api { Added, Name }

pub fn add_routes(edit router: http.Router<Text>) {
  router.change("POST /admins", add_admin)

  // A token is never stored, so a retry can't be sent the same one. It gets a new one.
  router.change("POST /accounts/:id/token", replace_token, key: :ignored)
}

data NewAdmin is Json { name: Name }

fn add_admin(admin: Admin, edit tx: Tx, new: NewAdmin) -> Created<Added> {
  Created(
    row.required(
      tx.execute_one<Added>(
        "insert into {access.accounts(admin)} (name, role) values ({new.name}, 'admin') returning id"
      )
    )
  )
}

// The account's last token stops working.
fn replace_token(admin: Admin, edit tx: Tx, id: Int) -> http.Response {
  if id == access.first_admin_id {
    fail error.conflict("Change ADMIN_TOKEN and restart instead.", code: "token_is_a_setting")
  }

  token = auth.new_token()
  tx.must_change("update {access.accounts(admin)} set token_hash = {token.hash} where id = {id}")
  http.json_with_token(201, "token", token)
}
