// Administrators add other administrators, and hand out everyone's tokens.
import error
import json { Json }
import sql { Row }
import server/auth
import server/db { Tx }
import server/http { Created }
import server/row
import server/verbs { Verbs }
import ./access { Admin, Role }

pub fn add_routes(edit router: http.Router<Text>) {
  router.change("POST /admins", add_admin)

  // A token is never stored, so a retry can't be sent the same one. It gets a new one.
  router.change("POST /accounts/:id/token", replace_token, key: :ignored)
}

pub type Name = Text where 1 <= it.char_count() <= 100
pub data Added is Json, Row { id: Int }

pub fn add(admin: Admin, edit tx: Tx, name: Name, role: Role) -> Added {
  row.required(
    tx.execute_one<Added>(
      "insert into {access.accounts(admin)} (name, role) values ({name}, {role}) returning id"
    )
  )
}

data NewAdmin is Json { name: Name }

fn add_admin(admin: Admin, edit tx: Tx, new: NewAdmin) -> Created<Added> {
  Created(add(admin, edit tx, new.name, :admin))
}

// The account's last token stops working.
fn replace_token(admin: Admin, edit tx: Tx, id: Int) -> http.Response {
  if id == access.first_admin_id {
    fail error.conflict("Change ADMIN_TOKEN and restart instead.", code: "token_is_a_setting")
  }

  token = auth.new_token()
  tx.must_change("update {access.accounts(admin)} set token_hash = {token.hash} where id = {id}")
  http.json_with_token(201, "token", token)
}
