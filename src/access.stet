// Who is calling, and which rows they may reach. A statement takes each table from one of these
// functions, so a handler can't forget to narrow it to what its caller may see.

import keys
import sql { Row }
import server/auth
import server/http { Staff }
import server/tables

// ## Callers

// In order of rank, since the library knows a role by its number.
pub type Role = employee | admin
pub Role is Row

pub type Admin = Staff<Text>

// The first migration adds this account, which is an administrator's.
const admin_id: Str = "1"

data TokenOwner is Row { id: Int, role: Role }

// The admin's token is a setting. Every other is stored, as its hash.
pub fn sign_in(request: http.SignInRequest, admin_token: keys.Key) -> auth.SignIn<Text> {
  proof = auth.verify_key("ADMIN_TOKEN", request.bearer(), admin_token) catch e {
    return auth.key_unavailable(e)
  }

  if proof is not none {
    return auth.by_proof_lookup(proof, _ => :found(copy admin_id, Int(Role.admin)))
  }

  auth.by_hash(request.bearer(), hash => {
    owner = Accounts.whole().find_by_token<TokenOwner>("token_hash", hash) else return :unknown
    :found("{owner.id}", Int(owner.role))
  })
}

// ## Accounts

pub type Accounts {}

Accounts is tables.OfMember {
  name = "account"
  member_column = "id"
}

pub fn accounts(admin: Admin) -> sql.Writable<Accounts, sql.Everyone> {
  Accounts.whole().for_staff(admin)
}

// ## What the employer offers
// Anyone who's signed in may read these.

pub type Plans {}
Plans is tables.Shared { name = "plan" }

pub fn plans() -> sql.Rows<Plans> { Plans.rows().read_only() }
pub fn plans_to_edit(_: Admin) -> sql.Writable<Plans, sql.Everyone> { Plans.rows() }

pub type PriceChanges {}
PriceChanges is tables.Shared { name = "price_change" }

pub fn price_changes() -> sql.Rows<PriceChanges> { PriceChanges.rows().read_only() }

pub fn price_changes_to_edit(_: Admin) -> sql.Writable<PriceChanges, sql.Everyone> {
  PriceChanges.rows()
}

pub type Windows {}
Windows is tables.Shared { name = "enrollment_window" }

pub fn windows() -> sql.Rows<Windows> { Windows.rows().read_only() }
pub fn windows_to_edit(_: Admin) -> sql.Writable<Windows, sql.Everyone> { Windows.rows() }
