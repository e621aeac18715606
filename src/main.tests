// These tests run the real server beside an empty database, on a simulated network and clock. The
// clock starts on 2027-03-01.
import keys { FakeKeys }
import server/db { Schema }
import server/scenarios { TestClient, anonymous, as_user }
import server/test_db

with scenarios

const admin_token: Str = "the admin's token for tests"

// The test database accepts any client, so its password is empty.
with Keys, KeyChecks =
  FakeKeys.with_keys([("DATABASE_URL", "".bytes), ("ADMIN_TOKEN", admin_token.bytes)])

fn with_server(scene: fn()) { test_db.run(main, database.Migrations.steps, scene) }

fn with_token(name: Str, token: Str) -> TestClient {
  as_user(name).with_header("authorization", "Bearer {token}")
}

fn admin() -> TestClient { with_token("admin", admin_token) }

fn sign_in(name: Str, account_id: Int) -> TestClient {
  with_token(name, admin().post("/accounts/{account_id}/token", "").text_at("token"))
}

// ## Accounts

test "an administrator adds another, and a new token ends the last one" {
  with_server(() => {
    expect anonymous().post("/admins", `{"name":"Hal"}`).status() == 401
    id = admin().post("/admins", `{"name":"Hal"}`).int_at("id")
    hal = sign_in("hal", id)
    expect hal.post("/admins", `{"name":"Ida"}`).status() == 201
    expect admin().post("/accounts/{id}/token", "").status() == 201
    expect hal.post("/admins", `{"name":"Joe"}`).status() == 401
    expect admin().post("/accounts/99/token", "").status() == 404
  })
}
