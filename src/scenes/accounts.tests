// Administrators, and everyone's tokens.
import server/scenarios { TestClient, anonymous }
import ./helpers/admin { admin, keyed, outcome, sign_in, with_token }
import ./helpers/setup { with_server }
import ./helpers/staff { hire }

with scenarios

test "an administrator adds another, and a new token ends the last one" {
  with_server(() => {
    expect anonymous().post("/admins", `{"name":"Hal"}`).status() == 401
    id = admin().post("/admins", `{"name":"Hal"}`).int_at("id")
    hal = sign_in("hal", id)
    expect hal.post("/admins", `{"name":"Ida"}`).status() == 201
    expect admin().post("/accounts/{id}/token", "").status() == 201
    expect hal.post("/admins", `{"name":"Joe"}`).status() == 401
    expect admin().post("/accounts/99/token", "").status() == 404
  })
}

test "replacing the first administrator's token doesn't pretend to end ADMIN_TOKEN" {
  with_server(() => {
    expect outcome(admin().post("/accounts/1/token", "")) == "409 token_is_a_setting"
  })
}

test "no account ever has two tokens that work" {
  with_server(() => {
    hal = admin().post("/admins", `{"name":"Hal"}`).int_at("id")
    ann = hire("ann")
    (id, first) = [(1, admin()), (hal, sign_in("hal", hal)), (ann.id, copy ann.client)][each(0..3)]

    var holders: List<TestClient> = [first]
    for _ in 0..2 {
      issued = admin().post("/accounts/{id}/token", "")
      if issued.status() == 201 { holders.push(with_token("next", issued.text_at("token"))) }
      expect holders.count(holder => holder.get("/plans").status() == 200) == 1
    }
  })
}

test "a request for a token that's sent again with its idempotency key gets a new token" {
  with_server(() => {
    ann = hire("ann")
    tokens = [0, 1].map(_ => keyed(admin(), "token").post("/accounts/{ann.id}/token", ""))
    statuses =
      tokens.map(issued => with_token("ann", issued.text_at("token")).get(ann.path).status())
    expect statuses == [401, 200]
  })
}
