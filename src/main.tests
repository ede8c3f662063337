// These tests run the real server beside an empty database, on a simulated network and clock.
import json
import keys { FakeKeys }
import server/db { Schema }
import server/scenarios { TestClient, anonymous, as_user }
import server/test_db

with scenarios

const admin_token: Str = "the admin's token for tests"

// The test database accepts any client, so its password is empty.
with Keys, KeyChecks =
  FakeKeys.with_keys([("DATABASE_URL", "".bytes), ("ADMIN_TOKEN", admin_token.bytes)])

fn with_server(scene: fn()) { test_db.run(main, database.Migrations.steps, scene) }

// ## Accounts

fn with_token(name: Str, token: Str) -> TestClient {
  as_user(name).with_header("authorization", "Bearer {token}")
}

fn admin() -> TestClient { with_token("admin", admin_token) }

fn add_account(name: Str, role: Str, clearance: Str = "staff") -> TestClient {
  body = json.object().put("name", name).put("role", role).put("clearance", clearance).finish()
  id = admin().post("/accounts", body).int_at("id")
  with_token(name, admin().post("/accounts/{id}/token", "").text_at("token"))
}

test "only admins manage accounts, and a token ends when it's replaced or revoked" {
  with_server(() => {
    (ann, bo) = (add_account("ann", "admin"), add_account("bo", "curator", "reading_room"))
    expect ann.get("/accounts").text_at("items.2.clearance") == "reading_room"
    expect bo.get("/accounts").status() == 403 and anonymous().get("/accounts").status() == 401
    expect bo.post("/accounts/2/token", "").status() == 403
    expect ann.post("/accounts", `{"name":"bo","role":"admin","clearance":"staff"}`).status() == 409

    expect ann.delete("/accounts/3/token").status() == 204
    expect bo.get("/accounts").status() == 401
    expect admin().post("/accounts/2/token", "").status() == 201
    expect ann.get("/accounts").status() == 401
  })
}
