// These tests run the real server beside an empty database, on a simulated network and clock.
import json
import keys { FakeKeys }
import server/db { Schema }
import server/scenarios { TestClient, anonymous, as_user }
import server/test_db
import ./program { Program }
import ./samples { heron_json }

with scenarios

const admin_token: Str = "the admin's token for tests"

// The test database accepts any client, so its password is empty.
with Keys, KeyChecks =
  FakeKeys.with_keys([("DATABASE_URL", "".bytes), ("ADMIN_TOKEN", admin_token.bytes)])

fn with_server(scene: fn()) { test_db.run(main, database.Migrations.steps, scene) }

fn with_token(name: Str, token: Str) -> TestClient {
  as_user(name).with_header("authorization", "Bearer {token}")
}

fn admin() -> TestClient { with_token("admin", admin_token) }

fn hire(name: Str, role: Str) -> TestClient {
  id = admin()
    .post("/accounts", json.object().put("name", name).put("role", role).finish())
    .int_at("id")
  with_token(name, admin().post("/accounts/{id}/token", "").text_at("token"))
}

test "only an engineer adds a well" {
  with_server(() => {
    expect anonymous().post("/wells", heron_json).status() == 401
    expect with_token("eve", "a guess").post("/wells", heron_json).status() == 401
    expect hire("hal", "hand").post("/wells", heron_json).status() == 403
    expect hire("ena", "engineer").post("/wells", heron_json).int_at("id") == 1
  })
}

test "only the admin manages accounts, and a token ends when it's replaced or revoked" {
  with_server(() => {
    (ena, hal) = (hire("ena", "engineer"), hire("hal", "hand"))
    expect ena.post("/accounts", `{"name":"eve","role":"admin"}`).status() == 403
    expect ena.post("/accounts/3/token", "").status() == 403
    expect ena.delete("/accounts/3/token").status() == 403
    expect hal.get("/accounts").text_at("items.1.name") == "ena"

    expect admin().post("/accounts/2/token", "").status() == 201
    expect admin().delete("/accounts/3/token").status() == 204
    expect ena.get("/accounts").status() == 401 and hal.get("/accounts").status() == 401
  })
}

test "a well's program is read back as it was sent" {
  with_server(() => {
    (ena, hal) = (hire("ena", "engineer"), hire("hal", "hand"))
    expect ena.post("/wells", heron_json.replace(`"top_m": 100`, `"top_m": 90`)).status() == 400
    expect ena.post("/wells", heron_json).status() == 201
    expect hal.get("/wells").json_at("items") == `[{"id":1,"name":"Heron 1"}]`
    expect json.decode<Program>(hal.get("/wells/1").json_at("program")) == samples.heron()
    expect hal.get("/wells/2").status() == 404
  })
}
