// Helpers for tests that run the real server beside an empty database, on a simulated network and
// clock. The clock starts on Monday 2027-03-01, just after 09:00 UTC.
import json
import keys { FakeKeys }
import server/db { Schema }
import server/scenarios { TestClient, as_user }
import server/test_db
import ./database
import ./main

const admin_token: Str = "the admin's token for tests"

// The test database accepts any client, so its password is empty.
pub fn fake_keys() -> FakeKeys {
  FakeKeys.with_keys([("DATABASE_URL", "".bytes), ("ADMIN_TOKEN", admin_token.bytes)])
}

fn with_token(name: Str, token: Str) -> TestClient {
  as_user(name).with_header("authorization", "Bearer {token}")
}

pub fn admin() -> TestClient { with_token("admin", admin_token) }

pub data Person { id: Int, client: TestClient }

pub fn add_person(name: Str, role: Str = "teacher") -> Person {
  body = json.object().put("name", name).put("role", role).finish()
  id = admin().post("/accounts", body).int_at("id")
  Person { id, client: with_token(name, admin().post("/accounts/{id}/token", "").text_at("token")) }
}

pub fn with_server(scene: fn()) { test_db.run(main.main, database.Migrations.steps, scene) }

// It's paid in March, April and May, and takes three days' notice.
pub fn add_term() -> Int {
  body = `{"name":"Spring","starts_on":"2027-03-01","ends_on":"2027-05-31","notice_days":3}`
  admin().post("/terms", body).int_at("id")
}

pub fn hire(term: Int, teacher: Person) -> Int {
  body = json.object().put("teacher_id", teacher.id).finish()
  admin().post("/terms/{term}/contracts", body).int_at("id")
}

// At this rate, a minute is worth 1.00.
pub fn line_json(
  group: Str,
  at: Str,
  weeks: Int = 1,
  minutes: Int = 60,
  work: Str = "class",
  rate: Int = 60,
) -> Text {
  session = json.object().put("at", at).put("minutes", minutes).put("weeks", weeks).finish()
  """
    \{"group":"{group}","work":"{work}","hourly_rate":{rate},"sessions":[{session}]}
    """
}
