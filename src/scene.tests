// Helpers for tests that run the real server beside an empty database, on a simulated network and
// clock. The clock starts on Monday 2027-03-01, just after 09:00 UTC.
import json
import keys { FakeKeys }
import sql
import time
import server/db { Schema }
import server/scenarios { Reply, TestClient, as_user, kill, start, wait }
import server/test_db
import ./database
import ./main

const admin_token: Str = "the admin's token for tests"

// The test database accepts any client, so its password is empty.
pub fn fake_keys() -> FakeKeys {
  FakeKeys.with_keys([("DATABASE_URL", "".bytes), ("ADMIN_TOKEN", admin_token.bytes)])
}

fn with_token(name: Str, token: Str) -> TestClient {
  as_user(name).with_header("authorization", "Bearer {token}")
}

pub fn admin() -> TestClient { with_token("admin", admin_token) }

pub data Person { id: Int, client: TestClient }

pub fn add_person(name: Str, role: Str = "teacher") -> Person {
  body = json.object().put("name", name).put("role", role).finish()
  id = admin().post("/accounts", body).int_at("id")
  Person { id, client: sign_in(name, id) }
}

pub fn sign_in(name: Str, id: Int) -> TestClient {
  with_token(name, admin().post("/accounts/{id}/token", "").text_at("token"))
}

pub fn with_settings(settings: [Str], scene: fn()) {
  test_db.run(main.main, database.Migrations.steps, settings: settings, scene)
}

pub fn with_server(scene: fn()) { with_settings([], scene) }

// Moves on to noon of that day. Time passes quickest while the server is off.
pub fn skip_to(day: Str) {
  noon = (time.Date.parse(day) else panic("that's a date")).start_of_day() + 12h
  kill()
  wait(noon - Clock.now())
  start([])
}

// It's paid in March, April and May, and takes three days' notice.
pub fn add_term() -> Int {
  body = `{"name":"Spring","starts_on":"2027-03-01","ends_on":"2027-05-31","notice_days":3}`
  admin().post("/terms", body).int_at("id")
}

// `line` and `sessions` are those that the scene is about, if there are any.
pub data Teacher {
  id: Int,
  client: TestClient,
  contract: Int,
  line: Int = 0,
  sessions: List<Int> = [],
}

pub fn Teacher.person(self) -> Person { Person { id: @id, client: @client } }

// Gives them a contract with no lines.
pub fn hire(term: Int, person: Person) -> Teacher {
  body = json.object().put("teacher_id", person.id).finish()
  contract = admin().post("/terms/{term}/contracts", body).int_at("id")
  Teacher { id: person.id, client: person.client, contract }
}

// At this rate, a minute is worth 1.00.
pub fn line_json(
  group: Str,
  at: Str,
  weeks: Int = 1,
  minutes: Int = 60,
  work: Str = "class",
  rate: Int = 60,
  makeup_for: Str? = none,
) -> Text {
  var session = json.object().put("at", at).put("minutes", minutes).put("weeks", weeks)
  if makeup_for is some(missed) { session = session.put("makeup_for", missed) }
  """
    \{"group":"{group}","work":"{work}","hourly_rate":{rate},"sessions":[{session.finish()}]}
    """
}

// The other route is "added-work".
pub fn add_line(teacher: Teacher, line: Str, route: Str = "lines") -> Reply {
  admin().post("/contracts/{teacher.contract}/{route}", line)
}

// Takes the reply to a request that added a line.
pub fn with_line(person: Person, line: Reply) -> Teacher {
  Teacher {
    id: person.id,
    client: person.client,
    contract: line.int_at("contract_id"),
    line: line.int_at("id"),
    sessions: List.filled_by(line.int_at("session_ids.size"), i => line.int_at("session_ids.{i}")),
  }
}

// Adds a line, and returns the teacher with it.
pub fn teaching(teacher: Teacher, line: Str, route: Str = "lines") -> Teacher {
  with_line(teacher.person(), add_line(teacher, line, route))
}

// A new teacher with twelve Monday classes at 09:00, from March 1 to May 17, at 60.00 each.
pub fn add_teacher(term: Int, name: Str, group: Str) -> Teacher {
  teaching(hire(term, add_person(name)), line_json(group, "2027-03-01T09:00", weeks: 12))
}

// Runs a scene with a term, in which Ann teaches the group FR1.
pub fn with_class(scene: fn(Int, Teacher)) {
  with_server(() => {
    term = add_term()
    scene(term, add_teacher(term, "ann", "FR1"))
  })
}

pub fn report(
  teacher: Teacher,
  at: Str,
  minutes: Int = 60,
  group: Str = "FR1",
  work: Str = "class",
  makeup_for: Str? = none,
) -> Reply {
  var body =
    json.object().put("group", group).put("work", work).put("at", at).put("minutes", minutes)
  if makeup_for is some(missed) { body = body.put("makeup_for", missed) }
  teacher.client.post("/contracts/{teacher.contract}/reports", body.finish())
}

pub fn statement(teacher: Teacher) -> Reply { teacher.client.get("/contracts/{teacher.contract}") }

// Some fields of a teacher's statement.
pub fn figures(teacher: Teacher, fields: [Str]) -> Text {
  shown = statement(teacher)
  fields.map(field => shown.text_at(field)).join(" ")
}

// The amounts in one of a statement's lists.
pub fn amounts(teacher: Teacher, list: Str) -> Text {
  shown = statement(teacher)
  List.filled_by(shown.int_at("{list}.size"), i => shown.json_at("{list}.{i}.amount")).join(" ")
}

// The statuses of the first few sessions of a teacher's first line.
pub fn statuses(teacher: Teacher, count: Int) -> Text {
  shown = statement(teacher)
  List.filled_by(count, i => shown.text_at("lines.0.sessions.{i}.status")).join(" ")
}

pub fn cancel(session: Int, by: Str, notified_on: Str? = none) -> Reply {
  var body = json.object().put("by", by)
  if notified_on is some(day) { body = body.put("notified_on", day) }
  admin().post("/sessions/{session}/cancellation", body.finish())
}

pub fn close(term: Int, closure: Str) -> Reply { admin().post("/terms/{term}/closures", closure) }

pub fn cover(teacher: Teacher, sessions: [Int], colleague_id: Int, rate: Int = 60) -> Reply {
  body = json.object()
    .put("teacher_id", colleague_id)
    .put("hourly_rate", rate)
    .put("session_ids", sessions)
  admin().post("/lines/{teacher.line}/substitutions", body.finish())
}

// Records a substitution, and returns the colleague with their new line.
pub fn covering(teacher: Teacher, sessions: [Int], colleague: Person, rate: Int = 60) -> Teacher {
  with_line(colleague, cover(teacher, sessions, colleague.id, rate))
}

pub fn take_back(session: Int) -> Reply { admin().delete("/sessions/{session}/cover") }

pub fn pay_for(term: Int, month: Str) -> Reply {
  admin().post("/terms/{term}/payrolls", json.object().put("month", month).finish())
}

pub fn settle(term: Int) -> Reply { admin().post("/terms/{term}/settlement", "") }

// Each contract in a payroll or a term's settlement, with its amount.
pub fn items(reply: Reply) -> List<(Int, Text)> {
  List.filled_by(
    reply.int_at("items.size"),
    i => (reply.int_at("items.{i}.contract_id"), reply.json_at("items.{i}.amount")),
  )
}

// Sends a statement past the server, as a route that's added later might, and returns the name of
// the rule or constraint that refused it.
pub fn refusal_of(statement: Sql) -> Text {
  with db.Pool = db.new_pool(), db.Db = test_db.of_scene() {
    _ = db.execute(db.unchecked(statement)) catch e {
      return e.operator_message()
        .trim_prefix("it broke the rule ")
        .trim_prefix("a value is invalid (violates ")
        .trim_suffix(")")
    }
  }

  "nothing"
}
