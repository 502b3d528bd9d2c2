import keys
import server/access_test { Customer }
import server/request_search
import server/scenarios
import server/test_db
import ./scene { admin, line_json, report, with_server }

with scenarios
with Keys, keys.KeyChecks = scene.fake_keys()

// A teacher whose contract has one of everything.
fn set_up_teacher(name: Str) -> Customer {
  (head, term) = (scene.add_person("the head", "head").client, scene.add_term())
  teacher = scene.add_class(term, name, "{name} 1")
  _ = admin()
    .post("/contracts/{teacher.contract}/added-work", line_json("{name} 2", "2027-03-02T09:00"))
  _ = scene.cancel(teacher.sessions[1], "department")
  _ = scene.cover(teacher, teacher.sessions[2..3], scene.add_person("a colleague").id)
  _ = admin().post("/contracts/{teacher.contract}/lines", line_json("FR1", "2027-04-01T09:00"))
  expect scene.close(term, `{"group":"FR1","from":"2027-04-01"}`).status() == 201
  _ = scene.pay_for(term, "2027-03")
  for hour in ["05", "06"] {
    _ = report(teacher, "2027-03-01T{hour}:00", group: "{name} 1", makeup_for: "2027-03-08T09:00")
  }

  Customer {
    people: [teacher.client],
    staff: [admin(), copy head],
    staff_only: [
      "/accounts/*",
      "POST /terms",
      "POST /terms/:id/*",
      "/terms/:id/overview",
      "/terms/:id/payrolls/*",
      "/terms/:id/settlement",
      "/contracts/:id/lines",
      "/contracts/:id/added-work",
      "/lines/*",
      "/sessions/*",
      "/closures/*",
    ],
    refused: [(head, "POST PUT PATCH DELETE /*")],
  }
}

// This finds each route by itself, including any that are added later.
test "no route shows a teacher another's records, or lets the head change anything" {
  set_time_limit(5m)
  access_test.run(with_server, set_up_teacher, read_rows: test_db.rows, [
    :shared("GET /terms"),
    :shared("GET /terms/:id/closures"),
  ])
}

test "no sequence of requests breaks a rule of the database, or gets a 500" (
  seed: request_search.Seed,
) {
  set_time_limit(5m)
  request_search.run(with_server, seed, set_up_teacher, requests: 200)
}
